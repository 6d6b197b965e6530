// Screens one part of a challenge for everything but the fee.
import time { Date }
import ./accuracy
import ./amounts
import ./debts { is_unknown }
import ./defects { Defect, any_about_fee, any_about_prepayment, any_needs_judge }
import ./demands
import ./filing { Challenge, Charges, Notice, Record }
import ./labels { Label }
import ./left_out
import ./linking
import ./papers
import ./parts { LinkedPart, lead }
import ./prepayments
import ./referral
import ./review
import ./rules { Route, Rules }
import ./screening { Outcome, recommend }
import ./soundness
import ./standing
import ./timeliness { Limit, Reading }

// Screens a challenge for just these debts, which are one of its parts or all that it has. Its
// claims leave out the fee, and proofs/fee_requests.stet says what that adds.
pub fn screen_part(rules: Rules, record: Record, challenge: Challenge, debts: [Text]) -> Outcome {
  // Every sound challenge is registered, and no other is. A judge gets every challenge that the
  // appellant can't put right, and no other.
  claim (result.recommendation is :register) == soundness.is_sound(rules, record, challenge, debts)
  claim (result.recommendation is :refer) == referral.needs_judge(rules, record, challenge, debts)
  claim result.recommendation == recommend(result.defects)

  claim result.label == Label { challenge: 1 } and result.debts is none
  claim accuracy.reports_citation(record, challenge, debts, result)
  claim accuracy.reports_decision(rules, record, challenge, debts, result)
  claim accuracy.reports_conflicting_dates(rules, record, debts, result)
  claim accuracy.reports_replacement(record, debts, result)
  claim accuracy.registers_safely(rules, record, challenge, debts, result)
  claim not any_about_fee(result.defects)
  claim any_about_prepayment(result.defects)
    == soundness.owes_prepayment(rules, record, challenge, debts)
  claim if result.disputed.size == 0 and not result.is_amount_unknown() {
    soundness.are_settled(record, challenge, debts)
  }

  common = common_defects(rules, record, challenge)
  cited_id = challenge.citation() else return unlinked(none, common + [:no_notice_cited])
  decision_id = match linking.link(record, cited_id, lead(debts)) {
    :decision(id) => id
    :unlinked(defect) => return unlinked(cited_id, common + [defect])
  }

  cited = record.notices[cited_id]
  decision = record.notices[decision_id]
  linked = LinkedPart { challenge, debts, cited_id, cited, decision_id, decision }
  unknown = unknown_charges(record, linked)

  // These charges are stray, so they have no decision to test.
  if not decision.by_debt.is_empty() and not unknown.is_empty() {
    return unlinked(cited_id, common + amounts.check(decision_id, unknown, Map()))
  }

  disputed = amounts.disputed(challenge.disputes, debts, decision)
  found = common
    + decision_defects(rules, record, decision_id, decision, lead(debts))
    + sum_defects(record, linked, unknown, disputed)
    + prepayments.check(rules, record, linked, disputed)
  Outcome {
    cited: cited_id,
    decision: decision_id,
    readings: readings(rules, record, decision, lead(debts)),
    disputed,
    defects: found,
    recommendation: recommend(found),
  }
}

fn unlinked(cited_id: Text?, found: List<Defect>) -> Outcome {
  Outcome { cited: cited_id, defects: found, recommendation: recommend(found) }
}

fn limit_of(rules: Rules, record: Record, notice: Notice, debt: Str?) -> Limit? {
  kind = try rules.kinds.get(notice.kind)
  timeliness.limit_for(kind.appeal, notice, debt, record.filed_on)
}

fn readings(rules: Rules, record: Record, notice: Notice, debt: Str?) -> List<Reading> {
  timeliness.readings(rules, notice, limit_of(rules, record, notice, debt) else return [])
}

fn unknown_charges(record: Record, linked: LinkedPart) -> List<Text> {
  proved require record.notices.get(linked.cited_id) is some(cited)
    and identical(cited, linked.cited)

  claim result.is_empty() == soundness.are_all_known(
    record, linked.challenge, linked.debts, linked.cited_id, linked.cited, linked.decision,
  )

  LinkedPart { challenge, debts, cited_id, decision, .. } = linked
  debts.filter(debt => is_unknown(record, challenge, cited_id, decision, debt))
}

// These are the defects in what the part disputes.
fn sum_defects(
  record: Record,
  linked: LinkedPart,
  unknown: [Text],
  disputed: Charges,
) -> List<Defect> {
  spec is_accounted_for = soundness.are_demands_backed(
    record, linked.challenge, linked.debts, linked.cited_id, linked.cited,
  )
    and soundness.is_none_left_out(
      record, linked.challenge, linked.debts, linked.cited_id, linked.decision,
    )

  claim result.is_empty() == (is_accounted_for and unknown.size == 0 and disputed.size > 0)
  claim any_needs_judge(result)
    == (not is_accounted_for or (unknown.size == 0 and disputed.size == 0))
  claim not any_about_fee(result), not any_about_prepayment(result)
  claim (is_accounted_for and unknown.size == 0) or any defect in result {
    defect is :unknown_charge(_) | :undecided_demand(_) | :debt_left_out(_)
  }

  amounts.check(linked.decision_id, unknown, disputed)
    + demands.check(record, linked)
    + left_out.check(record, linked)
}

// Each part of the challenge has these defects, whether or not it's linked.
fn common_defects(rules: Rules, record: Record, challenge: Challenge) -> List<Defect> {
  claim result.is_empty()
    == (soundness.is_filing_sound(rules, record)
      and papers.are_complete(record, rules.challenge_papers, challenge.papers))
  claim any_needs_judge(result)
    == (referral.filing_needs_judge(rules, record)
      or papers.are_beyond_cure(record, rules.challenge_papers, challenge.papers))
  claim not any_about_fee(result), not any_about_prepayment(result)

  filing_defects(rules, record)
    + papers.check(record, rules.challenge_papers, challenge.papers, :challenge)
}

// These are defects of the filing itself, so every challenge has them.
fn filing_defects(rules: Rules, record: Record) -> List<Defect> {
  claim result.is_empty() == soundness.is_filing_sound(rules, record)
  claim any_needs_judge(result) == referral.filing_needs_judge(rules, record)
  claim not any_about_fee(result), not any_about_prepayment(result)
  claim every defect in result {
    if defect is :missing_paper(missing) {
      missing.needs_signature
        == (papers.must_be_signed(rules.filing_papers, missing.paper)
          or (record.representative is not none
            and papers.must_be_signed(rules.representative_papers, missing.paper)))
    }
  }

  // Both lists serve one purpose, so a paper that's on both gets one request.
  var required = rules.filing_papers
  if record.representative is not none { required += rules.representative_papers }

  papers.check(record, required, record.papers, :filing)
}

// These are the defects that any challenge to this decision has.
fn decision_defects(
  rules: Rules,
  record: Record,
  id: Str,
  notice: Notice,
  debt: Str?,
) -> List<Defect> {
  claim result.is_empty() == soundness.is_open_to_appeal(rules, record, notice, debt)
  claim any_needs_judge(result) == referral.decision_needs_judge(rules, record, notice, debt)
  claim not any_about_fee(result), not any_about_prepayment(result)
  claim if result.is_empty() {
    limit_of(rules, record, notice, debt) is some(limit)
      and timeliness.is_timely(rules, notice, limit)
  }

  claim if limit_of(rules, record, notice, debt) is some(limit)
      and timeliness.is_disputed(rules, notice, limit) {
    any defect in result { defect is :lateness_disputed(_) }
  }

  claim if notice.replacements(debt).size > 0 { result is [:replaced_after_filing(_), ..] }

  found = linking.later_replacements(id, notice, debt) + standing.check(rules, record, id, notice)
  kind = rules.kinds.get(notice.kind) else return found + [:unknown_kind(notice.kind)]
  found
    + route_defects(rules, record, kind.appeal, id, notice, debt)
    + papers.check(record, kind.papers, notice.papers, :notice(id))
}

// Tests prior review and timeliness.
fn route_defects(
  rules: Rules,
  record: Record,
  route: Route,
  id: Str,
  notice: Notice,
  debt: Str?,
) -> List<Defect> {
  claim result.is_empty() == soundness.is_route_open(rules, record, route, notice, debt)
  claim any_needs_judge(result) == referral.route_needs_judge(rules, record, route, notice, debt)
  claim not any_about_fee(result), not any_about_prepayment(result)
  claim if timeliness.limit_for(route, notice, debt, record.filed_on) is some(limit)
      and timeliness.is_disputed(rules, notice, limit) {
    any defect in result { defect is :lateness_disputed(_) }
  }

  // An act is called late only if all the delivery evidence is sound, and all of it shows that.
  claim every defect in result {
    if defect is :late(overdue)
        and timeliness.limit_for(route, notice, debt, record.filed_on) is some(limit)
        and overdue.act == limit.act {
      notice.deliveries.size > 0
        and timeliness.has_sound_evidence(rules, notice, record.screened_on)
        and every delivery in notice.deliveries { timeliness.shows_late(rules, delivery, limit) }
    }
  }

  var found = List<Defect>()
  if barrier(rules, route, id, notice, debt, record.filed_on) is some(defect) { found.push(defect) }
  if timeliness.limit_for(route, notice, debt, record.filed_on) is some(limit) {
    found += timeliness.unsound_evidence(rules, id, notice, record.screened_on)
    if timeliness.lateness(rules, id, notice, limit, record.screened_on) is some(defect) {
      found.push(defect)
    }
  }

  found
}

// Returns what closes the route to the tribunal, if anything does.
fn barrier(
  rules: Rules,
  route: Route,
  id: Str,
  notice: Notice,
  debt: Str?,
  filed_on: Date,
) -> Defect? {
  match route {
    :within(_) => none
    :after_review(required) => review.check(rules.calendar, required, id, notice, debt, filed_on)
    :not_allowed => :not_appealable(id)
  }
}
