// Screens one part of a challenge for everything but the fee.
import time { Date }
import ./amounts
import ./debts { is_unknown }
import ./defects { Defect, any_about_fee, any_about_prepayment, any_needs_judge }
import ./demands
import ./filing { Challenge, Notice, Record }
import ./labels { Label }
import ./left_out
import ./linking
import ./papers
import ./parts { LinkedPart, lead }
import ./prepayments
import ./referral
import ./review
import ./rules { Route, Rules }
import ./screening { Outcome, recommend }
import ./soundness
import ./standing
import ./timeliness { Limit, Reading }

// Screens a challenge for just these debts, which are one of its parts or all that it has. Its
// claims leave out the fee, and proofs/fee_requests.stet says what that adds.
pub fn screen_part(rules: Rules, record: Record, challenge: Challenge, debts: [Text]) -> Outcome {
  claim result.recommendation == recommend(result.defects)
  claim result.label == Label { challenge: 1 } and result.debts is none
  claim not any_about_fee(result.defects)
  claim if challenge.citation() is some(cited_id)
      and linking.is_in_force(record, cited_id, lead(debts))
      and not soundness.has_stray_charge(record, challenge, debts) {
    result.decision == cited_id
  }

  // The decision is the one that the cited notice leads to, and gives the deadlines and the sums.
  claim result.cited == challenge.citation()
  claim if result.cited is none { result.defects.has(:no_notice_cited) }
  claim if challenge.citation() is some(cited_id)
      and linking.link(record, cited_id, lead(debts)) is :decision(id)
      and not soundness.has_stray_charge(record, challenge, debts) {
    result.decision == id
      and record.notices.get(id) is some(notice)
      and amounts.disputed(challenge.disputes, debts, notice) returns _
      and identical(result.disputed, amounts.disputed(challenge.disputes, debts, notice))
      and if rules.kinds.get(notice.kind) is some(kind)
          and timeliness.limit_for(kind.appeal, notice, lead(debts), record.filed_on)
            is some(limit) {
              timeliness.readings(rules, notice, limit) returns _
                and result.readings == timeliness.readings(rules, notice, limit)
            } else {
              result.readings.size == 0
            }
  } else {
    result.decision is none and result.disputed.size == 0 and result.readings.size == 0
  }

  // Conflicting delivery dates go to a judge, whatever else is right or wrong.
  claim if result.decision is some(id)
      and record.notices.get(id) is some(notice)
      and rules.kinds.get(notice.kind) is some(kind)
      and timeliness.limit_for(kind.appeal, notice, lead(debts), record.filed_on) is some(limit)
      and timeliness.is_disputed(rules, notice, limit) {
    result.recommendation is :refer
      and any defect in result.defects { defect is :lateness_disputed(_) }
  }

  claim if result.decision is some(id)
      and record.notices.get(id) is some(notice)
      and notice.replacements(lead(debts)).size > 0 {
    any defect in result.defects { defect is :replaced_after_filing(_) }
  }

  claim if result.disputed.size == 0 and not result.is_amount_unknown() {
    soundness.are_settled(record, challenge, debts)
  }

  claim any_about_prepayment(result.defects)
    == soundness.owes_prepayment(rules, record, challenge, debts)

  // Every sound challenge is registered, and no other is.
  claim (result.recommendation is :register) == soundness.is_sound(rules, record, challenge, debts)

  // A judge gets every challenge that the appellant can't put right, and no other.
  claim (result.recommendation is :refer) == referral.needs_judge(rules, record, challenge, debts)

  // Nothing is registered that the tribunal would have to throw out.
  claim if result.recommendation is :register {
    result.decision is some(id)
      and linking.is_in_force(record, id, lead(debts))
      and record.notices.get(id) is some(notice)
      and rules.kinds.get(notice.kind) is some(kind)
      and kind.appeal is not :not_allowed
      and standing.has_standing(rules, record, notice)
      and papers.are_complete(record, rules.filing_papers, record.papers)
      and (record.representative is none
        or papers.are_complete(record, rules.representative_papers, record.papers))
      and papers.are_complete(record, rules.challenge_papers, challenge.papers)
      and papers.are_complete(record, kind.papers, notice.papers)
      and limit_of(rules, record, notice, lead(debts)) is some(limit)
      and every delivery in notice.deliveries { not timeliness.shows_late(rules, delivery, limit) }
  }

  common = filing_defects(rules, record)
    + papers.check(record, rules.challenge_papers, challenge.papers, :challenge)
  spec is_common_for_judge = any_needs_judge(common)
  prove is_common_for_judge
    == (referral.filing_needs_judge(rules, record)
      or papers.are_beyond_cure(record, rules.challenge_papers, challenge.papers))
  cited_id = challenge.citation() else return unlinked(none, common + [:no_notice_cited])
  decision_id = match linking.link(record, cited_id, lead(debts)) {
    :decision(id) => id
    :unlinked(defect) => return unlinked(cited_id, common + [defect])
  }

  decision = record.notices[decision_id]
  cited = record.notices.get(cited_id) else panic("a notice that was linked is on file")
  unknown = debts.filter(debt => is_unknown(record, challenge, cited_id, decision, debt))
  prove unknown.is_empty()
    == soundness.are_all_known(record, challenge, debts, cited_id, cited, decision)

  // Each of this notice's debts may have its own decision, so an unknown one has none to test.
  if not decision.by_debt.is_empty() and not unknown.is_empty() {
    return unlinked(cited_id, common + amounts.check(decision_id, unknown, Map()))
  }

  linked = LinkedPart { challenge, debts, cited_id, cited, decision_id, decision }
  disputed = amounts.disputed(challenge.disputes, debts, decision)
  found = common
    + decision_defects(rules, record, decision_id, decision, lead(debts))
    + amounts.check(decision_id, unknown, disputed)
    + demands.check(record, linked)
    + left_out.check(record, linked)
    + prepayments.check(rules, record, linked, disputed)

  // These steps keep the proofs of the claims short.
  prove every defect in decision_defects(rules, record, decision_id, decision, lead(debts)) {
    found.has(defect)
  }

  spec excesses = demands.check(record, linked)
  spec omissions = left_out.check(record, linked)
  prove if excesses.size > 0 { found.has(excesses[0]) }
  prove if omissions.size > 0 { found.has(omissions[0]) }
  spec misnamed = amounts.check(decision_id, unknown, disputed)
  prove if misnamed.size > 0 { found.has(misnamed[0]) }
  prove not soundness.has_stray_charge(record, challenge, debts)
  spec prepayment = prepayments.check(rules, record, linked, disputed)
  prove any_needs_judge(found)
    == (is_common_for_judge
      or any_needs_judge(decision_defects(rules, record, decision_id, decision, lead(debts)))
      or any_needs_judge(amounts.check(decision_id, unknown, disputed))
      or any_needs_judge(demands.check(record, linked))
      or any_needs_judge(left_out.check(record, linked))
      or any_needs_judge(prepayment))

  Outcome {
    cited: cited_id,
    decision: decision_id,
    readings: readings(rules, record, decision, lead(debts)),
    disputed,
    defects: found,
    recommendation: recommend(found),
  }
}

fn unlinked(cited_id: Text?, found: List<Defect>) -> Outcome {
  Outcome { cited: cited_id, defects: found, recommendation: recommend(found) }
}

fn limit_of(rules: Rules, record: Record, notice: Notice, debt: Str?) -> Limit? {
  kind = try rules.kinds.get(notice.kind)
  timeliness.limit_for(kind.appeal, notice, debt, record.filed_on)
}

fn readings(rules: Rules, record: Record, notice: Notice, debt: Str?) -> List<Reading> {
  timeliness.readings(rules, notice, limit_of(rules, record, notice, debt) else return [])
}

// These are defects of the filing itself, so every challenge has them.
fn filing_defects(rules: Rules, record: Record) -> List<Defect> {
  claim result.is_empty() == soundness.is_filing_sound(rules, record)
  claim any_needs_judge(result) == referral.filing_needs_judge(rules, record)
  claim not any_about_fee(result), not any_about_prepayment(result)
  claim every defect in result {
    if defect is :missing_paper(missing) {
      missing.needs_signature
        == (papers.must_be_signed(rules.filing_papers, missing.paper)
          or (record.representative is not none
            and papers.must_be_signed(rules.representative_papers, missing.paper)))
    }
  }

  // Both lists serve one purpose, so a paper that's on both gets one request.
  var required = rules.filing_papers
  if record.representative is not none { required += rules.representative_papers }

  papers.check(record, required, record.papers, :filing)
}

// These are the defects that any challenge to this decision has.
fn decision_defects(
  rules: Rules,
  record: Record,
  id: Str,
  notice: Notice,
  debt: Str?,
) -> List<Defect> {
  claim result.is_empty() == soundness.is_open_to_appeal(rules, record, notice, debt)
  claim any_needs_judge(result) == referral.decision_needs_judge(rules, record, notice, debt)
  claim not any_about_fee(result), not any_about_prepayment(result)
  claim if result.is_empty() {
    limit_of(rules, record, notice, debt) is some(limit)
      and timeliness.is_timely(rules, notice, limit)
  }

  claim if limit_of(rules, record, notice, debt) is some(limit)
      and timeliness.is_disputed(rules, notice, limit) {
    any defect in result { defect is :lateness_disputed(_) }
  }

  claim if notice.replacements(debt).size > 0 { result is [:replaced_after_filing(_), ..] }

  found = linking.later_replacements(id, notice, debt) + standing.check(rules, record, id, notice)
  kind = rules.kinds.get(notice.kind) else return found + [:unknown_kind(notice.kind)]
  found
    + route_defects(rules, record, kind.appeal, id, notice, debt)
    + papers.check(record, kind.papers, notice.papers, :notice(id))
}

// Tests prior review and timeliness.
fn route_defects(
  rules: Rules,
  record: Record,
  route: Route,
  id: Str,
  notice: Notice,
  debt: Str?,
) -> List<Defect> {
  claim result.is_empty() == soundness.is_route_open(rules, record, route, notice, debt)
  claim any_needs_judge(result) == referral.route_needs_judge(rules, record, route, notice, debt)
  claim not any_about_fee(result), not any_about_prepayment(result)
  claim if timeliness.limit_for(route, notice, debt, record.filed_on) is some(limit)
      and timeliness.is_disputed(rules, notice, limit) {
    any defect in result { defect is :lateness_disputed(_) }
  }

  // An act is called late only if all the delivery evidence is sound, and all of it shows that.
  claim every defect in result {
    if defect is :late(overdue)
        and timeliness.limit_for(route, notice, debt, record.filed_on) is some(limit)
        and overdue.act == limit.act {
      notice.deliveries.size > 0
        and timeliness.has_sound_evidence(rules, notice, record.screened_on)
        and every delivery in notice.deliveries { timeliness.shows_late(rules, delivery, limit) }
    }
  }

  var found = List<Defect>()
  if barrier(rules, route, id, notice, debt, record.filed_on) is some(defect) { found.push(defect) }
  if timeliness.limit_for(route, notice, debt, record.filed_on) is some(limit) {
    found += timeliness.unsound_evidence(rules, id, notice, record.screened_on)
    if timeliness.lateness(rules, id, notice, limit, record.screened_on) is some(defect) {
      found.push(defect)
    }
  }

  found
}

// Returns what closes the route to the tribunal, if anything does.
fn barrier(
  rules: Rules,
  route: Route,
  id: Str,
  notice: Notice,
  debt: Str?,
  filed_on: Date,
) -> Defect? {
  match route {
    :within(_) => none
    :after_review(required) => review.check(rules.calendar, required, id, notice, debt, filed_on)
    :not_allowed => :not_appealable(id)
  }
}
