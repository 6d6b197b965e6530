// Says which challenges need a judge, for proofs only. A challenge that's neither sound nor one of
// these is the appellant's to correct. As in soundness.stet, the fee is left out.
import ./amounts
import ./filing { Challenge, Notice, Record }
import ./linking
import ./papers
import ./parts { lead }
import ./payments
import ./review
import ./rules { Route, Rules }
import ./soundness
import ./standing
import ./timeliness

pub spec fn needs_judge(rules: Rules, record: Record, challenge: Challenge, debts: [Text]) -> Bool {
  if filing_needs_judge(rules, record) { return true }
  if papers.are_beyond_cure(record, rules.challenge_papers, challenge.papers) { return true }

  // The appellant can correct a citation, but not the links between the notices on file.
  cited_id = challenge.citation() else return false
  cited = record.notices.get(cited_id) else return false
  :decision(id) = linking.link(record, cited_id, lead(debts)) else return true
  decision = record.notices.get(id) else return true
  if soundness.has_stray_charge(record, challenge, debts) { return false }
  decision_needs_judge(rules, record, decision, lead(debts))
    or (soundness.are_all_known(record, challenge, debts, cited_id, cited, decision)
      and not amounts.disputes_something(challenge.disputes, debts, decision))
    or not soundness.are_demands_backed(record, challenge, debts, cited_id, cited)
    or not soundness.is_none_left_out(record, challenge, debts, cited_id, decision)
    or (asks_to_waive_prepayment(rules, record, challenge, cited_id, decision, lead(debts))
      and not soundness.is_prepaid(rules, record, challenge, debts, decision))
}

pub spec fn filing_needs_judge(rules: Rules, record: Record) -> Bool {
  opaque
  papers.are_beyond_cure(record, rules.filing_papers, record.papers)
    or (record.representative is not none
      and papers.are_beyond_cure(record, rules.representative_papers, record.papers))
}

pub spec fn decision_needs_judge(
  rules: Rules,
  record: Record,
  decision: Notice,
  debt: Str?,
) -> Bool {
  opaque
  kind = rules.kinds.get(decision.kind) else return true
  decision.replacements(debt).size > 0
    or not standing.can_show_standing(rules, record, decision)
    or route_needs_judge(rules, record, kind.appeal, decision, debt)
    or papers.are_beyond_cure(record, kind.papers, decision.papers)
}

// Of all that can close a route, only a lack of delivery evidence is left to the appellant.
pub spec fn route_needs_judge(
  rules: Rules,
  record: Record,
  route: Route,
  decision: Notice,
  debt: Str?,
) -> Bool {
  if not timeliness.awaits_evidence(decision) {
    return not soundness.is_route_open(rules, record, route, decision, debt)
  }

  match route {
    :within(_) => false
    :after_review(required) =>
      not review.is_open_by_silence(rules.calendar, required, decision, debt, record.filed_on)
    :not_allowed => true
  }
}

// The request may be with the filing, this challenge or any notice on the way to the decision.
pub spec fn asks_to_waive_prepayment(
  rules: Rules,
  record: Record,
  challenge: Challenge,
  cited_id: Str,
  decision: Notice,
  debt: Str?,
) -> Bool {
  rules.kinds.get(decision.kind) is some(kind)
    and kind.prepayment is some(rule)
    and (payments.is_waiver_lodged(record, rule.waiver_paper, record.papers)
      or payments.is_waiver_lodged(record, rule.waiver_paper, challenge.papers)
      or any id in linking.way_from(record, cited_id, debt) {
        record.notices.get(id) is some(notice)
          and payments.is_waiver_lodged(record, rule.waiver_paper, notice.papers)
      })
}
