// Says what a part's outcome has to report, for proofs only. `checks.screen_part` claims each of
// these. Which recommendation it has to give is in soundness.stet and referral.stet.
import ./amounts
import ./filing { Challenge, Record }
import ./linking
import ./papers
import ./parts { lead }
import ./rules { Rules }
import ./screening { Outcome }
import ./soundness
import ./standing
import ./timeliness

// It names the cited notice, which is also the decision if it's in force.
pub spec fn reports_citation(
  record: Record,
  challenge: Challenge,
  debts: [Text],
  outcome: Outcome,
) -> Bool {
  outcome.cited == challenge.citation()
    and if challenge.citation() is some(cited_id) {
      if linking.is_in_force(record, cited_id, lead(debts))
          and not soundness.has_stray_charge(record, challenge, debts) {
        outcome.decision == cited_id
      }
    } else {
      outcome.defects.has(:no_notice_cited)
    }
}

// The decision is the one that the cited notice leads to, and gives the deadlines and the sums.
pub spec fn reports_decision(
  rules: Rules,
  record: Record,
  challenge: Challenge,
  debts: [Text],
  outcome: Outcome,
) -> Bool {
  if challenge.citation() is some(cited_id)
      and linking.link(record, cited_id, lead(debts)) is :decision(id)
      and not soundness.has_stray_charge(record, challenge, debts) {
    outcome.decision == id
      and record.notices.get(id) is some(notice)
      and amounts.disputed(challenge.disputes, debts, notice) returns _
      and identical(outcome.disputed, amounts.disputed(challenge.disputes, debts, notice))
      and if rules.kinds.get(notice.kind) is some(kind)
          and timeliness.limit_for(kind.appeal, notice, lead(debts), record.filed_on)
            is some(limit) {
              timeliness.readings(rules, notice, limit) returns _
                and outcome.readings == timeliness.readings(rules, notice, limit)
            } else {
              outcome.readings.size == 0
            }
  } else {
    outcome.decision is none and outcome.disputed.size == 0 and outcome.readings.size == 0
  }
}

// Conflicting delivery dates go to a judge, whatever else is right or wrong.
pub spec fn reports_conflicting_dates(
  rules: Rules,
  record: Record,
  debts: [Text],
  outcome: Outcome,
) -> Bool {
  if outcome.decision is some(id)
      and record.notices.get(id) is some(notice)
      and rules.kinds.get(notice.kind) is some(kind)
      and timeliness.limit_for(kind.appeal, notice, lead(debts), record.filed_on) is some(limit)
      and timeliness.is_disputed(rules, notice, limit) {
    outcome.recommendation is :refer
      and any defect in outcome.defects { defect is :lateness_disputed(_) }
  }
}

// If the decision has been replaced since the filing, that's among the defects.
pub spec fn reports_replacement(record: Record, debts: [Text], outcome: Outcome) -> Bool {
  if outcome.decision is some(id)
      and record.notices.get(id) is some(notice)
      and notice.replacements(lead(debts)).size > 0 {
    any defect in outcome.defects { defect is :replaced_after_filing(_) }
  }
}

// Nothing is registered that the tribunal would have to throw out.
pub spec fn registers_safely(
  rules: Rules,
  record: Record,
  challenge: Challenge,
  debts: [Text],
  outcome: Outcome,
) -> Bool {
  if outcome.recommendation is :register {
    outcome.decision is some(id)
      and linking.is_in_force(record, id, lead(debts))
      and record.notices.get(id) is some(notice)
      and rules.kinds.get(notice.kind) is some(kind)
      and kind.appeal is not :not_allowed
      and standing.has_standing(rules, record, notice)
      and papers.are_complete(record, rules.filing_papers, record.papers)
      and (record.representative is none
        or papers.are_complete(record, rules.representative_papers, record.papers))
      and papers.are_complete(record, rules.challenge_papers, challenge.papers)
      and papers.are_complete(record, kind.papers, notice.papers)
      and timeliness.limit_for(kind.appeal, notice, lead(debts), record.filed_on) is some(limit)
      and every delivery in notice.deliveries { not timeliness.shows_late(rules, delivery, limit) }
  }
}
