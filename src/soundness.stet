// Says what a sound challenge is, for proofs only. It never looks at the defects that were found,
// so a check that's dropped from the screening, or one that finds too much, can't agree with it.
// The fee is left out, since it's tested for the filing as a whole.
import ./amounts
import ./demands
import ./filing { Challenge, Notice, Record }
import ./left_out
import ./linking
import ./papers
import ./parts { lead }
import ./prepayments
import ./review
import ./rules { Route, Rules }
import ./standing
import ./timeliness { Limit }

pub spec fn is_sound(rules: Rules, record: Record, challenge: Challenge, debts: [Text]) -> Bool {
  is_filing_sound(rules, record)
    and papers.are_complete(record, rules.challenge_papers, challenge.papers)
    and challenge.citation() is some(cited_id)
    and linking.link(record, cited_id, lead(debts)) is :decision(id)
    and record.notices.get(cited_id) is some(cited)
    and record.notices.get(id) is some(decision)
    and is_open_to_appeal(rules, record, decision, lead(debts))
    and are_all_known(record, challenge, debts, cited_id, cited, decision)
    and amounts.disputes_something(challenge.disputes, debts, decision)
    and are_demands_backed(record, challenge, debts, cited_id, cited)
    and is_none_left_out(record, challenge, debts, cited_id, decision)
    and is_prepaid(rules, record, challenge, debts, decision)
}

pub spec fn is_filing_sound(rules: Rules, record: Record) -> Bool {
  papers.are_complete(record, rules.filing_papers, record.papers)
    and (record.representative is none
      or papers.are_complete(record, rules.representative_papers, record.papers))
}

// Nothing has replaced the decision, even since the filing.
pub spec fn is_open_to_appeal(rules: Rules, record: Record, decision: Notice, debt: Str?) -> Bool {
  decision.replacements(debt).size == 0
    and standing.has_standing(rules, record, decision)
    and rules.kinds.get(decision.kind) is some(kind)
    and is_route_open(rules, record, kind.appeal, decision, debt)
    and papers.are_complete(record, kind.papers, decision.papers)
}

pub spec fn is_route_open(
  rules: Rules,
  record: Record,
  route: Route,
  decision: Notice,
  debt: Str?,
) -> Bool {
  timeliness.has_sound_evidence(rules, decision, record.screened_on) and match route {
    :within(period) => timeliness.is_timely(rules, decision, Limit {
      act: :appeal,
      acted_on: record.filed_on,
      period,
    })
    :after_review(required) => review.is_open_by_silence(
      rules.calendar, required, decision, debt, record.filed_on,
    )
      and decision.review_request(debt) is some(acted_on)
      and timeliness.is_timely(rules, decision, Limit {
        act: :review_request,
        acted_on,
        period: required.request_within,
      })
    :not_allowed => false
  }
}

// The challenge disputes no sum that only reminders demand.
pub spec fn are_demands_backed(
  record: Record,
  challenge: Challenge,
  debts: [Text],
  id: Str,
  cited: Notice,
) -> Bool {
  every charge in debts {
    if amounts.disputed_cents(challenge.disputes, debts, cited, charge) > 0 {
      demands.is_backed(
        record,
        id,
        id,
        charge,
        amounts.disputed_cents(challenge.disputes, debts, cited, charge),
      )
    }
  }
}

// The decision doesn't list the debt, which hadn't been cancelled, and which the challenge doesn't
// name at 0.00.
pub spec fn is_left_out(
  record: Record,
  challenge: Challenge,
  cited_id: Str,
  decision: Notice,
  debt: Str,
) -> Bool {
  not decision.charges.has(debt)
    and left_out.last_to_charge(record, cited_id, debt) is not none
    and (not challenge.disputes.has(debt) or amounts.cents(challenge.disputes, debt) > 0)
}

pub spec fn is_none_left_out(
  record: Record,
  challenge: Challenge,
  debts: [Text],
  cited_id: Str,
  decision: Notice,
) -> Bool {
  every debt in debts { not is_left_out(record, challenge, cited_id, decision, debt) }
}

// Each debt that the challenge names is listed by the cited notice or the decision, or is left out.
pub spec fn are_all_known(
  record: Record,
  challenge: Challenge,
  debts: [Text],
  cited_id: Str,
  cited: Notice,
  decision: Notice,
) -> Bool {
  every debt in debts {
    if challenge.disputes.has(debt) {
      cited.charges.has(debt)
        or decision.charges.has(debt)
        or is_left_out(record, challenge, cited_id, decision, debt)
    }
  }
}

// These debts lead to a notice with `by_debt`, but one is unknown there, so they stay unlinked.
// The code asks this of one charge at a time, in `debts.is_stray`.
pub spec fn has_stray_charge(record: Record, challenge: Challenge, debts: [Text]) -> Bool {
  challenge.citation() is some(cited_id)
    and linking.link(record, cited_id, lead(debts)) is :decision(id)
    and record.notices.get(cited_id) is some(cited)
    and record.notices.get(id) is some(last)
    and last.by_debt.size > 0
    and not are_all_known(record, challenge, debts, cited_id, cited, last)
}

// The decision leaves nothing of these debts to dispute, and nothing about them in doubt.
pub spec fn are_settled(record: Record, challenge: Challenge, debts: [Text]) -> Bool {
  challenge.citation() is some(cited_id)
    and linking.link(record, cited_id, lead(debts)) is :decision(id)
    and record.notices.get(cited_id) is some(cited)
    and record.notices.get(id) is some(decision)
    and not amounts.disputes_something(challenge.disputes, debts, decision)
    and are_all_known(record, challenge, debts, cited_id, cited, decision)
    and are_demands_backed(record, challenge, debts, cited_id, cited)
    and is_none_left_out(record, challenge, debts, cited_id, decision)
}

// Nobody owes one on a decision that has been replaced, or against which they have no standing.
pub spec fn owes_prepayment(
  rules: Rules,
  record: Record,
  challenge: Challenge,
  debts: [Text],
) -> Bool {
  challenge.citation() is some(cited_id)
    and linking.link(record, cited_id, lead(debts)) is :decision(id)
    and record.notices.get(id) is some(decision)
    and not has_stray_charge(record, challenge, debts)
    and decision.replacements(lead(debts)).size == 0
    and not standing.is_stranger(rules, record, decision)
    and not is_prepaid(rules, record, challenge, debts, decision)
}

pub spec fn is_prepaid(
  rules: Rules,
  record: Record,
  challenge: Challenge,
  debts: [Text],
  decision: Notice,
) -> Bool {
  if rules.kinds.get(decision.kind) is some(kind) and kind.prepayment is some(rule) {
    every charge in debts {
      if amounts.disputed_cents(challenge.disputes, debts, decision, charge) > 0 {
        prepayments.is_share_paid(rule, record, decision, charge)
      }
    }
  } else {
    true
  }
}
