// Finds the debts that a challenge is about, and what became of each.
import ./filing { Challenge, Notice, Record }
import ./linking

pub spec fn is_debt_of(record: Record, challenge: Challenge, debt: Str) -> Bool {
  if challenge.disputes.size > 0 { return challenge.disputes.has(debt) }

  cited_id = challenge.citation() else return false
  cited = record.notices.get(cited_id) else return false
  if cited.charges.size > 0 { return cited.charges.has(debt) }

  linking.link(record, cited_id, none) is :decision(id)
    and record.notices.get(id) is some(notice)
    and notice.charges.has(debt)
}

// Returns the challenge's debts, in its own order.
pub fn debts_of(record: Record, challenge: Challenge) -> List<Text> {
  claim every debt: Text { result.has(debt) == is_debt_of(record, challenge, debt) }

  if not challenge.disputes.is_empty() { return challenge.disputes.keys() }

  cited_id = challenge.citation() else return []
  cited = record.notices.get(cited_id) else return []
  if not cited.charges.is_empty() { return cited.charges.keys() }

  :decision(id) = linking.link(record, cited_id, none) else return []
  record.notices[id].charges.keys()
}

// Debts that are screened together have the same way, so the first is followed for all of them.
pub fn lead(debts: [Text]) -> Str? { try debts.first() }

// If the decision leaves this debt out, returns the replaced notice that last charged it.
pub fn left_out_since(
  record: Record,
  challenge: Challenge,
  cited_id: Str,
  decision: Notice,
  debt: Str,
) -> Text? {
  if decision.charges.has(debt) { return none }
  if challenge.disputes.get(debt) is some(sum) and sum == 0 { return none }
  linking.last_to_charge(record, cited_id, debt)
}

pub fn is_unknown(
  record: Record,
  challenge: Challenge,
  cited_id: Str,
  decision: Notice,
  debt: Str,
) -> Bool {
  challenge.disputes.has(debt)
    and not decision.charges.has(debt)
    and not (record.notices.get(cited_id) is some(cited) and cited.charges.has(debt))
    and left_out_since(record, challenge, cited_id, decision, debt) is none
}
