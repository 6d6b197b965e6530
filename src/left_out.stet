// Finds the debts that a decision leaves out. A replacement cancels a debt only by listing it at
// 0.00, so one that it says nothing about may still stand.
import ./amounts
import ./defects { Defect, LeftOut, any_about_fee, any_about_prepayment, any_needs_judge }
import ./filing { Amount, Challenge, Notice, Record }
import ./linking { Chain, is_replaced, is_unreplaced, way_from }
import ./parts { LinkedPart }
import ./soundness

pub fn check(record: Record, linked: LinkedPart) -> List<Defect> {
  claim result.is_empty() == soundness.is_none_left_out(
    record, linked.challenge, linked.debts, linked.cited_id, linked.decision,
  )
  claim every defect in result { defect is :debt_left_out(_) }
  claim not any_about_fee(result), not any_about_prepayment(result)
  claim any_needs_judge(result) == not result.is_empty()

  LinkedPart { challenge, debts, cited_id, cited, decision_id, decision } = linked
  amounts.in_order_of(cited, debts).filter_map(charge => {
    earlier = try earlier_notice(record, challenge, cited_id, decision, charge)
    Defect.debt_left_out(LeftOut { notice: decision_id, earlier, charge })
  })
}

// If the decision leaves this debt out, returns the replaced notice that last charged it.
pub fn earlier_notice(
  record: Record,
  challenge: Challenge,
  cited_id: Str,
  decision: Notice,
  debt: Str,
) -> Text? {
  if decision.charges.has(debt) { return none }
  if challenge.disputes.get(debt) is some(sum) and sum == 0 { return none }
  last_to_charge(record, cited_id, debt)
}

// Returns the last replaced notice on the way to list this debt, unless it cancelled it.
pub fn last_to_charge(record: Record, cited_id: Str, charge: Str) -> Text? {
  claim every chain: Chain {
    if chain.reaches_decision(record, cited_id, charge) {
      (result is none and every id in chain.ids { replaced_listing(record, id, charge) is none })
        or any at, id in chain.ids {
          lists_last(record, chain, charge, at)
            and replaced_listing(record, id, charge) is some(listed)
            and if listed > 0 { result == id } else { result is none }
        }
    }
  }

  way = way_from(record, cited_id, charge)
  for at, id in reverse way {
    invariant every later in at..way.size { replaced_listing(record, way[later], charge) is none }

    notice = record.notices.get(id) else continue
    if is_replaced(record, notice, charge) and notice.charges.get(charge) is some(listed) {
      return if listed > 0 { id } else { none }
    }
  }

  none
}

// What the notice lists for a debt, if it had been replaced by the day of filing.
pub spec fn replaced_listing(record: Record, id: Str, charge: Str) -> Amount? {
  notice = try record.notices.get(id)
  if is_unreplaced(record, notice, charge) { none } else { notice.charges.get(charge) }
}

// This is the chain's last replaced notice to list the debt.
pub spec fn lists_last(record: Record, chain: Chain, charge: Str, at: Int) -> Bool {
  0 <= at < chain.ids.size
    and replaced_listing(record, chain.ids[at], charge) is not none
    and every later in at + 1..chain.ids.size {
      replaced_listing(record, chain.ids[later], charge) is none
    }
}
