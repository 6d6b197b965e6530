// Works out what one challenge puts in dispute. `wanted` is its `disputes`, and `debts` are the
// debts that are being screened.
import ./defects { Defect, NamedCharge, any_about_fee, any_about_prepayment, any_needs_judge }
import ./filing { Amount, Charges, Notice, Record }

// If the challenge names no sums, it disputes each debt in full.
pub spec fn disputed_cents(wanted: Charges, debts: [Text], decision: Notice, charge: Str) -> Int {
  if not debts.has(charge) { return 0 }
  charged = cents(decision.charges, charge)
  if wanted.size > 0 { min(cents(wanted, charge), charged) } else { charged }
}

pub spec fn cents(charges: Charges, charge: Str) -> Int { charges.get(charge)?.units else 0 }

// What the notice lists for a debt, if it's on file.
pub spec fn listing(record: Record, id: Str, charge: Str) -> Amount? {
  (try record.notices.get(id)).charges.get(charge)
}

pub spec fn disputes_something(wanted: Charges, debts: [Text], decision: Notice) -> Bool {
  any charge in debts { disputed_cents(wanted, debts, decision, charge) > 0 }
}

pub fn disputed(wanted: Charges, debts: [Text], decision: Notice) -> Charges {
  claim every charge: Text {
    cents(result, charge) == disputed_cents(wanted, debts, decision, charge)
  }

  claim result.is_empty() == not disputes_something(wanted, debts, decision)
  claim every charge, _ in result { debts.has(charge) }

  // Nobody can dispute more than the decision charges, and so talk their way onto another track.
  claim every charge, amount in result {
    decision.charges.get(charge) is some(charged) and 0 < amount <= charged
  }

  var found: Charges = Map()
  for charge in in_order_of(decision, debts) {
    charged = decision.charges.get(charge) else continue
    amount: Amount = if wanted.is_empty() {
      charged
    } else {
      min(wanted.get(charge) else continue, charged)
    }

    if amount > 0 { found[charge] = amount }
  }

  found
}

// Puts the debts that the notice lists in its order, and any others after them.
pub fn in_order_of(notice: Notice, debts: [Text]) -> List<Text> {
  claim every debt: Text { result.has(debt) == debts.has(debt) }

  debts.sorted_by(debt => notice.charges.position(debt) else notice.charges.size)
}

// While a charge is unknown, correcting its name could still put something in dispute.
pub fn check(id: Str, unknown: [Text], in_dispute: Charges) -> List<Defect> {
  claim result.is_empty() == (unknown.size == 0 and in_dispute.size > 0)
  claim any_needs_judge(result) == (unknown.size == 0 and in_dispute.size == 0)
  claim not any_about_fee(result), not any_about_prepayment(result)
  claim if unknown.size > 0 { result.size > 0 and result[0] is :unknown_charge(_) }

  if unknown.is_empty() and in_dispute.is_empty() { return [:nothing_in_dispute(id)] }
  unknown.map(charge => Defect.unknown_charge(NamedCharge { notice: id, charge }))
}
