// Works out what one challenge puts in dispute.
import ./defects { Defect, NamedCharge, any_needs_judge }
import ./filing { Amount, Charges, Notice }

// `wanted` is what the challenge says it disputes. If that's empty, it disputes in full each charge
// of the cited notice, which may be only one of those that the decision deals with.
pub spec fn disputed_cents(wanted: Charges, cited: Notice, decision: Notice, charge: Str) -> Int {
  charged = cents(decision.charges, charge)
  if wanted.size > 0 { return min(cents(wanted, charge), charged) }
  if cited.charges.size > 0 and not cited.charges.has(charge) { 0 } else { charged }
}

pub spec fn cents(charges: Charges, charge: Str) -> Int { charges.get(charge)?.units else 0 }

pub spec fn names_known_charges(wanted: Charges, cited: Notice, decision: Notice) -> Bool {
  every charge, _ in wanted { decision.charges.has(charge) or cited.charges.has(charge) }
}

pub spec fn disputes_something(wanted: Charges, cited: Notice, decision: Notice) -> Bool {
  any charge, _ in decision.charges { disputed_cents(wanted, cited, decision, charge) > 0 }
}

pub spec fn is_clear(wanted: Charges, cited: Notice, decision: Notice) -> Bool {
  names_known_charges(wanted, cited, decision) and disputes_something(wanted, cited, decision)
}

// No correction of a charge's name could put anything in dispute.
pub spec fn is_moot(wanted: Charges, cited: Notice, decision: Notice) -> Bool {
  names_known_charges(wanted, cited, decision) and not disputes_something(wanted, cited, decision)
}

pub fn disputed(wanted: Charges, cited: Notice, decision: Notice) -> Charges {
  claim every charge: Text {
    cents(result, charge) == disputed_cents(wanted, cited, decision, charge)
  }

  // Nobody can dispute more than the decision charges, and so talk their way onto another track.
  claim every charge, amount in result {
    decision.charges.get(charge) is some(charged) and 0 < amount <= charged
  }

  var found: Charges = Map()
  for charge, charged in decision.charges {
    amount: Amount = if not wanted.is_empty() {
      min(wanted.get(charge) else continue, charged)
    } else if cited.charges.is_empty() or cited.charges.has(charge) {
      charged
    } else {
      continue
    }

    if amount > 0 { found[charge] = amount }
  }

  found
}

pub fn check(wanted: Charges, cited: Notice, id: Str, decision: Notice) -> List<Defect> {
  claim result.is_empty() == is_clear(wanted, cited, decision)
  claim any_needs_judge(result) == is_moot(wanted, cited, decision)

  unknown = wanted.keys()
    .filter(charge => not decision.charges.has(charge) and not cited.charges.has(charge))
  if unknown.is_empty() and disputed(wanted, cited, decision).is_empty() {
    return [:nothing_in_dispute(id)]
  }

  unknown.map(charge => Defect.unknown_charge(NamedCharge { notice: id, charge }))
}
