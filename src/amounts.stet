// Works out what one challenge puts in dispute.
import ./defects { Defect, NamedCharge }
import ./filing { Amount, Charges, Notice }

// `wanted` is what the challenge says it disputes. If that's empty, it disputes in full each charge
// of the cited notice, which may be only one of those that the decision deals with.
pub fn disputed(wanted: Charges, cited: Notice, decision: Notice) -> Charges {
  // Nobody can dispute more than the decision charges, and so talk their way onto another track.
  claim every charge, amount in result {
    decision.charges.get(charge) is some(charged) and 0 < amount <= charged
  }

  var found: Charges = Map()
  for charge, charged in decision.charges {
    amount: Amount = if not wanted.is_empty() {
      min(wanted.get(charge) else continue, charged)
    } else if cited.charges.is_empty() or cited.charges.has(charge) {
      charged
    } else {
      continue
    }

    if amount > 0 { found[charge] = amount }
  }

  found
}

pub fn check(wanted: Charges, cited: Notice, id: Str, decision: Notice) -> List<Defect> {
  unknown = wanted.keys()
    .filter(charge => not decision.charges.has(charge) and not cited.charges.has(charge))
  if unknown.is_empty() and disputed(wanted, cited, decision).is_empty() {
    return [:nothing_in_dispute(id)]
  }

  unknown.map(charge => Defect.unknown_charge(NamedCharge { notice: id, charge }))
}
