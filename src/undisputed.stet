// Finds the debts that a linked decision adds, and that the appeal doesn't dispute. The appellant
// is warned of them, since the time to appeal them is running.

pub module

import ./amounts
import ./debts { debts_of, is_debt_of, is_stray }
import ./filing { Amount, Challenge, Filing, Record }
import ./linking
import ./parts

// The decision `notice` charges `amount` of the debt `charge`.
pub data Undisputed { notice: Text, charge: Text, amount: Amount }

// The two ends of a way.
internal data Ends { cited_id: Text, decision_id: Text }

// One of the challenge's parts is linked to this decision, even if that part is dropped.
internal spec fn is_linked(record: Record, challenge: Challenge, ends: Ends) -> Bool {
  opaque
  challenge.citation() == ends.cited_id and any debt: Text {
    is_debt_of(record, challenge, debt)
      and linking.link(record, ends.cited_id, debt) is :decision(id)
      and id == ends.decision_id
      and not is_stray(record, challenge, ends.cited_id, debt)
  }
}

// Its decision charges that much and is in force for the debt, which no challenge has.
internal spec fn is_unchallenged(filing: Filing, item: Undisputed) -> Bool {
  opaque
  amounts.listing(filing.record, item.notice, item.charge) == item.amount
    and item.amount > 0
    and linking.is_in_force(filing.record, item.notice, item.charge)
    and every challenge in filing.challenges {
      not is_debt_of(filing.record, challenge, item.charge)
    }
}

// The way leads to its decision from a notice that doesn't list the debt.
internal spec fn is_added(record: Record, ends: Ends, item: Undisputed) -> Bool {
  ends.decision_id == item.notice and amounts.listing(record, ends.cited_id, item.charge) is none
}

// They come by challenge, then by part, and then in the decision's order.
internal fn find(filing: Filing) -> List<Undisputed> {
  claim every item: Undisputed {
    result.has(item)
      == (is_unchallenged(filing, item) and any ends: Ends {
        is_added(filing.record, ends, item)
          and any challenge in filing.challenges { is_linked(filing.record, challenge, ends) }
      })
  }

  claim every j in 0..result.size {
    every i in 0..j { result[i] != result[j] }
  }

  record = filing.record
  challenged = challenged_debts(filing)
  ways = ends_in_filing(filing)

  // Many notices may lead to one large decision. So that it isn't read again for each of them,
  // `unwarned` keeps just those of its debts that have no warning yet.
  var found = Set<Undisputed>(), unwarned = Map<Text, List<Undisputed>>()
  for at, ends in ways {
    invariant every item: Undisputed {
      found.has(item)
        == (is_unchallenged(filing, item)
          and any done in ways[..at] { is_added(record, done, item) })
    }

    invariant every id, items in unwarned {
      every item in items { item.notice == id and is_unchallenged(filing, item) }
    }

    invariant every item: Undisputed {
      if is_unchallenged(filing, item) and unwarned.get(item.notice) is some(items) {
        items.has(item) or found.has(item)
      }
    }

    cited = record.notices[ends.cited_id]
    edit left = unwarned.get_or_insert_by(
      ends.decision_id,
      () => unchallenged(filing, ends.decision_id, challenged),
    )
    found.extend(left.filter(item => not cited.charges.has(item.charge)))
    left.retain(item => cited.charges.has(item.charge))
  }

  found.keys()
}

spec fn are_challenged(filing: Filing, debts: Set<Text>) -> Bool {
  every debt: Text {
    debts.has(debt)
      == any challenge in filing.challenges { is_debt_of(filing.record, challenge, debt) }
  }
}

fn challenged_debts(filing: Filing) -> Set<Text> {
  claim are_challenged(filing, result)

  Set.of(filing.challenges.flat_map(challenge => debts_of(filing.record, challenge)))
}

fn unchallenged(filing: Filing, id: Str, challenged: Set<Text>) -> List<Undisputed> {
  proved require filing.record.notices.has(id), are_challenged(filing, challenged)

  claim every item: Undisputed {
    result.has(item) == (item.notice == id and is_unchallenged(filing, item))
  }

  filing.record.notices[id].charges.filter_map((charge, amount) => {
    if amount == 0 or challenged.has(charge) or not linking.ends_at(filing.record, id, charge) {
      return none
    }

    Undisputed { notice: id, charge, amount }
  })
}

fn ends_in_filing(filing: Filing) -> List<Ends> {
  claim every ends: Ends {
    result.has(ends)
      == any challenge in filing.challenges { is_linked(filing.record, challenge, ends) }
  }

  claim every ends in result {
    filing.record.notices.has(ends.cited_id) and filing.record.notices.has(ends.decision_id)
  }

  Set.of(filing.challenges.flat_map(challenge => ends_in_challenge(filing.record, challenge)))
    .keys()
}

// Returns the ends of each linked part's way.
fn ends_in_challenge(record: Record, challenge: Challenge) -> List<Ends> {
  claim every ends: Ends { result.has(ends) == is_linked(record, challenge, ends) }

  cited_id = challenge.citation() else return []
  parts.split(record, challenge)
    .filter_map(debts => ends_for_debt(record, challenge, cited_id, try debts.first()))
}

fn ends_for_debt(record: Record, challenge: Challenge, cited_id: Str, debt: Str) -> Ends? {
  :decision(decision_id) = linking.link(record, cited_id, debt) else return none
  if linking.has_by_debt(record, decision_id) and is_stray(record, challenge, cited_id, debt) {
    return none
  }

  Ends { cited_id, decision_id }
}
