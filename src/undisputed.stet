// Finds the debts that a linked decision adds, and that the appeal doesn't dispute. The appellant
// is warned of them, since the time to appeal them is running.

pub module

import ./amounts
import ./debts { debts_of, is_debt_of, is_stray }
import ./defects { Link }
import ./filing { Amount, Challenge, Filing, Record }
import ./linking
import ./parts

// The decision `notice` charges `amount` of the debt `charge`.
pub data Undisputed { notice: Text, charge: Text, amount: Amount }

// One of the challenge's parts is linked to this decision, even if that part is dropped.
internal spec fn is_linked(record: Record, challenge: Challenge, link: Link) -> Bool {
  opaque
  challenge.citation() == link.from and any debt: Text {
    is_debt_of(record, challenge, debt)
      and linking.link(record, link.from, debt) is :decision(id)
      and id == link.to
      and not is_stray(record, challenge, link.from, debt)
  }
}

// Its decision charges that much and is in force for the debt, which no challenge has.
internal spec fn is_unchallenged(filing: Filing, item: Undisputed) -> Bool {
  opaque
  amounts.listing(filing.record, item.notice, item.charge) == item.amount
    and item.amount > 0
    and linking.is_in_force(filing.record, item.notice, item.charge)
    and every challenge in filing.challenges {
      not is_debt_of(filing.record, challenge, item.charge)
    }
}

// The link leads to its decision from a notice that doesn't list the debt.
internal spec fn is_added(record: Record, link: Link, item: Undisputed) -> Bool {
  link.to == item.notice and amounts.listing(record, link.from, item.charge) is none
}

// They come by challenge, then by part, and then in the decision's order.
internal fn find(filing: Filing) -> List<Undisputed> {
  claim every item: Undisputed {
    result.has(item)
      == (is_unchallenged(filing, item) and any link: Link {
        is_added(filing.record, link, item)
          and any challenge in filing.challenges { is_linked(filing.record, challenge, link) }
      })
  }

  claim every j in 0..result.size {
    every i in 0..j { result[i] != result[j] }
  }

  record = filing.record
  challenged = challenged_debts(filing)
  links = all_links(filing)

  // Many notices may lead to one large decision. So that it isn't read again for each of them,
  // `unwarned` keeps just those of its debts that have no warning yet.
  var found = Set<Undisputed>(), unwarned = Map<Text, List<Undisputed>>()
  for at, link in links {
    invariant every item: Undisputed {
      found.has(item)
        == (is_unchallenged(filing, item)
          and any done in links[..at] { is_added(record, done, item) })
    }

    invariant every id, items in unwarned {
      every item in items { item.notice == id and is_unchallenged(filing, item) }
    }

    invariant every item: Undisputed {
      if is_unchallenged(filing, item) and unwarned.get(item.notice) is some(items) {
        items.has(item) or found.has(item)
      }
    }

    cited = record.notices[link.from]
    edit left = unwarned.get_or_insert_by(link.to, () => unchallenged(filing, link.to, challenged))
    found.extend(left.filter(item => not cited.charges.has(item.charge)))
    left.retain(item => cited.charges.has(item.charge))
  }

  found.keys()
}

spec fn are_challenged(filing: Filing, debts: Set<Text>) -> Bool {
  every debt: Text {
    debts.has(debt)
      == any challenge in filing.challenges { is_debt_of(filing.record, challenge, debt) }
  }
}

fn challenged_debts(filing: Filing) -> Set<Text> {
  claim are_challenged(filing, result)

  Set.of(filing.challenges.flat_map(challenge => debts_of(filing.record, challenge)))
}

fn unchallenged(filing: Filing, id: Str, challenged: Set<Text>) -> List<Undisputed> {
  proved require filing.record.notices.has(id), are_challenged(filing, challenged)

  claim every item: Undisputed {
    result.has(item) == (item.notice == id and is_unchallenged(filing, item))
  }

  filing.record.notices[id].charges.filter_map((charge, amount) => {
    if amount == 0 or challenged.has(charge) or not linking.ends_at(filing.record, id, charge) {
      return none
    }

    Undisputed { notice: id, charge, amount }
  })
}

fn all_links(filing: Filing) -> List<Link> {
  claim every link: Link {
    result.has(link)
      == any challenge in filing.challenges { is_linked(filing.record, challenge, link) }
  }

  claim every link in result {
    filing.record.notices.has(link.from) and filing.record.notices.has(link.to)
  }

  Set.of(filing.challenges.flat_map(challenge => links_of(filing.record, challenge))).keys()
}

// From the cited notice to each part's decision.
fn links_of(record: Record, challenge: Challenge) -> List<Link> {
  claim every link: Link { result.has(link) == is_linked(record, challenge, link) }

  cited = challenge.citation() else return []
  parts.split(record, challenge)
    .filter_map(debts => link_for(record, challenge, cited, try debts.first()))
}

fn link_for(record: Record, challenge: Challenge, cited: Str, debt: Str) -> Link? {
  :decision(id) = linking.link(record, cited, debt) else return none
  if linking.has_by_debt(record, id) and is_stray(record, challenge, cited, debt) { return none }

  Link { from: cited, to: id }
}
