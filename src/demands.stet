// Finds the sums that only reminders demand. Such a sum mustn't drop out of the appeal while the
// appellant is still being asked for it.
//
// `check` and `allow_dropping` judge the same notice, unless the cited one lists nothing. Then the
// challenge takes its debts from a notice further on the way, which may be a reminder that demands
// too much. The appellant hasn't challenged that reminder, so its excess is no defect. But they're
// still asked for the money, so the part mustn't be dropped as won.
import ./amounts { listing }
import ./debts { source_of_debts }
import ./defects { Defect, NamedCharge, any_about_fee, any_about_prepayment, any_needs_judge }
import ./filing { Amount, Challenge, Record }
import ./left_out
import ./linking { Chain, is_replaced, is_unreplaced, walk, way_from }
import ./parts { LinkedPart }
import ./soundness

// Returns a defect for each disputed sum of the cited notice that no decision backs.
pub fn check(record: Record, linked: LinkedPart) -> List<Defect> {
  spec are_backed = soundness.are_demands_backed(
    record, linked.challenge, linked.debts, linked.cited_id, linked.cited,
  )
  spec is_none_left_out = soundness.is_none_left_out(
    record, linked.challenge, linked.debts, linked.cited_id, linked.decision,
  )

  claim if are_backed { result.is_empty() } else { not result.is_empty() or not is_none_left_out }
  claim every defect in result { defect is :undecided_demand(_) }
  claim not any_about_fee(result), not any_about_prepayment(result)
  claim any_needs_judge(result) == not result.is_empty()

  LinkedPart { challenge, debts, cited_id, cited, decision, .. } = linked
  amounts.disputed(challenge.disputes, debts, cited).filter_map((charge, sum) => {
    if is_backed(record, cited_id, cited_id, charge, sum.units) { return none }

    // The judge is already asked what became of this sum.
    if left_out.earlier_notice(record, challenge, cited_id, decision, charge) is not none
        and was_replaced_at(record, cited_id, charge, sum) {
      return none
    }

    Defect.undecided_demand(NamedCharge { notice: cited_id, charge })
  })
}

// A decision backs each disputed sum of the notice that the challenge takes its debts from.
pub fn allow_dropping(record: Record, challenge: Challenge, cited_id: Str, debts: [Text]) -> Bool {
  source_id = source_of_debts(record, cited_id) else return false
  amounts.disputed(challenge.disputes, debts, record.notices[source_id])
    .all((charge, sum) => is_backed(record, cited_id, source_id, charge, sum.units))
}

// The notice `asking_id` demands this much. A decision on the way from the cited notice charges it,
// or as much of it as the asking notice's replacements still demand.
pub fn is_backed(record: Record, cited_id: Str, asking_id: Str, charge: Str, cents: Int) -> Bool {
  is_decided(record, cited_id, charge, cents)
    or (relisted(record, asking_id, charge) is some(latest)
      and (latest == 0 or is_decided(record, cited_id, charge, latest.units)))
}

// A decision on the way from the cited notice charges this much. A reminder decides nothing, even
// once it's replaced.
pub fn is_decided(record: Record, cited_id: Str, charge: Str, cents: Int) -> Bool {
  claim every chain: Chain {
    if chain.reaches_decision(record, cited_id, charge) {
      result == any id in chain.ids { decides(record, id, charge, cents) }
    }
  }

  // This stops at the first such decision, since it's asked for every debt and a way may be long.
  end = walk(record, cited_id, charge, (at, id) => {
    invariant every chain: Chain {
      if chain.reaches_decision(record, cited_id, charge) {
        every passed in chain.ids[..at] { not decides(record, passed, charge, cents) }
      }
    }

    decides(record, id, charge, cents)
  })

  end is none
}

fn decides(record: Record, id: Str, charge: Str, cents: Int) -> Bool {
  claim result
    == (record.notices.get(id) is some(notice)
      and notice.original(charge) is none
      and notice.charges.get(charge) is some(charged)
      and cents <= charged.units)

  notice = record.notices.get(id) else return false
  charged = notice.charges.get(charge) else return false
  cents <= charged.units and notice.original(charge) is none
}

// A notice on the way listed this much, and was then replaced.
fn was_replaced_at(record: Record, cited_id: Str, charge: Str, sum: Amount) -> Bool {
  way_from(record, cited_id, charge).any(id => {
    record.notices.get(id) is some(notice)
      and notice.charges.get(charge) is some(listed)
      and sum <= listed
      and is_replaced(record, notice, charge)
  })
}

// Follows a notice's replacements, and returns what the last of them to list the debt asks for it.
pub fn relisted(record: Record, first_id: Str, charge: Str) -> Amount? {
  claim every chain: Chain {
    if chain.reaches_decision(record, first_id, charge) {
      if result is none {
        every at, id in chain.ids {
          if replaces_first(record, chain, charge, at) { listing(record, id, charge) is none }
        }
      } else {
        any at, id in chain.ids {
          relists_last(record, chain, charge, at) and result == listing(record, id, charge)
        }
      }
    }
  }

  way = way_from(record, first_id, charge)
  var latest: Amount? = none
  spec var found = 0
  for at in 1..way.size {
    invariant every id in way[..at - 1] {
      record.notices.get(id) is some(notice) and not is_unreplaced(record, notice, charge)
    }

    invariant 0 <= found < at and (found == 0) == (latest is none)
    invariant found == 0 or latest == listing(record, way[found], charge)
    invariant every later in found + 1..at { listing(record, way[later], charge) is none }

    previous = record.notices.get(way[at - 1]) else break
    if not is_replaced(record, previous, charge) { break }
    if record.notices.get(way[at]) is some(notice) and notice.charges.get(charge) is some(listed) {
      latest = listed
      spec found = at
    }
  }

  latest
}

// This notice is the first one's replacement, or that one's, and so on.
pub spec fn replaces_first(record: Record, chain: Chain, charge: Str, at: Int) -> Bool {
  0 < at < chain.ids.size and every earlier in 0..at {
    record.notices.get(chain.ids[earlier]) is some(notice)
      and not is_unreplaced(record, notice, charge)
  }
}

// It's the last of those to list the debt.
pub spec fn relists_last(record: Record, chain: Chain, charge: Str, at: Int) -> Bool {
  replaces_first(record, chain, charge, at)
    and listing(record, chain.ids[at], charge) is not none
    and every later in at + 1..chain.ids.size {
      if replaces_first(record, chain, charge, later) {
        listing(record, chain.ids[later], charge) is none
      }
    }
}
