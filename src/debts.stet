// Finds the debts that a challenge is about, and the charges that it names in error.
import ./filing { Challenge, Notice, Record }
import ./left_out
import ./linking { all_debts, has_by_debt }
import ./proofs/ways { an_unlisted_debt_goes_no_further }

pub spec fn is_debt_of(record: Record, challenge: Challenge, debt: Str) -> Bool {
  if challenge.disputes.size > 0 { return challenge.disputes.has(debt) }

  cited_id = challenge.citation() else return false
  cited = record.notices.get(cited_id) else return false
  if cited.charges.size > 0 { return cited.charges.has(debt) }

  linking.link(record, cited_id, all_debts) is :decision(id)
    and record.notices.get(id) is some(notice)
    and (notice.charges.has(debt) or left_out.last_to_charge(record, cited_id, debt) is not none)
}

// Returns the challenge's debts, in its own order.
pub fn debts_of(record: Record, challenge: Challenge) -> List<Text> {
  claim every debt: Text { result.has(debt) == is_debt_of(record, challenge, debt) }
  claim if challenge.disputes.size > 0 { result == challenge.disputes.keys() }
  claim if challenge.disputes.size == 0
      and challenge.citation() is some(id)
      and source_of_debts(record, id) is some(giving)
      and record.notices.get(giving) is some(notice) {
    if record.notices[id].charges.size > 0 {
      result == notice.charges.keys()
    } else {
      picked_up_debts(record, id, notice) returns _
        and result == notice.charges.keys() + picked_up_debts(record, id, notice)
    }
  }

  if not challenge.disputes.is_empty() { return challenge.disputes.keys() }

  cited_id = challenge.citation() else return []
  source_id = source_of_debts(record, cited_id) else return []
  source = record.notices[source_id]
  if not record.notices[cited_id].charges.is_empty() { return source.charges.keys() }

  source.charges.keys() + picked_up_debts(record, cited_id, source)
}

// This is the cited notice. If that lists nothing, it's the first on the way to have `by_debt`, or
// else the decision.
pub fn source_of_debts(record: Record, cited_id: Str) -> Text? {
  cited = try record.notices.get(cited_id)
  if not cited.charges.is_empty() { return cited_id }

  :decision(id) = linking.link(record, cited_id, all_debts) else return none
  id
}

// If the cited notice lists nothing, the challenge also picks up the debts that were left out on
// the way to `source`. They come in the order in which they were first listed.
pub fn picked_up_debts(record: Record, cited_id: Str, source: Notice) -> List<Text> {
  proved require linking.link(record, cited_id, all_debts) is :decision(id)
    and identical(record.notices[id], source)

  claim every debt: Text {
    result.has(debt) == is_picked_up(record, cited_id, source, debt)
  }

  claim listed_on_way(record, cited_id) returns _
    and result == listed_on_way(record, cited_id)
      .filter(debt => is_picked_up(record, cited_id, source, debt))

  prove every debt: Text {
    if is_picked_up(record, cited_id, source, debt) {
      any id in linking.way_from(record, cited_id, all_debts) {
        record.notices.get(id) is some(notice) and notice.charges.has(debt)
      }
    }
  } by {
    an_unlisted_debt_goes_no_further(record, cited_id, debt)
  }

  listed_on_way(record, cited_id).filter(debt => is_picked_up(record, cited_id, source, debt))
}

pub fn is_picked_up(record: Record, cited_id: Str, source: Notice, debt: Str) -> Bool {
  not source.charges.has(debt) and left_out.last_to_charge(record, cited_id, debt) is not none
}

pub fn listed_on_way(record: Record, cited_id: Str) -> List<Text> {
  claim every id in linking.way_from(record, cited_id, all_debts) {
    if record.notices.get(id) is some(notice) {
      every debt, _ in notice.charges { result.has(debt) }
    }
  }

  Set.of(linking.way_from(record, cited_id, all_debts).flat_map(id => listed_by(record, id))).keys()
}

pub fn listed_by(record: Record, id: Str) -> List<Text> {
  (record.notices.get(id) else return []).charges.keys()
}

// The challenge names this charge, but neither notice lists it, and it isn't left out.
pub fn is_unknown(
  record: Record,
  challenge: Challenge,
  cited_id: Str,
  decision: Notice,
  debt: Str,
) -> Bool {
  challenge.disputes.has(debt)
    and not decision.charges.has(debt)
    and not (record.notices.get(cited_id) is some(cited) and cited.charges.has(debt))
    and left_out.earlier_notice(record, challenge, cited_id, decision, debt) is none
}

// A charge is stray if it's unknown, and its way ends at a notice with `by_debt`. Each of that
// notice's debts may have its own decision, so there's no telling which decision is meant.
pub fn is_stray(record: Record, challenge: Challenge, cited_id: Str, debt: Str) -> Bool {
  linking.link(record, cited_id, debt) is :decision(id)
    and has_by_debt(record, id)
    and is_unknown(record, challenge, cited_id, record.notices[id], debt)
}
