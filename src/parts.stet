// Finds the debts that a challenge is about, and divides them into the parts that are screened.
import ./filing { Challenge, History, Notice, Record }
import ./linking

pub spec fn is_debt_of(record: Record, challenge: Challenge, debt: Str) -> Bool {
  if challenge.disputes.size > 0 { return challenge.disputes.has(debt) }

  cited_id = challenge.citation() else return false
  cited = record.notices.get(cited_id) else return false
  if cited.charges.size > 0 { return cited.charges.has(debt) }

  linking.link(record, cited_id, none) is :decision(id)
    and record.notices.get(id) is some(notice)
    and notice.charges.has(debt)
}

// Returns the challenge's debts, in its own order.
pub fn debts_of(record: Record, challenge: Challenge) -> List<Text> {
  claim every debt: Text { result.has(debt) == is_debt_of(record, challenge, debt) }

  if not challenge.disputes.is_empty() { return challenge.disputes.keys() }

  cited_id = challenge.citation() else return []
  notice = source_of_debts(record, cited_id) else return []
  notice.charges.keys()
}

// This is the cited notice. If that lists nothing, it's the first on the way to have `by_debt`, or
// else the decision.
pub fn source_of_debts(record: Record, cited_id: Str) -> read Notice? {
  from record

  cited = try record.notices.get(cited_id)
  if not cited.charges.is_empty() { return cited }

  :decision(id) = linking.link(record, cited_id, none) else return none
  record.notices.get(id)
}

// Returns the debts of each part. A challenge that isn't divided has one part, even with no debts.
pub fn split(record: Record, challenge: Challenge) -> List<List<Text>> {
  debts = debts_of(record, challenge)
  cited = challenge.citation() else return [debts]
  if debts.size < 2 or not reaches_by_debt(record, cited) { return [debts] }
  debts.group_by(debt => course_of(record, challenge, cited, debt)).values()
}

// Debts share a part if they have the same course.
data Course { entries: List<(Text, History)>, is_stray: Bool }

fn course_of(record: Record, challenge: Challenge, cited: Str, debt: Str) -> Course {
  Course {
    entries: entries_on_way(record, cited, debt),
    is_stray: is_stray(record, challenge, cited, debt),
  }
}

// It's an unknown charge whose way ends at a notice with `by_debt`.
pub fn is_stray(record: Record, challenge: Challenge, cited: Str, debt: Str) -> Bool {
  linking.link(record, cited, debt) is :decision(id)
    and has_by_debt(record, id)
    and is_unknown(record, challenge, cited, record.notices[id], debt)
}

fn reaches_by_debt(record: Record, cited: Str) -> Bool {
  has_by_debt(record, cited)
    or (linking.link(record, cited, none) is :decision(id) and has_by_debt(record, id))
}

fn has_by_debt(record: Record, id: Str) -> Bool {
  record.notices.get(id) is some(notice) and not notice.by_debt.is_empty()
}

// What each notice with `by_debt` on this debt's way says of it. A way that runs in a circle passes
// a notice many times.
fn entries_on_way(record: Record, cited: Str, debt: Str) -> List<(Text, History)> {
  Set.of(linking.way_from(record, cited, debt)).filter_map(id => {
    notice = try record.notices.get(id)
    if notice.by_debt.is_empty() { none } else { (id, what_it_says(notice, debt)) }
  })
}

// Entries that say the same come out equal.
fn what_it_says(notice: Notice, debt: Str) -> History {
  var entry: History = notice.by_debt.get(debt) else History {}
  entry.replaced_by.sort()
  entry.replaced_by.dedup()
  entry
}

// A part's debts have the same way, so the first is followed for all of them.
pub fn lead(debts: [Text]) -> Str? { try debts.first() }

// If the decision leaves this debt out, returns the replaced notice that last charged it.
pub fn left_out_since(
  record: Record,
  challenge: Challenge,
  cited_id: Str,
  decision: Notice,
  debt: Str,
) -> Text? {
  if decision.charges.has(debt) { return none }
  if challenge.disputes.get(debt) is some(sum) and sum == 0 { return none }
  linking.last_to_charge(record, cited_id, debt)
}

pub fn is_unknown(
  record: Record,
  challenge: Challenge,
  cited_id: Str,
  decision: Notice,
  debt: Str,
) -> Bool {
  challenge.disputes.has(debt)
    and not decision.charges.has(debt)
    and not (record.notices.get(cited_id) is some(cited) and cited.charges.has(debt))
    and left_out_since(record, challenge, cited_id, decision, debt) is none
}
