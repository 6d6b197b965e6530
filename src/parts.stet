// Groups a challenge's debts into the parts that are screened. Debts share a part if they go the
// same way.

part proofs/grouping

import ./debts { debts_of, is_debt_of, is_stray }
import ./filing { Challenge, History, Notice, Record }
import ./linking { Chain, ends_replaced, reaches_by_debt }

// One part of a challenge, with the notices at both ends of its way.
pub data LinkedPart {
  challenge: read Challenge,
  debts: [Text],
  cited_id: Str,
  cited: read Notice,
  decision_id: Str,
  decision: read Notice,
}

// A part's debts have the same way, so the first is followed for all of them. A part with no debts
// gets none, which is `linking.all_debts`.
pub fn lead(debts: [Text]) -> Str? { try debts.first() }

pub spec fn are_apart(a: [Text], b: [Text]) -> Bool {
  every debt in a { not b.has(debt) }
}

// Each debt has the same way to a decision as the first, or none if that has none.
pub spec fn go_together(record: Record, cited_id: Str, debts: [Text]) -> Bool {
  every debt in debts {
    every chain: Chain {
      chain.reaches_decision(record, cited_id, debt)
        == chain.reaches_decision(record, cited_id, lead(debts))
    }
  }
}

// They go together, and if their decision has been replaced for one, it has been for all. An
// unknown charge whose way ends at a notice with `by_debt` is called stray. Either all of them are
// stray or none is, so a mistyped charge never unlinks another debt.
pub spec fn belong_together(
  record: Record,
  challenge: Challenge,
  cited_id: Str,
  debts: [Text],
) -> Bool {
  opaque
  go_together(record, cited_id, debts) and every debt in debts {
    is_stray(record, challenge, cited_id, debt) == is_stray(record, challenge, cited_id, debts[0])
      and ends_replaced(record, cited_id, debt) == ends_replaced(record, cited_id, debts[0])
  }
}

// Returns the debts of each part. A challenge that isn't divided has one part, even with no debts.
pub fn split(record: Record, challenge: Challenge) -> List<List<Text>> {
  // Each of the challenge's debts is in exactly one part.
  claim result.size > 0
  claim every debt: Text {
    is_debt_of(record, challenge, debt) == any debts in result { debts.has(debt) }
  }

  claim every j in 0..result.size {
    every i in 0..j { are_apart(result[i], result[j]) }
  }

  claim if challenge.citation() is some(cited_id) {
    every debts in result { belong_together(record, challenge, cited_id, debts) }
  }

  claim if challenge.citation() is none
      or (challenge.citation() is some(cited_id) and not reaches_by_debt(record, cited_id)) {
    result.size == 1 and result[0] == debts_of(record, challenge)
  }

  all = debts_of(record, challenge)
  cited_id = challenge.citation() else return [all]
  if all.size < 2 { return [all] }
  if not reaches_by_debt(record, cited_id) {
    proof undivided_debts_belong_together(record, challenge, cited_id, all)
    return [all]
  }

  by_course(record, challenge, cited_id, all)
}

fn by_course(record: Record, challenge: Challenge, cited_id: Str, all: [Text]) -> List<List<Text>> {
  claim result.size > 0 or all.size == 0
  claim every debt: Text {
    all.has(debt) == any debts in result { debts.has(debt) }
  }

  claim every j in 0..result.size {
    every i in 0..j { are_apart(result[i], result[j]) }
  }

  claim every debts in result { belong_together(record, challenge, cited_id, debts) }

  groups = all.group_by(debt => course_of(record, challenge, cited_id, debt))
  prove every course, debts in groups {
    debts.size > 0 and every debt in debts {
      course_of(record, challenge, cited_id, debt) returns _
        and course_of(record, challenge, cited_id, debt) == course
    }
  }

  prove every course, debts in groups { belong_together(record, challenge, cited_id, debts) } by {
    one_course(record, challenge, cited_id, debts, course)
  }

  groups.values()
}

// Debts share a part if they have the same course.
data Course { entries: List<(Text, History)>, is_stray: Bool }

fn course_of(record: Record, challenge: Challenge, cited_id: Str, debt: Str) -> Course {
  Course {
    entries: entries_on_way(record, cited_id, debt),
    is_stray: is_stray(record, challenge, cited_id, debt),
  }
}

// What each notice with `by_debt` on this debt's way says of it. A way that runs in a circle passes
// a notice many times.
fn entries_on_way(record: Record, cited_id: Str, debt: Str) -> List<(Text, History)> {
  claim every id in linking.way_from(record, cited_id, debt) {
    if record.notices.get(id) is some(notice) and notice.by_debt.size > 0 {
      any entry in result { entry.0 == id }
    }
  }

  claim every entry in result {
    record.notices.get(entry.0) is some(notice) and says(entry.1, notice, debt)
  }

  Set.of(linking.way_from(record, cited_id, debt)).filter_map(id => {
    notice = try record.notices.get(id)
    if notice.by_debt.is_empty() { none } else { (id, what_it_says(notice, debt)) }
  })
}

spec fn says(entry: History, notice: Notice, debt: Str) -> Bool {
  (every later in entry.replaced_by { notice.replacements(debt).has(later) })
    and (every later in notice.replacements(debt) { entry.replaced_by.has(later) })
    and entry.restates == notice.original(debt)
    and entry.review_requested_on == notice.review_request(debt)
}

// Entries that say the same come out equal.
fn what_it_says(notice: Notice, debt: Str) -> History {
  claim if notice.by_debt.size > 0 { says(result, notice, debt) }

  var entry: History = notice.by_debt.get(debt) else History {}
  entry.replaced_by.sort()
  entry.replaced_by.dedup()
  entry
}
