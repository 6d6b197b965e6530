// Finds the debts that a challenge is about, and divides them into the parts that are screened.
import ./filing { Challenge, History, Notice, Record }
import ./left_out
import ./linking { Chain }

pub spec fn is_debt_of(record: Record, challenge: Challenge, debt: Str) -> Bool {
  if challenge.disputes.size > 0 { return challenge.disputes.has(debt) }

  cited_id = challenge.citation() else return false
  cited = record.notices.get(cited_id) else return false
  if cited.charges.size > 0 { return cited.charges.has(debt) }

  linking.link(record, cited_id, none) is :decision(id)
    and record.notices.get(id) is some(notice)
    and (notice.charges.has(debt) or left_out.last_to_charge(record, cited_id, debt) is not none)
}

// Returns the challenge's debts, in its own order.
pub fn debts_of(record: Record, challenge: Challenge) -> List<Text> {
  claim every debt: Text { result.has(debt) == is_debt_of(record, challenge, debt) }
  claim if challenge.disputes.size > 0 { result == challenge.disputes.keys() }
  claim if challenge.disputes.size == 0
      and challenge.citation() is some(id)
      and source_of_debts(record, id) is some(giving)
      and record.notices.get(giving) is some(notice) {
    if record.notices[id].charges.size > 0 {
      result == notice.charges.keys()
    } else {
      left_out_before(record, id, notice) returns _
        and result == notice.charges.keys() + left_out_before(record, id, notice)
    }
  }

  if not challenge.disputes.is_empty() { return challenge.disputes.keys() }

  cited_id = challenge.citation() else return []
  source_id = source_of_debts(record, cited_id) else return []
  source = record.notices[source_id]
  if not record.notices[cited_id].charges.is_empty() { return source.charges.keys() }

  source.charges.keys() + left_out_before(record, cited_id, source)
}

// The debts that were left out on the way to `source`, in the order first listed.
pub fn left_out_before(record: Record, cited: Str, source: Notice) -> List<Text> {
  proved require linking.link(record, cited, none) is :decision(id)
    and identical(record.notices[id], source)

  claim every debt: Text {
    result.has(debt) == is_left_out_before(record, cited, source, debt)
  }

  claim listed_on_way(record, cited) returns _
    and result == listed_on_way(record, cited)
      .filter(debt => is_left_out_before(record, cited, source, debt))

  prove every debt: Text {
    if is_left_out_before(record, cited, source, debt) {
      any id in linking.way_from(record, cited, none) {
        record.notices.get(id) is some(notice) and notice.charges.has(debt)
      }
    }
  } by {
    an_unlisted_debt_goes_no_further(record, cited, debt)
  }

  listed_on_way(record, cited).filter(debt => is_left_out_before(record, cited, source, debt))
}

pub fn listed_on_way(record: Record, cited: Str) -> List<Text> {
  claim every id in linking.way_from(record, cited, none) {
    if record.notices.get(id) is some(notice) {
      every debt, _ in notice.charges { result.has(debt) }
    }
  }

  Set.of(linking.way_from(record, cited, none).flat_map(id => listed_by(record, id))).keys()
}

pub fn is_left_out_before(record: Record, cited: Str, source: Notice, debt: Str) -> Bool {
  not source.charges.has(debt) and left_out.last_to_charge(record, cited, debt) is not none
}

pub fn listed_by(record: Record, id: Str) -> List<Text> {
  (record.notices.get(id) else return []).charges.keys()
}

// This is the cited notice. If that lists nothing, it's the first on the way to have `by_debt`, or
// else the decision.
pub fn source_of_debts(record: Record, cited_id: Str) -> Text? {
  cited = try record.notices.get(cited_id)
  if not cited.charges.is_empty() { return cited_id }

  :decision(id) = linking.link(record, cited_id, none) else return none
  id
}

pub spec fn are_apart(a: [Text], b: [Text]) -> Bool {
  every debt in a { not b.has(debt) }
}

// Each debt has the same way to a decision as the first, or none if that has none.
pub spec fn go_together(record: Record, cited: Str, debts: [Text]) -> Bool {
  every debt in debts {
    every chain: Chain {
      chain.reaches_decision(record, cited, debt)
        == chain.reaches_decision(record, cited, lead(debts))
    }
  }
}

// The debt leads to a decision that has been replaced since the filing.
pub spec fn ends_replaced(record: Record, cited: Str, debt: Str?) -> Bool {
  linking.link(record, cited, debt) is :decision(id)
    and record.notices.get(id) is some(decision)
    and decision.replacements(debt).size > 0
}

// They also keep stray charges apart, so a mistyped one never unlinks another debt. And if their
// decision has been replaced for one, it has been for all.
pub spec fn belong_together(
  record: Record,
  challenge: Challenge,
  cited: Str,
  debts: [Text],
) -> Bool {
  opaque
  go_together(record, cited, debts) and every debt in debts {
    is_stray(record, challenge, cited, debt) == is_stray(record, challenge, cited, debts[0])
      and ends_replaced(record, cited, debt) == ends_replaced(record, cited, debts[0])
  }
}

// Returns the debts of each part. A challenge that isn't divided has one part, even with no debts.
pub fn split(record: Record, challenge: Challenge) -> List<List<Text>> {
  // Each of the challenge's debts is in exactly one part.
  claim result.size > 0
  claim every debt: Text {
    is_debt_of(record, challenge, debt) == any debts in result { debts.has(debt) }
  }

  claim every j in 0..result.size {
    every i in 0..j { are_apart(result[i], result[j]) }
  }

  claim if challenge.citation() is some(cited) {
    every debts in result { belong_together(record, challenge, cited, debts) }
  }

  claim if challenge.citation() is none
      or (challenge.citation() is some(cited) and not reaches_by_debt(record, cited)) {
    result.size == 1 and result[0] == debts_of(record, challenge)
  }

  all = debts_of(record, challenge)
  cited = challenge.citation() else return [all]
  if all.size < 2 { return [all] }
  if not reaches_by_debt(record, cited) {
    proof undivided_debts_go_together(record, cited, all)
    prove every debt in all {
      not is_stray(record, challenge, cited, debt)
        and ends_replaced(record, cited, debt) == ends_replaced(record, cited, none)
    } by {
      undivided_links_agree(record, cited, debt)
    }

    return [all]
  }

  by_course(record, challenge, cited, all)
}

fn by_course(record: Record, challenge: Challenge, cited: Str, all: [Text]) -> List<List<Text>> {
  claim result.size > 0 or all.size == 0
  claim every debt: Text {
    all.has(debt) == any debts in result { debts.has(debt) }
  }

  claim every j in 0..result.size {
    every i in 0..j { are_apart(result[i], result[j]) }
  }

  claim every debts in result { belong_together(record, challenge, cited, debts) }

  groups = all.group_by(debt => course_of(record, challenge, cited, debt))
  prove every course, debts in groups {
    debts.size > 0 and every debt in debts {
      course_of(record, challenge, cited, debt) returns _
        and course_of(record, challenge, cited, debt) == course
    }
  }

  prove every course, debts in groups { belong_together(record, challenge, cited, debts) } by {
    one_course(record, challenge, cited, debts, course)
  }

  groups.values()
}

// Debts share a part if they have the same course.
data Course { entries: List<(Text, History)>, is_stray: Bool }

fn course_of(record: Record, challenge: Challenge, cited: Str, debt: Str) -> Course {
  Course {
    entries: entries_on_way(record, cited, debt),
    is_stray: is_stray(record, challenge, cited, debt),
  }
}

// It's an unknown charge whose way ends at a notice with `by_debt`.
pub fn is_stray(record: Record, challenge: Challenge, cited: Str, debt: Str) -> Bool {
  linking.link(record, cited, debt) is :decision(id)
    and has_by_debt(record, id)
    and is_unknown(record, challenge, cited, record.notices[id], debt)
}

pub fn reaches_by_debt(record: Record, cited: Str) -> Bool {
  has_by_debt(record, cited)
    or (linking.link(record, cited, none) is :decision(id) and has_by_debt(record, id))
}

pub fn has_by_debt(record: Record, id: Str) -> Bool {
  record.notices.get(id) is some(notice) and not notice.by_debt.is_empty()
}

// What each notice with `by_debt` on this debt's way says of it. A way that runs in a circle passes
// a notice many times.
fn entries_on_way(record: Record, cited: Str, debt: Str) -> List<(Text, History)> {
  claim every id in linking.way_from(record, cited, debt) {
    if record.notices.get(id) is some(notice) and notice.by_debt.size > 0 {
      any entry in result { entry.0 == id }
    }
  }

  claim every entry in result {
    record.notices.get(entry.0) is some(notice) and says(entry.1, notice, debt)
  }

  Set.of(linking.way_from(record, cited, debt)).filter_map(id => {
    notice = try record.notices.get(id)
    if notice.by_debt.is_empty() { none } else { (id, what_it_says(notice, debt)) }
  })
}

spec fn says(entry: History, notice: Notice, debt: Str) -> Bool {
  (every later in entry.replaced_by { notice.replacements(debt).has(later) })
    and (every later in notice.replacements(debt) { entry.replaced_by.has(later) })
    and entry.restates == notice.original(debt)
    and entry.review_requested_on == notice.review_request(debt)
}

// Entries that say the same come out equal.
fn what_it_says(notice: Notice, debt: Str) -> History {
  claim if notice.by_debt.size > 0 { says(result, notice, debt) }

  var entry: History = notice.by_debt.get(debt) else History {}
  entry.replaced_by.sort()
  entry.replaced_by.dedup()
  entry
}

// A part's debts have the same way, so the first is followed for all of them.
pub fn lead(debts: [Text]) -> Str? { try debts.first() }

pub fn is_unknown(
  record: Record,
  challenge: Challenge,
  cited_id: Str,
  decision: Notice,
  debt: Str,
) -> Bool {
  challenge.disputes.has(debt)
    and not decision.charges.has(debt)
    and not (record.notices.get(cited_id) is some(cited) and cited.charges.has(debt))
    and left_out.earlier_notice(record, challenge, cited_id, decision, debt) is none
}

// The notice is replaced by the same ones, and restates the same one, for both debts.
spec fn treats_alike(notice: Notice, a: Str?, b: Str?) -> Bool {
  (every later in notice.replacements(a) { notice.replacements(b).has(later) })
    and (every later in notice.replacements(b) { notice.replacements(a).has(later) })
    and notice.original(a) == notice.original(b)
}

proof fn alike_shares_way(record: Record, cited: Str, a: Str?, b: Str?, chain: Chain) {
  require chain.runs_from(record, cited, a)
  require every id in chain.ids[..chain.ids.size - 1] {
    if record.notices.get(id) is some(notice) { treats_alike(notice, a, b) }
  }

  claim chain.runs_from(record, cited, b)
}

proof fn one_course(
  record: Record,
  challenge: Challenge,
  cited: Str,
  debts: [Text],
  course: Course,
) {
  require every debt in debts {
    course_of(record, challenge, cited, debt) returns _
      and course_of(record, challenge, cited, debt) == course
  }

  claim belong_together(record, challenge, cited, debts)

  prove every debt in debts {
    every chain: Chain {
      chain.reaches_decision(record, cited, debt) == chain.reaches_decision(record, cited, debts[0])
    }
  } by {
    same_entries_same_way(record, cited, debt, debts[0])
    same_entries_same_way(record, cited, debts[0], debt)
  }

  prove every debt in debts {
    ends_replaced(record, cited, debt) == ends_replaced(record, cited, debts[0])
  } by {
    same_entries_same_end(record, cited, debt, debts[0])
  }
}

proof fn same_entries_same_way(record: Record, cited: Str, a: Str, b: Str) {
  require entries_on_way(record, cited, a) == entries_on_way(record, cited, b)

  claim every chain: Chain {
    if chain.reaches_decision(record, cited, a) { chain.reaches_decision(record, cited, b) }
  } by {
    prove every id in chain.ids {
      if record.notices.get(id) is some(notice) { treats_alike(notice, a, b) }
    } by {
      if record.notices.get(id) is some(notice) and notice.by_debt.size > 0 {
        if entries_on_way(record, cited, a).first_where(entry => entry.0 == id) is some(entry) {
          prove says(entry.1, notice, a)
          prove says(entry.1, notice, b)
        }
      }
    }

    alike_shares_way(record, cited, a, b, chain)
  }
}

proof fn same_entries_same_end(record: Record, cited: Str, a: Str, b: Str) {
  require entries_on_way(record, cited, a) == entries_on_way(record, cited, b)

  claim if ends_replaced(record, cited, a) { ends_replaced(record, cited, b) }

  same_entries_same_way(record, cited, a, b)
  if linking.link(record, cited, a) is :decision(id) {
    if entries_on_way(record, cited, a).first_where(entry => entry.0 == id) is some(entry) {
      prove says(entry.1, record.notices[id], a)
      prove says(entry.1, record.notices[id], b)
      if record.notices[id].replacements(a).first() is some(later) {
        prove record.notices[id].replacements(b).has(later)
      }
    }
  }
}

pub proof fn an_undivided_way_is_common(record: Record, cited: Str, debt: Str?, chain: Chain) {
  require chain.reaches_decision(record, cited, debt)
  require every id in chain.ids { not has_by_debt(record, id) }

  claim chain.reaches_decision(record, cited, none)

  alike_shares_way(record, cited, debt, none, chain)
}

pub proof fn an_undivided_way_serves_all(record: Record, cited: Str, debt: Str?, chain: Chain) {
  require chain.reaches_decision(record, cited, none)
  require every id in chain.ids { not has_by_debt(record, id) }

  claim chain.reaches_decision(record, cited, debt)

  alike_shares_way(record, cited, none, debt, chain)
}

proof fn an_unlisted_debt_goes_no_further(record: Record, cited: Str, debt: Str) {
  claim every chain: Chain {
    if chain.reaches_decision(record, cited, none)
        and not record.notices[chain.end()].charges.has(debt) {
      chain.reaches_decision(record, cited, debt)
    }
  }
}

// If any debt leads to a decision, the way that they all share isn't broken.
pub proof fn the_common_way_is_linked(record: Record, cited: Str, debt: Str, chain: Chain) {
  require chain.reaches_decision(record, cited, debt)

  claim linking.link(record, cited, none) is :decision(_)

  if not reaches_by_debt(record, cited) { undivided_same_way(record, cited, debt, none) }
}

// Up to the first notice with `by_debt`, every debt has the same way, and `link` stops there.
proof fn undivided_chain(record: Record, cited: Str, debt: Str?, chain: Chain) {
  require not reaches_by_debt(record, cited), chain.reaches_decision(record, cited, debt)

  claim every id in chain.ids { not has_by_debt(record, id) }

  if chain.ids.find_where(id => has_by_debt(record, id)) is some(at) {
    start = Chain { ids: chain.ids[..at + 1] }
    alike_shares_way(record, cited, debt, none, start)
    prove start.reaches_decision(record, cited, none)
  }
}

proof fn undivided_debts_go_together(record: Record, cited: Str, debts: [Text]) {
  require not reaches_by_debt(record, cited)

  claim go_together(record, cited, debts)

  prove every debt in debts {
    every chain: Chain {
      chain.reaches_decision(record, cited, debt)
        == chain.reaches_decision(record, cited, lead(debts))
    }
  } by {
    undivided_same_way(record, cited, debt, lead(debts))
    undivided_same_way(record, cited, lead(debts), debt)
  }
}

proof fn undivided_same_way(record: Record, cited: Str, a: Str?, b: Str?) {
  require not reaches_by_debt(record, cited)

  claim every chain: Chain {
    if chain.reaches_decision(record, cited, a) { chain.reaches_decision(record, cited, b) }
  } by {
    undivided_chain(record, cited, a, chain)
    alike_shares_way(record, cited, a, b, chain)
  }
}

proof fn undivided_links_agree(record: Record, cited: Str, debt: Str) {
  require not reaches_by_debt(record, cited)

  claim if linking.link(record, cited, debt) is :decision(id) { not has_by_debt(record, id) }
  claim ends_replaced(record, cited, debt) == ends_replaced(record, cited, none)

  undivided_same_way(record, cited, debt, none)
  undivided_same_way(record, cited, none, debt)
}
