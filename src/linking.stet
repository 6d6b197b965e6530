// Finds the decision that a challenge is really against, by following the way from the notice that
// it cites. A way is followed for one `debt`, whose entries in `by_debt` it reads.
import ./defects { Dated, Defect, Link }
import ./filing { Notice, Record }

pub type Target = decision(Text) | unlinked(Defect)

// Pass this as the `debt` to follow just the stretch of the way that all debts have in common. It
// ends at the first notice with `by_debt`, since they may part there, or else at the decision.
pub const all_debts: Str? = none

// The notice is on file, had been issued by the day of filing, decides something itself, and hadn't
// been replaced by that day.
pub spec fn is_in_force(record: Record, id: Str, debt: Str?) -> Bool {
  record.notices.get(id) is some(notice)
    and notice.issued_on <= record.filed_on
    and notice.original(debt) is none
    and is_unreplaced(record, notice, debt)
}

pub spec fn is_unreplaced(record: Record, notice: Notice, debt: Str?) -> Bool {
  every later in notice.replacements(debt) {
    record.notices.get(later) is some(replacement) and replacement.issued_on > record.filed_on
  }
}

// By the day of filing, `from` had been replaced by `to` and by nothing else, or else it was a
// reminder of `to`. Both are on file, and their dates are in order.
pub spec fn leads_to(record: Record, from: Str, to: Str, debt: Str?) -> Bool {
  record.notices.get(from) is some(notice)
    and record.notices.get(to) is some(next)
    and if is_unreplaced(record, notice, debt) {
      notice.original(debt) is some(original)
        and original == to
        and next.issued_on <= notice.issued_on <= record.filed_on
    } else {
      notice.issued_on <= next.issued_on <= record.filed_on
        and every later in notice.replacements(debt) { later == to }
    }
}

// The notices on a way, as the proofs see them.
pub spec data Chain { ids: List<Text> }

pub spec fn Chain.end(self) -> Text { @ids.last() else "" }

// The chain starts at the cited notice, and each of its notices leads to the next.
pub spec fn Chain.runs_from(self, record: Record, cited_id: Str, debt: Str?) -> Bool {
  @ids.size > 0
    and @ids[0] == cited_id
    and every at in 1..@ids.size { leads_to(record, @ids[at - 1], @ids[at], debt) }
}

pub spec fn Chain.reaches_decision(self, record: Record, cited_id: Str, debt: Str?) -> Bool {
  @runs_from(record, cited_id, debt) and is_in_force(record, @end(), debt)
}

// The debt leads to a decision that has been replaced since the filing.
pub spec fn ends_replaced(record: Record, cited_id: Str, debt: Str?) -> Bool {
  link(record, cited_id, debt) is :decision(id)
    and record.notices.get(id) is some(decision)
    and decision.replacements(debt).size > 0
}

// Follows a reminder back to its decision, and a decision on to whatever had replaced it.
pub fn link(record: Record, cited_id: Str, debt: Str?) -> Target {
  claim if result is :decision(found) {
    is_in_force(record, found, debt) and record.notices.has(cited_id)
  }

  claim if is_in_force(record, cited_id, debt) { result is :decision(found) and found == cited_id }
  claim if result is :unlinked(defect) { defect.is_curable() == not record.notices.has(cited_id) }
  claim if result is :unlinked(defect) { defect is not :unpaid(_) | :waiver_requested(_) }

  // It's a decision that the cited notice leads to, and one is found whenever there is one.
  claim if result is :decision(found) {
    any chain: Chain {
      chain.reaches_decision(record, cited_id, debt) and chain.end() == found
    }
  }

  claim every chain: Chain {
    if chain.reaches_decision(record, cited_id, debt) {
      result is :decision(found) and found == chain.end()
    }
  }

  walk(record, cited_id, debt, (_, _) => false) else panic("nothing stopped the walk")
}

// Follows the way, and returns what it ends in. Each notice's position and id are passed to
// `stops_at`, and if that says to stop, the result is none.
pub fn walk(record: Record, cited_id: Str, debt: Str?, stops_at: fn(Int, Str) -> Bool) -> Target? {
  claim if result is some(:decision(found)) { is_in_force(record, found, debt) }

  prove every chain: Chain {
    if chain.reaches_decision(record, cited_id, debt) { chain.ids.size <= record.notices.size }
  } by {
    chains_are_short(record, cited_id, debt, chain)
  }

  // A chain with more steps than there are notices has come back to one of them.
  var id = cited_id
  spec var walked = Chain { ids: [id] }
  for steps in 0..record.notices.size + 1 {
    invariant walked.runs_from(record, cited_id, debt) and walked.end() == id
    invariant every chain: Chain {
      if chain.reaches_decision(record, cited_id, debt) {
        steps < chain.ids.size and chain.ids[steps] == id
      }
    }

    if stops_at(steps, id) { return none }
    match step(record, id, debt) {
      :follow(next) => {
        spec walked = Chain { ids: walked.ids + [next] }
        id = next
      }
      :arrived => return :decision(id)
      :stuck(defect) => return :unlinked(defect)
    }
  }

  :unlinked(:circular_links(cited_id))
}

type Step = follow(Str) | arrived | stuck(Defect)

fn step(record: Record, id: Str, debt: Str?) -> Step {
  from record

  claim (result is :arrived) == is_in_force(record, id, debt)
  claim if result is :stuck(defect) { defect.is_curable() == not record.notices.has(id) }
  claim if result is :follow(next) { leads_to(record, id, next, debt) }
  claim every next: Text {
    if leads_to(record, id, next, debt) { result is :follow(found) and found == next }
  }

  notice = record.notices.get(id) else return :stuck(:unknown_notice(id))
  if notice.issued_on > record.filed_on {
    return :stuck(:issued_after_filing(Dated { notice: id, on: notice.issued_on }))
  }

  for later in notice.replacements(debt) {
    replacement =
      record.notices.get(later) else return :stuck(:missing_link(Link { from: id, to: later }))
    if replacement.issued_on < notice.issued_on {
      return :stuck(:replaced_by_earlier(Link { from: id, to: later }))
    }

    if replacement.issued_on <= record.filed_on {
      if notice.replacements(debt).any(other => other != later) {
        return :stuck(:split_decision(id))
      }

      return :follow(later)
    }
  }

  original = notice.original(debt) else return :arrived
  restated =
    record.notices.get(original) else return :stuck(:missing_link(Link { from: id, to: original }))
  if restated.issued_on > notice.issued_on {
    return :stuck(:restates_later(Link { from: id, to: original }))
  }

  :follow(original)
}

pub fn ends_at(record: Record, id: Str, debt: Str) -> Bool {
  claim result == is_in_force(record, id, debt)

  step(record, id, debt) is :arrived
}

// Whether an appeal carries over to a replacement that came after it is a question of law.
pub fn later_replacements(id: Str, in_force: Notice, debt: Str?) -> List<Defect> {
  in_force.replacements(debt)
    .map(later => Defect.replaced_after_filing(Link { from: id, to: later }))
}

// Returns the ids on the way from a linked notice to its decision, both included.
pub fn way_from(record: Record, cited_id: Str, debt: Str?) -> List<Text> {
  claim every chain: Chain {
    if chain.reaches_decision(record, cited_id, debt) { result == chain.ids }
  }

  var ids = List<Text>()
  _ = walk(record, cited_id, debt, (at, id) => {
    invariant every chain: Chain {
      if chain.reaches_decision(record, cited_id, debt) { ids == chain.ids[..at] }
    }

    ids.push(id)
    false
  })

  ids
}

// The way meets a notice where its debts may part.
pub fn reaches_by_debt(record: Record, cited_id: Str) -> Bool {
  has_by_debt(record, cited_id)
    or (link(record, cited_id, all_debts) is :decision(id) and has_by_debt(record, id))
}

pub fn has_by_debt(record: Record, id: Str) -> Bool {
  record.notices.get(id) is some(notice) and not notice.by_debt.is_empty()
}

pub fn is_replaced(record: Record, notice: Notice, debt: Str?) -> Bool {
  claim result == not is_unreplaced(record, notice, debt)

  notice.replacements(debt).any(later => {
    (record.notices.get(later) else return true).issued_on <= record.filed_on
  })
}

// A chain that reaches a decision passes no notice twice, so `walk` takes enough steps for it.
proof fn chains_are_short(record: Record, cited_id: Str, debt: Str?, chain: Chain) {
  require chain.reaches_decision(record, cited_id, debt)

  claim chain.ids.size <= record.notices.size
  prove every j in 0..chain.ids.size {
    every i in 0..j { chain.ids[i] != chain.ids[j] }
  } by {
    never_returns(record, cited_id, debt, chain, i, j)
  }

  prove every at in 0..chain.ids.size { record.notices.has(chain.ids[at]) }

  pigeonhole(chain.ids, id => id, record.notices.keys())
}

// Equal notices would lead to equal ones all the way to the end, but the last leads to none.
proof fn never_returns(record: Record, cited_id: Str, debt: Str?, chain: Chain, i: Int, j: Int) {
  require chain.reaches_decision(record, cited_id, debt), 0 <= i < j < chain.ids.size
  decreases chain.ids.size - j

  claim chain.ids[i] != chain.ids[j]

  if j + 1 < chain.ids.size { never_returns(record, cited_id, debt, chain, i + 1, j + 1) }
}
