// Everything that can be wrong with a challenge, and who can put it right.

pub module

import json { Json }
import time { Date }
import ./filing { Amount }
import ./labels { Label, are_rising }

// A defect names what it concerns, so two are equal only if they are the same defect.
pub type Defect =
  | no_notice_cited
  | unknown_notice(Text)
  | missing_link(Link)
  | circular_links(Text)
  | replaced_by_earlier(Link)
  | restates_later(Link)
  | split_decision(Text)
  | issued_after_filing(Dated)
  | replaced_after_filing(Link)
  | unknown_kind(Text)
  | not_appealable(Text)
  | late(Overdue)
  | lateness_disputed(Overdue)
  | lateness_unclear(Text)
  | receipt_denied(Text)
  | delivery_unproved(Text)
  | impossible_delivery(Dated)
  | unknown_delivery_method(Method)
  | review_not_requested(Text)
  | review_pending(Text)
  | review_before_notice(Dated)
  | missing_paper(Missing)
  | unsigned_paper(Wanted)
  | no_standing(Text)
  | unknown_charge(NamedCharge)
  | nothing_in_dispute(Text)
  | undecided_demand(NamedCharge)
  | debt_left_out(LeftOut)
  | unpaid(Owed)
  | waiver_requested(Owed)

pub data Link { from: Text, to: Text }
pub data Dated { notice: Text, on: Date }
pub data Method { notice: Text, method: Text }
pub type Act = appeal | review_request

// `due` is the latest of the deadlines that were missed.
pub data Overdue { notice: Text, act: Act, acted_on: Date, due: Date }
pub data Wanted { paper: Text, subject: Subject, is_curable: Bool }
pub data Missing { paper: Text, subject: Subject, is_curable: Bool, needs_signature: Bool }

// What a paper is needed for.
pub type Subject = filing | challenge | notice(Text) | person(Text)
pub data NamedCharge { notice: Text, charge: Text }

// The decision `notice` doesn't list a debt that the replaced notice `earlier` charged.
pub data LeftOut { notice: Text, earlier: Text, charge: Text }

// With no charge, it's the filing fee. That has a `track` if an entry in `by_track` gave it.
pub data Owed { charge: Text?, amount: Amount, track: Text? = none }

pub Defect is Json

// The appellant can cure a defect by sending something in. Any other needs a judge.
pub fn Defect.is_curable(self) -> Bool {
  match self {
    :no_notice_cited | :unknown_notice(_) => true
    :missing_link(_) | :circular_links(_) | :split_decision(_) => false
    :replaced_by_earlier(_) | :restates_later(_) => false
    :issued_after_filing(_) | :replaced_after_filing(_) => false
    :unknown_kind(_) | :not_appealable(_) => false
    :delivery_unproved(_) => true
    :late(_) | :lateness_disputed(_) | :lateness_unclear(_) | :receipt_denied(_) => false
    :impossible_delivery(_) | :unknown_delivery_method(_) => false
    :review_not_requested(_) | :review_pending(_) | :review_before_notice(_) => false
    :missing_paper(missing) => missing.is_curable
    :unsigned_paper(wanted) => wanted.is_curable
    :no_standing(_) => false
    :unknown_charge(_) => true
    :nothing_in_dispute(_) | :undecided_demand(_) | :debt_left_out(_) => false
    :unpaid(_) => true
    :waiver_requested(_) => false
  }
}

pub fn Defect.is_in_filing_papers(self) -> Bool {
  match self {
    :missing_paper(missing) => missing.subject is :filing
    :unsigned_paper(wanted) => wanted.subject is :filing
    else => false
  }
}

pub spec fn Defect.is_about_fee(self) -> Bool {
  self is :unpaid(owed) | :waiver_requested(owed) and owed.charge is none
}

pub spec fn any_about_fee(found: [Defect]) -> Bool {
  opaque
  any defect in found { defect.is_about_fee() }
}

proof fn about_fee_in_either(a: [Defect], b: [Defect]) {
  about any_about_fee(a + b)
  claim any_about_fee(a + b) == (any_about_fee(a) or any_about_fee(b))
}

// One of them asks for a prepayment, or puts its waiver to a judge.
pub spec fn any_about_prepayment(found: [Defect]) -> Bool {
  opaque
  any defect in found {
    defect is :unpaid(owed) | :waiver_requested(owed) and owed.charge is not none
  }
}

proof fn about_prepayment_in_either(a: [Defect], b: [Defect]) {
  about any_about_prepayment(a + b)
  claim any_about_prepayment(a + b) == (any_about_prepayment(a) or any_about_prepayment(b))
}

pub spec fn any_needs_judge(found: [Defect]) -> Bool {
  opaque
  any defect in found { not defect.is_curable() }
}

proof fn needs_judge_in_either(a: [Defect], b: [Defect]) {
  about any_needs_judge(a + b)
  claim any_needs_judge(a + b) == (any_needs_judge(a) or any_needs_judge(b))
}

// One item of the combined list. `labels` names the challenges and parts that it affects, and
// `challenges` has their whole numbers, each once.
pub data Listed { defect: Defect, is_curable: Bool, challenges: List<Int>, labels: List<Label> }

// The defects of one challenge or part.
pub data Found { label: Label, defects: [Defect] }

// Some are named, and each of them has the defect.
pub spec fn are_affected(all: [Found], defect: Defect, named: [Label]) -> Bool {
  named.size > 0 and every label in named {
    any found in all { found.label == label and found.defects.has(defect) }
  }
}

spec fn rises_to(named: [Label], limit: Label) -> Bool {
  are_rising(named) and if named.last() is some(last) { last == limit or last.precedes(limit) }
}

// Merges the defects, in the order in which they first appear.
pub fn combine(all: [Found]) -> List<Listed> {
  claim every i in 0..result.size {
    every j in 0..i { result[i].defect != result[j].defect }
  }

  claim every found in all {
    every defect in found.defects {
      any item in result { item.defect == defect and item.labels.has(found.label) }
    }
  }

  claim every item in result {
    item.is_curable == item.defect.is_curable()
      and are_affected(all, item.defect, item.labels)
      and item.challenges == whole_numbers(item.labels)
  }

  claim if are_rising(all.map(found => found.label)) {
    every item in result { are_rising(item.labels) }
  }

  var affected = Map<Defect, List<Label>>()
  spec is_in_order = are_rising(all.map(found => found.label))
  for at, found in all {
    invariant every done in all[..at] {
      every defect in done.defects {
        affected.get(defect) is some(named) and named.has(done.label)
      }
    }

    invariant every key, named in affected { are_affected(all, key, named) }
    invariant if is_in_order {
      every _, named in affected {
        at > 0 and named.size > 0 and rises_to(named, all[at - 1].label)
      }
    }

    prove if is_in_order and at > 0 { all[at - 1].label.precedes(found.label) }
    for next, defect in found.defects {
      invariant every done in all[..at] {
        every key in done.defects { affected.get(key) is some(named) and named.has(done.label) }
      }

      invariant every key in found.defects[..next] {
        affected.get(key) is some(named) and named.has(found.label)
      }

      invariant every key, named in affected { are_affected(all, key, named) }
      invariant if is_in_order {
        every _, named in affected { named.size > 0 and rises_to(named, found.label) }
      }

      edit named = affected.get_or_insert(defect, [])
      if named.last() != found.label { named.push(found.label) }
    }
  }

  affected.map((defect, named) => Listed {
    defect,
    is_curable: defect.is_curable(),
    challenges: whole_numbers(named),
    labels: named,
  })
}

pub fn whole_numbers(named: [Label]) -> List<Int> {
  claim every number: Int {
    result.has(number) == any label in named { label.challenge == number }
  }

  claim every at in 1..result.size { result[at - 1] < result[at] }

  var numbers = named.map(label => label.challenge)
  numbers.sort()
  numbers.dedup()
  numbers
}
