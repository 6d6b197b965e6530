// What the registry knows about one filing.

pub module

import json { Json }
import time { Date }

pub type Name = Text where not it.is_blank(), "can't be blank"
pub type Money = Decimal(2)
pub type Amount = Money where it >= 0

// Sums by the id of the debt. Every notice that deals with a debt uses the same id for it.
pub type Charges = Map<Text, Amount>

// The challenges are kept apart from the record, so that a check that is given the record and one
// challenge can't see the others.
pub data Filing { record: Record, challenges: Challenges }

pub type Challenges = List<Challenge> where it.size > 0, "a filing has at least one challenge"

pub data Record {
  reference: Name,
  filed_on: Date,
  screened_on: Date,
  notices: Map<Text, Notice>,  // by id
  appellant: Name,
  capacities: List<Capacity> = [],
  representative: Name? = none,
  papers: List<Paper> = [],  // those lodged for the filing as a whole
  fee_payments: List<Payment> = [],
  payments: Map<Text, List<Payment>> = Map(),  // by the id of the charge
} where filed_on <= screened_on, "screened_on is before filed_on"

// The appellant claims to stand in for this person, as their heir or liquidator for example.
pub data Capacity { name: Name, person: Name, papers: List<Paper> = [] }

pub data Notice {
  kind: Name,
  years: List<Int> = [],
  issued_on: Date,
  addressees: List<Name>,
  charges: Charges,
  replaced_by: List<Name> = [],  // the amendment or review decision that took its place
  restates: Name? = none,        // for a reminder or a demand, the decision that it only repeats
  deliveries: List<Delivery> = [],
  is_receipt_denied: Bool = false,
  review_requested_on: Date? = none,
  papers: List<Paper> = [],             // those lodged about this notice, such as a copy of it
  by_debt: Map<Text, History> = Map(),  // for debts that go their own ways
}
  where every debt, _ in by_debt { charges.has(debt) },
    "by_debt names a debt that the notice doesn't list",
    by_debt.size == 0
      or (replaced_by.size == 0 and restates is none and review_requested_on is none),
    "a notice with by_debt can't have its own replaced_by, restates or review_requested_on"

// For one debt, this stands in for the notice's own three fields.
pub data History {
  replaced_by: List<Name> = [],
  restates: Name? = none,
  review_requested_on: Date? = none,
}

// The rules read those three fields only through these methods. A notice with `by_debt` has none of
// its own, and so has none for a debt with no entry, or for no debt at all. That's why a way
// that's followed for `linking.all_debts` ends there.
pub fn Notice.replacements(self, debt: Str?) -> [Name] {
  from self

  if @entry(debt) is some(own) { own.replaced_by } else { @replaced_by }
}

pub fn Notice.original(self, debt: Str?) -> Str? {
  from self

  if @entry(debt) is some(own) { return try own.restates }
  try @restates
}

pub fn Notice.review_request(self, debt: Str?) -> Date? {
  if @entry(debt) is some(own) { own.review_requested_on } else { @review_requested_on }
}

fn Notice.entry(self, debt: Str?) -> read History? {
  from self

  @by_debt.get(try debt)
}

// The claims on the screening use those methods too, so this says what they answer.
pub proof fn a_debt_reads_its_own_entry(notice: Notice, debt: Text) {
  claim if notice.by_debt.size == 0 {
    notice.replacements(debt) == notice.replaced_by
      and notice.original(debt) == notice.restates
      and notice.review_request(debt) == notice.review_requested_on
  } else if notice.by_debt.get(debt) is some(own) {
    notice.replacements(debt) == own.replaced_by
      and notice.original(debt) == own.restates
      and notice.review_request(debt) == own.review_requested_on
  } else {
    notice.replacements(debt).size == 0
      and notice.original(debt) is none
      and notice.review_request(debt) is none
  }
}

// One account of when a notice was sent or received. Accounts may disagree.
pub data Delivery { source: Name, method: Name, on: Date }

pub data Challenge {
  notice: Text? = none,       // the id that the appellant cites, if any
  disputes: Charges = Map(),  // if empty, all that the cited notice charges
  papers: List<Paper> = [],
}

// A citation that's empty or only white space is the same as none.
pub fn Challenge.citation(self) -> Text? {
  claim result == if @notice is some(id) and not id.is_blank() { @notice } else { none }

  id = try @notice
  if id.is_blank() { none } else { id }
}

pub data Paper {
  name: Name,
  is_signed: Bool = false,
  lodged_on: Date? = none,  // none if it came with the filing
}

pub data Payment { amount: Amount, on: Date }

pub Filing is Json
