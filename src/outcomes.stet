// What a screening returns. Other projects import these names from screening.

part of screening

import json { Json }
import time { Date }
import ./defects { Defect, Found, Listed }
import ./filing { Charges }
import ./labels { Label }
import ./parts
import ./timeliness { Reading }
import ./track { Assignment }
import ./undisputed { Undisputed }

// There is no case for rejection, since only a judge may turn an appellant away.
pub type Recommendation = register | correct | refer

pub data Screening {
  reference: Text,
  outcomes: List<Outcome>,     // one for each challenge or part, in the filing's order
  assignment: Assignment,      // counts every challenge whose amount is known, defective or not
  track_of_registered: Text?,  // the track if only the registered ones go ahead, if there are any
  defects: List<Listed>,
  correct_by: Date?,                  // the last day for corrections, if there are any to make
  undisputed: List<Undisputed> = [],  // warnings, which are no defects
}

pub data Outcome {
  label: Label = Label { challenge: 1 },
  debts: List<Text>? = none,  // those of a numbered part, in the challenge's order
  cited: Text?,
  decision: Text? = none,        // the notice that can actually be appealed
  readings: List<Reading> = [],  // the deadline that each piece of delivery evidence implies
  disputed: Charges = Map(),
  defects: List<Defect>,
  recommendation: Recommendation,
}

pub Screening is Json

// The outcome as it stands in a filing where its challenge has this number.
pub fn Outcome.under(take self, number: Int) -> Outcome {
  @label.challenge = number
  self
}

pub fn Outcome.is_amount_unknown(self) -> Bool {
  @decision is none or @defects.any(defect => {
    defect is :unknown_charge(_) | :undecided_demand(_) | :debt_left_out(_)
  })
}

pub fn Outcome.has_conflicting_dates(self) -> Bool {
  @defects.any(defect => defect is :lateness_disputed(_))
}

fn Outcome.found(self) -> Found { Found { label: @label, defects: @defects } }

pub fn recommend(found: [Defect]) -> Recommendation {
  claim (result is :register) == found.is_empty()
  claim (result is :refer) == any defect in found { not defect.is_curable() }

  if found.is_empty() {
    :register
  } else if found.all(defect => defect.is_curable()) {
    :correct
  } else {
    :refer
  }
}

pub spec fn differ_only_in_fee(a: Outcome, b: Outcome) -> Bool {
  identical(a, Outcome { ..b, defects: a.defects, recommendation: a.recommendation })
    and a.defects.filter(defect => not defect.is_about_fee())
      == b.defects.filter(defect => not defect.is_about_fee())
}

// One part of a challenge, before it has a number.
pub data Part { debts: List<Text>, outcome: Outcome }

pub fn Part.numbered(self, number: Int) -> Outcome {
  Outcome { ..@outcome, label: Label { challenge: 1, part: number }, debts: @debts }
}

pub spec fn share_no_debt(all: [Part]) -> Bool {
  every j in 0..all.size {
    every i in 0..j { parts.are_apart(all[i].debts, all[j].debts) }
  }
}
