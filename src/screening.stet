// The library's entry point. `screen` uses no files and no clock.

pub module

part outcomes, proofs/decisions, proofs/independence

import ./defects
import ./fees
import ./filing { Challenge, Filing, Record }
import ./labels { are_rising }
import ./rules { Rules }
import ./track { Assignment }
import ./undisputed
import ./won_parts { remaining_parts }

pub fn screen(rules: Rules, filing: Filing) -> Screening {
  spec registered = result.outcomes.filter(outcome => outcome.recommendation is :register)

  claim terminates
  claim never panics
  claim screen_all(rules, filing) returns _
    and identical(
      result.outcomes,
      fees.apply(rules, filing.record, result.assignment.track, screen_all(rules, filing)),
    )

  // The track and the list take in every challenge.
  claim result.assignment
    == track.assign(rules.tracks, result.outcomes.map(outcome => outcome.disputed))
  claim result.defects == defects.combine(result.outcomes.map(outcome => outcome.found()))
  claim if result.track_of_registered is some(name) {
    registered.size > 0
      and name == track.assign(rules.tracks, registered.map(outcome => outcome.disputed)).track
  } else {
    registered.size == 0
  }

  claim undisputed.find(filing) returns _ and result.undisputed == undisputed.find(filing)

  // The list has no defect that no outcome has, and leaves out none.
  claim every item in result.defects {
    any outcome in result.outcomes { outcome.defects.has(item.defect) }
  }

  claim every outcome in result.outcomes {
    every defect in outcome.defects {
      any item in result.defects { item.defect == defect }
    }
  }

  // Whoever is asked to correct something gets the whole period for it, from the day of screening.
  claim if any outcome in result.outcomes {
    any defect in outcome.defects { defect.is_curable() }
  } {
    result.correct_by == rules.calendar.deadline(filing.record.screened_on, rules.correct_within)
  } else {
    result.correct_by is none
  }

  record = filing.record
  screened = screen_all(rules, filing)
  assignment = assign_track(rules, screened)
  outcomes = fees.apply(rules, record, assignment.track, screened)
  listed = defects.combine(outcomes.map(outcome => outcome.found()))
  correct_by = if listed.any(item => item.is_curable) {
    rules.calendar.deadline(record.screened_on, rules.correct_within)
  } else {
    none
  }

  track_of_registered = registered_track(rules, outcomes)
  Screening {
    reference: record.reference,
    outcomes,
    assignment,
    track_of_registered,
    defects: listed,
    correct_by,
    undisputed: undisputed.find(filing),
  }
}

// Screens a challenge as if it were the only one in its filing.
pub fn screen_challenge(rules: Rules, record: Record, challenge: Challenge) -> List<Outcome> {
  spec all = screen_parts(rules, record, challenge)

  claim screen_parts(rules, record, challenge) returns _
    and identical(result, fees.apply(rules, record, assign_track(rules, all).track, all))
  claim every at, outcome in result {
    outcome.label.challenge == 1
      and if result.size == 1 { outcome.label.part is none } else { outcome.label.part == at + 1 }
  }

  screened = screen_parts(rules, record, challenge)
  assignment = assign_track(rules, screened)
  fees.apply(rules, record, assignment.track, screened)
}

// This and all that it calls leave out the fee, so they aren't for other projects.
internal fn screen_all(rules: Rules, filing: Filing) -> List<Outcome> {
  // It has each challenge's own outcomes under its number, in order, and no others.
  claim every at, challenge in filing.challenges {
    screen_parts(rules, filing.record, challenge) returns _
      and every own in screen_parts(rules, filing.record, challenge) {
        any outcome in result { identical(outcome, own.under(at + 1)) }
      }
  }

  claim every outcome in result {
    filing.challenges.get(outcome.label.challenge - 1) is some(challenge)
      and any own in screen_parts(rules, filing.record, challenge) {
        identical(outcome, own.under(outcome.label.challenge))
      }
  }

  claim result.size > 0
  claim are_rising(result.map(outcome => outcome.label))
  claim every outcome in result { fees.awaits_fee(outcome) }

  var outcomes = List<Outcome>()
  for at, challenge in filing.challenges {
    invariant are_rising(outcomes.map(done => done.label))
    invariant every done in outcomes { done.label.challenge <= at }

    for outcome in take screen_parts(rules, filing.record, challenge) {
      outcomes.push(outcome.under(at + 1))
    }
  }

  outcomes
}

internal fn assign_track(rules: Rules, outcomes: [Outcome]) -> Assignment {
  track.assign(rules.tracks, outcomes.map(outcome => outcome.disputed))
}

internal fn registered_track(rules: Rules, outcomes: [Outcome]) -> Text? {
  registered = outcomes.filter(outcome => outcome.recommendation is :register)
  if registered.is_empty() { return none }
  assign_track(rules, registered).track
}

// Returns the outcome of each part that remains, labeled as if this were the first challenge.
internal fn screen_parts(rules: Rules, record: Record, challenge: Challenge) -> List<Outcome> {
  spec kept = remaining_parts(rules, record, challenge)

  claim remaining_parts(rules, record, challenge) returns _ and result.size == kept.size
  claim every at, each in kept {
    identical(result[at], if kept.size == 1 { each.outcome } else { each.numbered(at + 1) })
  }

  claim result.size > 0 and every outcome in result { fees.awaits_fee(outcome) }
  claim every at, outcome in result {
    outcome.label.challenge == 1
      and if result.size == 1 { outcome.label.part is none } else { outcome.label.part == at + 1 }
  }

  remaining = remaining_parts(rules, record, challenge)
  is_numbered = remaining.size > 1
  var outcomes = List<Outcome>()
  for at, each in take remaining {
    outcomes.push(if is_numbered { each.numbered(at + 1) } else { take each.outcome })
  }

  outcomes
}
