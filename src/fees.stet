// Proves what the list asks of the fee, and whom a shortfall holds up. This module has no code.
import ./filing { Challenge, Filing, Record }
import ./payments { is_fee_paid }
import ./rules { Rules }
import ./screening {
  Outcome, assign_track, differ_only_in_fee, owes_fee, registered_track, screen, screen_all,
  screen_parts,
}
import ./track

// The list has one line about the fee if some of the assigned track's is outstanding, and otherwise
// none. That line asks for just what's outstanding.
pub proof fn the_fee_is_asked_for_once(rules: Rules, filing: Filing) {
  claim if screen(rules, filing) returns screened {
    every item in screened.defects {
      if item.defect.is_about_fee() {
        payments.is_fee_shortfall(item.defect, rules.fee, screened.assignment.track, filing.record)
      }
    }
  }

  claim if screen(rules, filing) returns screened {
    every j, item in screened.defects {
      every i in 0..j {
        not (item.defect.is_about_fee() and screened.defects[i].defect.is_about_fee())
      }
    }
  }

  claim if screen(rules, filing) returns screened {
    is_fee_paid(rules.fee, screened.assignment.track, filing.record)
      == every item in screened.defects { not item.defect.is_about_fee() }
  }

  if screen(rules, filing) returns screened {
    assigned = screened.assignment.track
    all = screen_all(rules, filing)
    prove every outcome in screened.outcomes {
      every defect in outcome.defects {
        if defect.is_about_fee() {
          payments.check_fee(rules.fee, assigned, filing.record) == defect
        }
      }
    }

    prove every item in screened.defects {
      if item.defect.is_about_fee() {
        payments.check_fee(rules.fee, assigned, filing.record) == item.defect
      }
    }

    if payments.check_fee(rules.fee, assigned, filing.record) is some(shortfall) {
      prove identical(all.map(own => own.disputed), screened.outcomes.map(own => own.disputed))
      somebody_owes(rules, filing.record, assigned, all)
      prove any outcome in screened.outcomes { outcome.defects.has(shortfall) }
    }
  }
}

// If every outcome is valid, their own track is the assigned one, so they can't all be spared.
proof fn somebody_owes(rules: Rules, record: Record, assigned: Str, all: [Outcome]) {
  require all.size > 0, not is_fee_paid(rules.fee, assigned, record)
  require assigned == assign_track(rules, all).track

  claim if registered_track(rules, all) returns valid_track {
    any own in all { owes_fee(rules, record, assigned, valid_track, own) }
  }
}

// This carries what `screen_part` claims over to the outcomes that `screen` returns.
pub proof fn the_fee_changes_nothing_else(rules: Rules, filing: Filing, at: Size) {
  claim if screen(rules, filing) returns screened {
    all = screen_all(rules, filing)
    screened.outcomes.size == all.size
      and if all.get(at) is some(own) {
        outcome = screened.outcomes[at]
        owes = owes_fee(
          rules,
          filing.record,
          screened.assignment.track,
          registered_track(rules, all),
          own,
        )
        is_waiver_asked =
          payments.is_waiver_lodged(filing.record, rules.fee.waiver_paper, filing.record.papers)
        differ_only_in_fee(outcome, own)
          and owes == (any defect in outcome.defects { defect.is_about_fee() })
          and (outcome.recommendation is :register) == (outcome.defects.size == 0)
          and (outcome.recommendation is :register)
            == (own.recommendation is :register and not owes)
          and (outcome.recommendation is :refer)
            == (own.recommendation is :refer or (owes and is_waiver_asked))
      }
  }
}

pub spec fn is_in(filing: Filing, challenge: Challenge) -> Bool {
  any same in filing.challenges { identical(same, challenge) }
}

// `joined` has the challenges of `alone`, in any order, and any number of defective ones.
pub spec fn adds_defective(rules: Rules, alone: Filing, joined: Filing) -> Bool {
  opaque
  identical(alone.record, joined.record)
    and (every challenge in alone.challenges { is_in(joined, challenge) })
    and every challenge in joined.challenges {
      is_in(alone, challenge)
        or (screen_parts(rules, joined.record, challenge) returns _
          and every own in screen_parts(rules, joined.record, challenge) {
            own.recommendation is not :register
          })
    }
}

// If a filing has no defect, its challenges are still registered when defective ones join them,
// whatever those add to the track and the fee.
pub proof fn defective_challenges_block_none(
  rules: Rules,
  alone: Filing,
  joined: Filing,
  at: Size,
) {
  require adds_defective(rules, alone, joined)

  claim if screen(rules, alone) returns before {
    if screen(rules, joined) returns after {
      if before.defects.size == 0
          and after.outcomes.get(at) is some(outcome)
          and joined.challenges.get(outcome.label.challenge - 1) is some(challenge)
          and is_in(alone, challenge) {
        outcome.recommendation is :register
      }
    }
  }

  if screen(rules, alone) returns before {
    if screen(rules, joined) returns after {
      if before.defects.size == 0
          and after.outcomes.get(at) is some(outcome)
          and joined.challenges.get(outcome.label.challenge - 1) is some(challenge)
          and is_in(alone, challenge) {
        no_defects(rules, alone)
        the_fee_changes_nothing_else(rules, joined, at)
        valid_ones_keep_their_track(rules, alone, joined)
        is_still_valid(rules, alone, joined, at)
      }
    }
  }
}

spec fn are_valid(all: [Outcome]) -> Bool {
  opaque
  every own in all { own.recommendation is :register }
}

proof fn no_defects(rules: Rules, filing: Filing) {
  claim if screen(rules, filing) returns screened {
    if screened.defects.size == 0 {
      are_valid(screen_all(rules, filing))
        and is_fee_paid(
          rules.fee,
          assign_track(rules, screen_all(rules, filing)).track,
          filing.record,
        )
    }
  }

  if screen(rules, filing) returns screened {
    if screened.defects.size == 0 {
      all = screen_all(rules, filing)
      the_fee_is_asked_for_once(rules, filing)
      prove is_fee_paid(rules.fee, screened.assignment.track, filing.record)
      prove identical(screened.outcomes, all)
      prove every own in screened.outcomes { own.defects.size == 0 } by {
        if own.defects.first() is some(defect) {
          prove any item in screened.defects { item.defect == defect }
        }
      }
    }
  }
}

proof fn is_still_valid(rules: Rules, alone: Filing, joined: Filing, at: Size) {
  require adds_defective(rules, alone, joined)

  claim if screen_all(rules, alone) returns first {
    if screen_all(rules, joined) returns all {
      if are_valid(first)
          and all.get(at) is some(own)
          and joined.challenges.get(own.label.challenge - 1) is some(challenge)
          and is_in(alone, challenge) {
        own.recommendation is :register
      }
    }
  }
}

// An outcome of one filing is also one of any other that has its challenge, apart from its number.
proof fn is_in_both(rules: Rules, a: Filing, b: Filing, at: Size) {
  require identical(a.record, b.record)

  claim if screen_all(rules, a) returns of_a {
    if screen_all(rules, b) returns of_b {
      if of_a.get(at) is some(own) and is_in(b, a.challenges[own.label.challenge - 1]) {
        any same in of_b {
          identical(same.disputed, own.disputed) and same.recommendation == own.recommendation
        }
      }
    }
  }
}

proof fn valid_ones_keep_their_track(rules: Rules, alone: Filing, joined: Filing) {
  require adds_defective(rules, alone, joined)

  claim if screen_all(rules, alone) returns first {
    if screen_all(rules, joined) returns all {
      if are_valid(first) {
        registered_track(rules, all) == assign_track(rules, first).track
      }
    }
  }

  if screen_all(rules, alone) returns first {
    if screen_all(rules, joined) returns all {
      if are_valid(first) {
        prove every at, own in first {
          any same in all {
            identical(same.disputed, own.disputed) and same.recommendation is :register
          }
        } by {
          is_in_both(rules, alone, joined, at)
        }

        same_valid_same_track(rules, first, all)
      }
    }
  }
}

proof fn same_valid_same_track(rules: Rules, first: [Outcome], all: [Outcome]) {
  require first.size > 0
  require every own in first {
    any same in all {
      identical(same.disputed, own.disputed) and same.recommendation is :register
    }
  }

  require every own in all {
    if own.recommendation is :register {
      any same in first { identical(same.disputed, own.disputed) }
    }
  }

  claim registered_track(rules, all) == assign_track(rules, first).track

  valid = all.filter(own => own.recommendation is :register)
  prove every own in first {
    any same in valid { identical(same.disputed, own.disputed) }
  }

  prove valid.size > 0
  track.same_disputes_same_track(
    rules.tracks,
    first.map(own => own.disputed),
    valid.map(own => own.disputed),
  )
}
