// Proves what the list asks of the fee, and whom a shortfall holds up.
import ../fees { is_fee_paid, owes_fee }
import ../filing { Filing, Record }
import ../payments
import ../rules { Rules }
import ../screening {
  Outcome, assign_track, differ_only_in_fee, registered_track, screen, screen_all,
}

// The list has one line about the fee if some of the assigned track's is outstanding, and otherwise
// none. That line asks for just what's outstanding.
pub proof fn the_fee_is_asked_for_once(rules: Rules, filing: Filing) {
  claim if screen(rules, filing) returns screened {
    every item in screened.defects {
      if item.defect.is_about_fee() {
        fees.is_fee_shortfall(item.defect, rules.fee, screened.assignment.track, filing.record)
      }
    }
  }

  claim if screen(rules, filing) returns screened {
    every j, item in screened.defects {
      every i in 0..j {
        not (item.defect.is_about_fee() and screened.defects[i].defect.is_about_fee())
      }
    }
  }

  claim if screen(rules, filing) returns screened {
    is_fee_paid(rules.fee, screened.assignment.track, filing.record)
      == every item in screened.defects { not item.defect.is_about_fee() }
  }

  if screen(rules, filing) returns screened {
    assigned = screened.assignment.track
    all = screen_all(rules, filing)
    prove every outcome in screened.outcomes {
      every defect in outcome.defects {
        if defect.is_about_fee() { fees.check(rules.fee, assigned, filing.record) == defect }
      }
    }

    prove every item in screened.defects {
      if item.defect.is_about_fee() {
        fees.check(rules.fee, assigned, filing.record) == item.defect
      }
    }

    if fees.check(rules.fee, assigned, filing.record) is some(shortfall) {
      prove identical(all.map(own => own.disputed), screened.outcomes.map(own => own.disputed))
      somebody_owes(rules, filing.record, assigned, all)
      prove any outcome in screened.outcomes { outcome.defects.has(shortfall) }
    }
  }
}

// If every outcome is valid, their own track is the assigned one, so they can't all be spared.
proof fn somebody_owes(rules: Rules, record: Record, assigned: Str, all: [Outcome]) {
  require all.size > 0, not is_fee_paid(rules.fee, assigned, record)
  require assigned == assign_track(rules, all).track

  claim if registered_track(rules, all) returns valid_track {
    any own in all { owes_fee(rules, record, assigned, valid_track, own) }
  }
}

// This carries what `screen_part` claims over to the outcomes that `screen` returns.
pub proof fn the_fee_changes_nothing_else(rules: Rules, filing: Filing, at: Size) {
  claim if screen(rules, filing) returns screened {
    all = screen_all(rules, filing)
    screened.outcomes.size == all.size
      and if all.get(at) is some(own) {
        outcome = screened.outcomes[at]
        owes = owes_fee(
          rules,
          filing.record,
          screened.assignment.track,
          registered_track(rules, all),
          own,
        )
        is_waiver_asked =
          payments.is_waiver_lodged(filing.record, rules.fee.waiver_paper, filing.record.papers)
        differ_only_in_fee(outcome, own)
          and owes == (any defect in outcome.defects { defect.is_about_fee() })
          and (outcome.recommendation is :register) == (outcome.defects.size == 0)
          and (outcome.recommendation is :register)
            == (own.recommendation is :register and not owes)
          and (outcome.recommendation is :refer)
            == (own.recommendation is :refer or (owes and is_waiver_asked))
      }
  }

  // The fee takes no defect away, so what was referred still is.
  if screen(rules, filing) returns screened {
    if screen_all(rules, filing).get(at) is some(own) {
      prove every defect in own.defects { screened.outcomes[at].defects.has(defect) }
      prove if own.recommendation is :refer { screened.outcomes[at].recommendation is :refer }
    }
  }
}
