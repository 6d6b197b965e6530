// Drops the parts of a challenge that the appellant has already won.
import ./checks { screen_part }
import ./demands
import ./filing { Challenge, Record }
import ./linking
import ./parts { lead }
import ./rules { Rules }
import ./screening { Outcome, Part, share_no_debt }
import ./soundness

// Screens each of the challenge's parts, and returns those that aren't dropped.
pub fn remaining_parts(rules: Rules, record: Record, challenge: Challenge) -> List<Part> {
  spec all = parts.split(record, challenge)

  // Each of these is one of the challenge's parts, screened for its own debts alone.
  claim parts.split(record, challenge) returns _ and 0 < result.size <= all.size
  claim every debts in all { screen_part(rules, record, challenge, debts) returns _ }
  claim every each in result {
    all.has(each.debts)
      and screen_part(rules, record, challenge, each.debts) returns _
      and identical(each.outcome, screen_part(rules, record, challenge, each.debts))
  }

  claim share_no_debt(result)

  // A part is dropped only if nothing of it is left to dispute, and its dates don't conflict.
  claim every debts in all {
    (any each in result { each.debts == debts })
      or (soundness.are_settled(record, challenge, debts)
        and not screen_part(rules, record, challenge, debts).has_conflicting_dates())
  }

  // Nor is one dropped if its decision has been replaced since the filing.
  claim every debts in all {
    if challenge.citation() is some(cited_id)
        and linking.ends_replaced(record, cited_id, lead(debts)) {
      any each in result { each.debts == debts }
    }
  }

  screened = parts.split(record, challenge)
    .map(debts => Part { debts, outcome: screen_part(rules, record, challenge, debts) })
  prove every at, debts in all {
    screened[at].debts == debts
      and identical(screened[at].outcome, screen_part(rules, record, challenge, debts))
  }

  prove every each in screened {
    if seems_won(each) { soundness.are_settled(record, challenge, each.debts) }
  }

  without_won(record, challenge, screened)
}

// A part that's won is dropped, unless it `must_be_kept` for a judge, or all of the parts are won.
fn without_won(record: Record, challenge: Challenge, take screened: List<Part>) -> List<Part> {
  spec all = old screened

  claim result.size <= all.size and (result.size > 0 or all.size == 0)
  claim every each in result {
    any own in all { identical(each, own) }
  }

  claim every own in all {
    (any each in result { identical(each, own) })
      or (seems_won(own) and not must_be_kept(own.outcome))
  }

  claim if share_no_debt(all) { share_no_debt(result) }

  if screened.all(each => is_won(record, challenge, each)) { return screened }

  var kept = List<Part>()
  for at, each in take screened {
    invariant if share_no_debt(all) {
      share_no_debt(kept) and every earlier in kept {
        every later in at..all.size { parts.are_apart(earlier.debts, all[later].debts) }
      }
    }

    invariant kept.size > 0 or every done in all[..at] { is_won(record, challenge, done) }

    if not is_won(record, challenge, each) or must_be_kept(each.outcome) { kept.push(each) }
  }

  kept
}

spec fn seems_won(each: Part) -> Bool {
  each.outcome.disputed.size == 0 and not each.outcome.is_amount_unknown()
}

// It's known that nothing is in dispute, and no reminder still asks for any of its debts.
fn is_won(record: Record, challenge: Challenge, each: Part) -> Bool {
  each.outcome.disputed.is_empty()
    and not each.outcome.is_amount_unknown()
    and each.outcome.cited is some(cited_id)
    and demands.allow_dropping(record, challenge, cited_id, each.debts)
}

// These questions always go to a judge, even for a part that the appellant has won.
fn must_be_kept(outcome: Outcome) -> Bool {
  outcome.has_conflicting_dates()
    or outcome.defects.any(defect => defect is :replaced_after_filing(_))
}
