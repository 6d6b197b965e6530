// Proves rule 1: one defective challenge or part never blocks a valid one. It could do so in three
// ways, and each has a proof: by being filed with it, by raising the fee, or through the record
// that they share. This is a part of screening because other projects can use the first proof.

part of screening

import ./fee_requests { the_fee_changes_nothing_else, the_fee_is_asked_for_once }
import ./own_evidence {
  is_same_filing, is_same_notice, keeps_debts, keeps_notices, keeps_outcome, keeps_own_evidence,
  keeps_picked_up, keeps_way,
}
import ./ways
import ../checks { screen_part }
import ../fees { is_fee_paid, owes_fee }
import ../filing { Challenge, Filing, Record }
import ../linking { Chain, all_debts }
import ../parts { lead }
import ../rules { Rules }
import ../soundness
import ../track
import ../won_parts { remaining_parts }

// A challenge has the same outcomes whatever other challenges are filed with it, apart from a fee
// that depends on the track.
pub proof fn others_never_matter(rules: Rules, a: Filing, in_a: Size, b: Filing, in_b: Size) {
  require identical(a.record, b.record), in_a < a.challenges.size, in_b < b.challenges.size
  require identical(a.challenges[in_a], b.challenges[in_b])

  claim if screen(rules, a) returns of_a {
    if screen(rules, b) returns of_b {
      every outcome in of_a.outcomes {
        if outcome.label.challenge == in_a + 1 {
          any same in of_b.outcomes {
            differ_only_in_fee(same, outcome.under(in_b + 1))
              and (rules.fee.by_track.size > 0 or identical(same, outcome.under(in_b + 1)))
          }
        }
      }
    }
  }

  if screen(rules, a) returns of_a {
    if screen(rules, b) returns of_b {
      own_a = screen_all(rules, a)
      own_b = screen_all(rules, b)
      prove every at, outcome in of_a.outcomes {
        if outcome.label.challenge == in_a + 1 {
          any same in of_b.outcomes {
            differ_only_in_fee(same, outcome.under(in_b + 1))
              and (rules.fee.by_track.size > 0 or identical(same, outcome.under(in_b + 1)))
          }
        }
      } by {
        prove own_a[at].label == outcome.label
        if outcome.label.challenge == in_a + 1 {
          moved = own_a[at].under(in_b + 1)
          prove any own in own_b { identical(own, moved) }
          if own_b.find_where(own => identical(own, moved)) is some(found) {
            same = of_b.outcomes[found]
            prove differ_only_in_fee(outcome, own_a[at])
            prove differ_only_in_fee(same, moved)
            prove differ_only_in_fee(same, outcome.under(in_b + 1))
            prove if rules.fee.by_track.size == 0 { identical(same, outcome.under(in_b + 1)) }
          }
        }
      }
    }
  }
}

internal spec fn is_in(filing: Filing, challenge: Challenge) -> Bool {
  any same in filing.challenges { identical(same, challenge) }
}

// `joined` has the challenges of `alone`, in any order, and any number of defective ones.
internal spec fn adds_defective(rules: Rules, alone: Filing, joined: Filing) -> Bool {
  opaque
  identical(alone.record, joined.record)
    and (every challenge in alone.challenges { is_in(joined, challenge) })
    and every challenge in joined.challenges {
      is_in(alone, challenge)
        or (screen_parts(rules, joined.record, challenge) returns _
          and every own in screen_parts(rules, joined.record, challenge) {
            own.recommendation is not :register
          })
    }
}

// If a filing has no defect, its challenges are still registered when defective ones join them,
// whatever those add to the track and the fee.
internal proof fn defective_challenges_block_none(
  rules: Rules,
  alone: Filing,
  joined: Filing,
  at: Size,
) {
  require adds_defective(rules, alone, joined)

  claim if screen(rules, alone) returns before {
    if screen(rules, joined) returns after {
      if before.defects.size == 0
          and after.outcomes.get(at) is some(outcome)
          and joined.challenges.get(outcome.label.challenge - 1) is some(challenge)
          and is_in(alone, challenge) {
        outcome.recommendation is :register
      }
    }
  }

  if screen(rules, alone) returns before {
    if screen(rules, joined) returns after {
      if before.defects.size == 0
          and after.outcomes.get(at) is some(outcome)
          and joined.challenges.get(outcome.label.challenge - 1) is some(challenge)
          and is_in(alone, challenge) {
        no_defects(rules, alone)
        the_fee_changes_nothing_else(rules, joined, at)
        valid_ones_keep_their_track(rules, alone, joined)
        is_still_valid(rules, alone, joined, at)
      }
    }
  }
}

internal spec fn says_the_same(a: Outcome, b: Outcome) -> Bool {
  identical(a, Outcome { ..b, label: a.label, debts: a.debts })
}

// A registered part keeps its outcome, apart from its number, in any filing that keeps its own
// evidence and screens the same debts together, whatever the other challenges and parts are. The
// fee has to be paid, but that of the valid ones' own track is enough. `linking.link` claims that
// it has such a `chain`.
internal proof fn a_valid_part_is_never_blocked(
  rules: Rules,
  a: Record,
  debts: List<Text>,
  chain: Chain,
  b: Filing,
  in_b: Size,
) {
  require in_b < b.challenges.size
  require b.challenges[in_b].citation() is some(cited_id)
    and chain.reaches_decision(a, cited_id, lead(debts))
  require parts.split(a, b.challenges[in_b]).has(debts),
    parts.split(b.record, b.challenges[in_b]).has(debts)

  claim if screen_part(rules, a, b.challenges[in_b], debts) returns before {
    if screen(rules, b) returns of_b {
      if before.recommendation is :register
          and keeps_own_evidence(a, b.record, debts, chain, before)
          and (is_fee_paid(rules.fee, of_b.assignment.track, b.record)
            or (registered_track(rules, screen_all(rules, b)) is some(valid_track)
              and is_fee_paid(rules.fee, valid_track, b.record))) {
        any after in of_b.outcomes {
          after.label.challenge == in_b + 1 and says_the_same(before, after)
        }
      }
    }
  }

  stays_valid(rules, a, debts, chain, b, in_b)
  if screen_part(rules, a, b.challenges[in_b], debts) returns before {
    if screen(rules, b) returns of_b {
      all = screen_all(rules, b)
      if all.find_where(own => own.label.challenge == in_b + 1 and says_the_same(before, own))
          is some(at) {
        prove if not owes_fee(
          rules,
          b.record,
          of_b.assignment.track,
          registered_track(rules, all),
          all[at],
        ) {
          identical(of_b.outcomes[at], all[at])
        }
      }
    }
  }
}

// So the lemma above covers every challenge whose way reaches no notice with `by_debt`.
internal proof fn a_whole_challenge_stays_whole(
  a: Record,
  b: Record,
  challenge: Challenge,
  debts: List<Text>,
  chain: Chain,
) {
  require challenge.citation() is some(cited_id)
    and chain.reaches_decision(a, cited_id, lead(debts))
  require every id in chain.ids {
    not linking.has_by_debt(a, id) and not linking.has_by_debt(b, id)
  }

  require debts.size > 0, is_same_filing(a, b), keeps_notices(a, b, debts, chain)

  claim if parts.split(a, challenge) returns before {
    if parts.split(b, challenge) returns after { before.size == 1 and after == before }
  }

  if challenge.citation() is some(cited_id) {
    keeps_way(a, b, cited_id, debts, debts[0], chain)
    ways.an_undivided_way_is_common(a, cited_id, debts[0], chain)
    ways.an_undivided_way_is_common(b, cited_id, debts[0], chain)
    prove linking.link(a, cited_id, all_debts) is :decision(id) and id == chain.end()
    prove linking.link(b, cited_id, all_debts) is :decision(id) and id == chain.end()
    keeps_picked_up(a, b, cited_id, debts, chain)
    keeps_debts(a, b, challenge, cited_id, chain.end())
  }
}

// The rest are steps toward those proofs.

spec fn are_valid(all: [Outcome]) -> Bool {
  opaque
  every own in all { own.recommendation is :register }
}

proof fn no_defects(rules: Rules, filing: Filing) {
  claim if screen(rules, filing) returns screened {
    if screened.defects.size == 0 {
      are_valid(screen_all(rules, filing))
        and is_fee_paid(
          rules.fee,
          assign_track(rules, screen_all(rules, filing)).track,
          filing.record,
        )
    }
  }

  if screen(rules, filing) returns screened {
    if screened.defects.size == 0 {
      all = screen_all(rules, filing)
      the_fee_is_asked_for_once(rules, filing)
      prove is_fee_paid(rules.fee, screened.assignment.track, filing.record)
      prove identical(screened.outcomes, all)
      prove every own in screened.outcomes { own.defects.size == 0 } by {
        if own.defects.first() is some(defect) {
          prove any item in screened.defects { item.defect == defect }
        }
      }
    }
  }
}

proof fn is_still_valid(rules: Rules, alone: Filing, joined: Filing, at: Size) {
  require adds_defective(rules, alone, joined)

  claim if screen_all(rules, alone) returns first {
    if screen_all(rules, joined) returns all {
      if are_valid(first)
          and all.get(at) is some(own)
          and joined.challenges.get(own.label.challenge - 1) is some(challenge)
          and is_in(alone, challenge) {
        own.recommendation is :register
      }
    }
  }
}

// An outcome of one filing is also one of any other that has its challenge, apart from its number.
proof fn is_in_both(rules: Rules, a: Filing, b: Filing, at: Size) {
  require identical(a.record, b.record)

  claim if screen_all(rules, a) returns of_a {
    if screen_all(rules, b) returns of_b {
      if of_a.get(at) is some(own) and is_in(b, a.challenges[own.label.challenge - 1]) {
        any same in of_b {
          identical(same.disputed, own.disputed) and same.recommendation == own.recommendation
        }
      }
    }
  }
}

proof fn valid_ones_keep_their_track(rules: Rules, alone: Filing, joined: Filing) {
  require adds_defective(rules, alone, joined)

  claim if screen_all(rules, alone) returns first {
    if screen_all(rules, joined) returns all {
      if are_valid(first) {
        registered_track(rules, all) == assign_track(rules, first).track
      }
    }
  }

  if screen_all(rules, alone) returns first {
    if screen_all(rules, joined) returns all {
      if are_valid(first) {
        prove every at, own in first {
          any same in all {
            identical(same.disputed, own.disputed) and same.recommendation is :register
          }
        } by {
          is_in_both(rules, alone, joined, at)
        }

        same_valid_same_track(rules, first, all)
      }
    }
  }
}

proof fn same_valid_same_track(rules: Rules, first: [Outcome], all: [Outcome]) {
  require first.size > 0
  require every own in first {
    any same in all {
      identical(same.disputed, own.disputed) and same.recommendation is :register
    }
  }

  require every own in all {
    if own.recommendation is :register {
      any same in first { identical(same.disputed, own.disputed) }
    }
  }

  claim registered_track(rules, all) == assign_track(rules, first).track

  valid = all.filter(own => own.recommendation is :register)
  prove every own in first {
    any same in valid { identical(same.disputed, own.disputed) }
  }

  prove valid.size > 0
  track.same_disputes_same_track(
    rules.tracks,
    first.map(own => own.disputed),
    valid.map(own => own.disputed),
  )
}

// This is `a_valid_part_is_never_blocked`, up to where the fee is charged.
proof fn stays_valid(
  rules: Rules,
  a: Record,
  debts: List<Text>,
  chain: Chain,
  b: Filing,
  in_b: Size,
) {
  require in_b < b.challenges.size
  require b.challenges[in_b].citation() is some(cited_id)
    and chain.reaches_decision(a, cited_id, lead(debts))
  require parts.split(a, b.challenges[in_b]).has(debts),
    parts.split(b.record, b.challenges[in_b]).has(debts)

  claim if screen_part(rules, a, b.challenges[in_b], debts) returns before {
    if screen_all(rules, b) returns all {
      if before.recommendation is :register
          and keeps_own_evidence(a, b.record, debts, chain, before) {
        any own in all {
          own.label.challenge == in_b + 1 and says_the_same(before, own)
        }
      }
    }
  }

  challenge = b.challenges[in_b]
  if screen_part(rules, a, challenge, debts) returns before {
    if screen_all(rules, b) returns all {
      if before.recommendation is :register
          and keeps_own_evidence(a, b.record, debts, chain, before)
          and challenge.citation() is some(cited_id) {
        keeps_outcome(rules, a, b.record, challenge, debts, chain)
        prove screen_parts(rules, b.record, challenge) returns _
        prove remaining_parts(rules, b.record, challenge) returns _
        kept = remaining_parts(rules, b.record, challenge)
        prove screen_part(rules, b.record, challenge, debts) returns _
        prove identical(before, screen_part(rules, b.record, challenge, debts))
        prove not soundness.are_settled(b.record, challenge, debts)
        prove any each in kept { each.debts == debts }
        if kept.find_where(each => each.debts == debts) is some(at) {
          own = screen_parts(rules, b.record, challenge)[at]
          prove any after in all { identical(after, own.under(in_b + 1)) }
        }
      }
    }
  }
}
