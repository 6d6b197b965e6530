// Proves that one defective challenge never blocks a valid one, even through the record that they
// share. This module has no code.
import ./amounts
import ./filing { Challenge, Filing, Notice, Record }
import ./linking { Chain }
import ./parts
import ./rules { Rules }
import ./screening { Outcome, screen, screen_part }
import ./soundness
import ./standing

// `b` still has all that a challenge with this chain and outcome in `a` relies on. Any other
// notice, payment or capacity may have been added, spoiled or removed.
pub spec fn keeps_own_evidence(a: Record, b: Record, chain: Chain, outcome: Outcome) -> Bool {
  is_same_filing(a, b)
    and keeps_notices(a, b, chain)
    and (every charge, _ in outcome.disputed { a.payments.get(charge) == b.payments.get(charge) })
    and a.notices.get(chain.end()) is some(decision)
    and keeps_capacities(a, b, decision)
}

// These belong to the filing as a whole, and so to every challenge.
pub spec fn is_same_filing(a: Record, b: Record) -> Bool {
  a.filed_on == b.filed_on
    and a.screened_on == b.screened_on
    and a.appellant == b.appellant
    and a.representative == b.representative
    and a.papers == b.papers
    and a.fee_payments == b.fee_payments
}

// The chain's notices are unchanged, and so is any that one of them names as its replacement.
pub spec fn keeps_notices(a: Record, b: Record, chain: Chain) -> Bool {
  every id in chain.ids {
    a.notices.get(id) is some(notice)
      and identical(b.notices.get(id), a.notices.get(id))
      and every later in notice.replaced_by {
        identical(b.notices.get(later), a.notices.get(later))
      }
  }
}

pub spec fn keeps_capacities(a: Record, b: Record, decision: Notice) -> Bool {
  every claimed in a.capacities {
    if decision.addressees.has(claimed.person) { b.capacities.has(claimed) }
  }
}

// A registered challenge keeps its whole outcome in any filing that keeps its own evidence,
// whatever the other challenges are. `linking.link` claims that it has such a `chain`.
pub proof fn a_valid_challenge_is_never_blocked(
  rules: Rules,
  a: Filing,
  in_a: Size,
  b: Filing,
  in_b: Size,
  chain: Chain,
) {
  require in_a < a.challenges.size, in_b < b.challenges.size
  require identical(a.challenges[in_a], b.challenges[in_b])
  require a.challenges[in_a].notice is some(cited) and chain.reaches_decision(a.record, cited, none)

  claim if screen(rules, a) returns of_a {
    if screen(rules, b) returns of_b {
      if of_a.outcomes[in_a].recommendation is :register
          and keeps_own_evidence(a.record, b.record, chain, of_a.outcomes[in_a]) {
        identical(of_a.outcomes[in_a].under(1), of_b.outcomes[in_b].under(1))
      }
    }
  }

  keeps_outcome(rules, a.record, b.record, a.challenges[in_a], chain)
}

proof fn keeps_outcome(rules: Rules, a: Record, b: Record, challenge: Challenge, chain: Chain) {
  require challenge.notice is some(cited) and chain.reaches_decision(a, cited, none)

  claim if screen_part(rules, a, challenge, parts.debts_of(a, challenge)) returns before {
    if screen_part(rules, b, challenge, parts.debts_of(a, challenge)) returns after {
      if before.recommendation is :register and keeps_own_evidence(a, b, chain, before) {
        identical(before, after)
      }
    }
  }

  if screen_part(rules, a, challenge, parts.debts_of(a, challenge)) returns before {
    if before.recommendation is :register
        and keeps_own_evidence(a, b, chain, before)
        and challenge.notice is some(cited_id) {
      keeps_link(a, b, cited_id, chain)
      prove before.decision == chain.end()
      debts = parts.debts_of(a, challenge)
      decision = a.notices[chain.end()]
      prove identical(b.notices.get(chain.end()), a.notices.get(chain.end()))
      prove soundness.is_filing_sound(rules, b)
      keeps_standing(rules, a, b, decision)
      prove soundness.is_open_to_appeal(rules, b, decision, none)
      prove every charge, _ in decision.charges {
        if amounts.disputed_cents(challenge.disputes, debts, decision, charge) > 0 {
          before.disputed.has(charge)
        }
      }

      prove soundness.is_prepaid(rules, b, challenge, debts, decision)
      keeps_decided(a, b, cited_id, chain)
      keeps_cancelled(a, b, cited_id, chain)

      // So it's registered in `b` too, and the rest of its outcome comes from the same notices.
      prove soundness.is_sound(rules, b, challenge, debts)
    }
  }
}

proof fn keeps_link(a: Record, b: Record, cited: Str, chain: Chain) {
  require chain.reaches_decision(a, cited, none), is_same_filing(a, b), keeps_notices(a, b, chain)

  claim chain.reaches_decision(b, cited, none)
  claim linking.link(a, cited, none) == linking.link(b, cited, none)
}

proof fn keeps_decided(a: Record, b: Record, cited: Str, chain: Chain) {
  require chain.reaches_decision(a, cited, none), chain.reaches_decision(b, cited, none)
  require is_same_filing(a, b), keeps_notices(a, b, chain)

  claim every charge: Text {
    every cents: Int {
      if linking.is_decided(a, cited, charge, cents) { linking.is_decided(b, cited, charge, cents) }
    }
  }
}

proof fn keeps_cancelled(a: Record, b: Record, cited: Str, chain: Chain) {
  require chain.reaches_decision(a, cited, none), chain.reaches_decision(b, cited, none)
  require is_same_filing(a, b), keeps_notices(a, b, chain)

  claim every charge: Text {
    if linking.last_to_charge(a, cited, charge) is none {
      linking.last_to_charge(b, cited, charge) is none
    }
  }

  prove every charge: Text {
    every id in chain.ids {
      linking.replaced_listing(a, id, charge) == linking.replaced_listing(b, id, charge)
    }
  }
}

proof fn keeps_standing(rules: Rules, a: Record, b: Record, decision: Notice) {
  require is_same_filing(a, b), keeps_capacities(a, b, decision)

  claim if standing.has_standing(rules, a, decision) { standing.has_standing(rules, b, decision) }
}
