// Proves that a registered part relies only on its own evidence, and not on the rest of the record.
// independence.stet builds rule 1 on this.
import ./ways
import ../amounts
import ../checks { screen_part }
import ../debts { debts_of, is_picked_up, listed_by, listed_on_way, picked_up_debts }
import ../demands
import ../filing { Challenge, Notice, Record }
import ../left_out
import ../linking { Chain, all_debts }
import ../parts { lead }
import ../rules { Rules }
import ../screening { Outcome }
import ../soundness
import ../standing

// `b` still has all that a part with this chain and outcome in `a` relies on. Any other notice,
// entry, payment or capacity may have been added, spoiled or removed.
pub spec fn keeps_own_evidence(
  a: Record,
  b: Record,
  debts: [Text],
  chain: Chain,
  outcome: Outcome,
) -> Bool {
  is_same_filing(a, b)
    and keeps_notices(a, b, debts, chain)
    and (every charge, _ in outcome.disputed { a.payments.get(charge) == b.payments.get(charge) })
    and a.notices.get(chain.end()) is some(decision)
    and keeps_capacities(a, b, decision)
}

// These belong to the filing as a whole, and so to every challenge.
pub spec fn is_same_filing(a: Record, b: Record) -> Bool {
  a.filed_on == b.filed_on
    and a.screened_on == b.screened_on
    and a.appellant == b.appellant
    and a.representative == b.representative
    and a.papers == b.papers
    and a.fee_payments == b.fee_payments
}

// The chain's notices are unchanged for these debts, and so is the date of any replacement that
// one of them names.
pub spec fn keeps_notices(a: Record, b: Record, debts: [Text], chain: Chain) -> Bool {
  every id in chain.ids {
    a.notices.get(id) is some(before)
      and b.notices.get(id) is some(after)
      and is_same_notice(before, after)
      and every debt in debts { keeps_history(a, b, before, after, debt) }
  }
}

pub spec fn is_same_notice(a: Notice, b: Notice) -> Bool {
  a.kind == b.kind
    and a.issued_on == b.issued_on
    and a.addressees == b.addressees
    and identical(a.charges, b.charges)
    and a.deliveries == b.deliveries
    and a.is_receipt_denied == b.is_receipt_denied
    and a.papers == b.papers
}

pub spec fn keeps_history(a: Record, b: Record, before: Notice, after: Notice, debt: Str) -> Bool {
  before.replacements(debt) == after.replacements(debt)
    and before.original(debt) == after.original(debt)
    and before.review_request(debt) == after.review_request(debt)
    and every later in before.replacements(debt) {
      a.notices.get(later)?.issued_on == b.notices.get(later)?.issued_on
    }
}

pub spec fn keeps_capacities(a: Record, b: Record, decision: Notice) -> Bool {
  every claimed in a.capacities {
    if decision.addressees.has(claimed.person) { b.capacities.has(claimed) }
  }
}

pub proof fn keeps_debts(a: Record, b: Record, challenge: Challenge, cited_id: Str, end: Str) {
  require challenge.citation() == cited_id
  require linking.link(a, cited_id, all_debts) is :decision(id) and id == end
  require linking.link(b, cited_id, all_debts) is :decision(id) and id == end
  require is_same_notice(a.notices[cited_id], b.notices[cited_id])
  require is_same_notice(a.notices[end], b.notices[end])
  require if picked_up_debts(a, cited_id, a.notices[end]) returns before {
    if picked_up_debts(b, cited_id, b.notices[end]) returns after { after == before }
  }

  claim if debts_of(a, challenge) returns before {
    if debts_of(b, challenge) returns after { after == before }
  }
}

pub proof fn keeps_picked_up(a: Record, b: Record, cited_id: Str, debts: [Text], chain: Chain) {
  require chain.reaches_decision(a, cited_id, all_debts),
    chain.reaches_decision(b, cited_id, all_debts)
  require every id in chain.ids {
    not linking.has_by_debt(a, id) and not linking.has_by_debt(b, id)
  }

  require debts.size > 0, is_same_filing(a, b), keeps_notices(a, b, debts, chain)

  claim if picked_up_debts(a, cited_id, a.notices[chain.end()]) returns before {
    if picked_up_debts(b, cited_id, b.notices[chain.end()]) returns after { after == before }
  }

  prove every id in chain.ids { identical(a.notices[id].charges, b.notices[id].charges) }
  prove linking.way_from(a, cited_id, all_debts) == chain.ids
  prove linking.way_from(b, cited_id, all_debts) == chain.ids
  prove every id in chain.ids { listed_by(a, id) == listed_by(b, id) }
  prove linking.way_from(a, cited_id, all_debts).flat_map(id => listed_by(a, id))
    == linking.way_from(b, cited_id, all_debts).flat_map(id => listed_by(b, id))
  prove if listed_on_way(a, cited_id) returns before {
    if listed_on_way(b, cited_id) returns after { after == before }
  }

  prove every debt: Text {
    (left_out.last_to_charge(a, cited_id, debt) is none)
      == (left_out.last_to_charge(b, cited_id, debt) is none)
  } by {
    ways.an_undivided_way_serves_all(a, cited_id, debt, chain)
    ways.an_undivided_way_serves_all(b, cited_id, debt, chain)
    prove every id in chain.ids { keeps_history(a, b, a.notices[id], b.notices[id], debts[0]) }
    prove every id in chain.ids { keeps_history(a, b, a.notices[id], b.notices[id], debt) }
    keeps_cancelled(a, b, cited_id, [debt], debt, chain)
    keeps_cancelled(b, a, cited_id, [debt], debt, chain)
  }

  prove every debt: Text {
    is_picked_up(a, cited_id, a.notices[chain.end()], debt)
      == is_picked_up(b, cited_id, b.notices[chain.end()], debt)
  }
}

pub proof fn keeps_outcome(
  rules: Rules,
  a: Record,
  b: Record,
  challenge: Challenge,
  debts: [Text],
  chain: Chain,
) {
  require challenge.citation() is some(cited_id)
    and chain.reaches_decision(a, cited_id, lead(debts))
    and parts.go_together(a, cited_id, debts)

  claim if screen_part(rules, a, challenge, debts) returns before {
    if screen_part(rules, b, challenge, debts) returns after {
      if before.recommendation is :register and keeps_own_evidence(a, b, debts, chain, before) {
        identical(before, after)
      }
    }
  }

  if screen_part(rules, a, challenge, debts) returns before {
    if before.recommendation is :register
        and keeps_own_evidence(a, b, debts, chain, before)
        and challenge.citation() is some(cited_id) {
      prove soundness.is_sound(rules, a, challenge, debts)
      keeps_way(a, b, cited_id, debts, debts[0], chain)
      prove linking.link(a, cited_id, lead(debts)) is :decision(id) and id == chain.end()
      prove linking.link(b, cited_id, lead(debts)) is :decision(id) and id == chain.end()
      decision = a.notices[chain.end()]
      in_b = b.notices[chain.end()]
      prove is_same_notice(a.notices[cited_id], b.notices[cited_id])
      prove soundness.is_filing_sound(rules, b)
      keeps_open(rules, a, b, decision, in_b, debts[0])
      prove every charge in debts {
        if amounts.disputed_cents(challenge.disputes, debts, decision, charge) > 0 {
          before.disputed.has(charge)
        }
      }

      keeps_prepaid(rules, a, b, challenge, debts, decision, in_b)
      keeps_debts_clear(a, b, challenge, cited_id, debts, chain)

      // So it's registered in `b` too, and the rest of its outcome comes from the same notices.
      prove soundness.is_sound(rules, b, challenge, debts)
    }
  }
}

pub proof fn keeps_way(
  a: Record,
  b: Record,
  cited_id: Str,
  debts: [Text],
  debt: Text,
  chain: Chain,
) {
  require chain.reaches_decision(a, cited_id, debt), debts.has(debt)
  require is_same_filing(a, b), keeps_notices(a, b, debts, chain)

  claim every id in chain.ids {
    linking.is_unreplaced(a, a.notices[id], debt) == linking.is_unreplaced(b, b.notices[id], debt)
  }

  claim chain.reaches_decision(b, cited_id, debt)

  prove every id in chain.ids { keeps_history(a, b, a.notices[id], b.notices[id], debt) }
  prove every id in chain.ids {
    linking.is_unreplaced(a, a.notices[id], debt) == linking.is_unreplaced(b, b.notices[id], debt)
  }

  prove every at in 1..chain.ids.size {
    linking.leads_to(b, chain.ids[at - 1], chain.ids[at], debt)
  }
}

proof fn keeps_debts_clear(
  a: Record,
  b: Record,
  challenge: Challenge,
  cited_id: Str,
  debts: [Text],
  chain: Chain,
) {
  require chain.reaches_decision(a, cited_id, lead(debts)), parts.go_together(a, cited_id, debts)
  require is_same_filing(a, b), keeps_notices(a, b, debts, chain)
  require soundness.are_demands_backed(a, challenge, debts, cited_id, a.notices[cited_id])
  require soundness.is_none_left_out(a, challenge, debts, cited_id, a.notices[chain.end()])

  claim soundness.are_demands_backed(b, challenge, debts, cited_id, b.notices[cited_id])
  claim soundness.is_none_left_out(b, challenge, debts, cited_id, b.notices[chain.end()])

  prove is_same_notice(a.notices[cited_id], b.notices[cited_id])
  prove every debt in debts {
    every cents: Int {
      if demands.is_decided(a, cited_id, debt, cents) {
        demands.is_decided(b, cited_id, debt, cents)
      }
    }
  } by {
    keeps_decided(a, b, cited_id, debts, debt, chain, cents)
  }

  prove every debt in debts {
    demands.relisted(a, cited_id, debt) == demands.relisted(b, cited_id, debt)
  } by {
    keeps_relisted(a, b, cited_id, debts, debt, chain)
  }

  prove every debt in debts {
    if left_out.last_to_charge(a, cited_id, debt) is none {
      left_out.last_to_charge(b, cited_id, debt) is none
    }
  } by {
    keeps_cancelled(a, b, cited_id, debts, debt, chain)
  }
}

proof fn keeps_decided(
  a: Record,
  b: Record,
  cited_id: Str,
  debts: [Text],
  debt: Text,
  chain: Chain,
  cents: Int,
) {
  require chain.reaches_decision(a, cited_id, debt), debts.has(debt)
  require is_same_filing(a, b), keeps_notices(a, b, debts, chain)

  claim if demands.is_decided(a, cited_id, debt, cents) {
    demands.is_decided(b, cited_id, debt, cents)
  }

  keeps_way(a, b, cited_id, debts, debt, chain)
  prove every id in chain.ids { a.notices[id].original(debt) == b.notices[id].original(debt) }
}

proof fn keeps_relisted(
  a: Record,
  b: Record,
  cited_id: Str,
  debts: [Text],
  debt: Text,
  chain: Chain,
) {
  require chain.reaches_decision(a, cited_id, debt), debts.has(debt)
  require is_same_filing(a, b), keeps_notices(a, b, debts, chain)

  claim demands.relisted(a, cited_id, debt) == demands.relisted(b, cited_id, debt)

  keeps_way(a, b, cited_id, debts, debt, chain)
  prove every id in chain.ids { amounts.listing(a, id, debt) == amounts.listing(b, id, debt) }
  prove every at in 0..chain.ids.size {
    demands.replaces_first(a, chain, debt, at) == demands.replaces_first(b, chain, debt, at)
  }
}

proof fn keeps_cancelled(
  a: Record,
  b: Record,
  cited_id: Str,
  debts: [Text],
  debt: Text,
  chain: Chain,
) {
  require chain.reaches_decision(a, cited_id, debt), debts.has(debt)
  require is_same_filing(a, b), keeps_notices(a, b, debts, chain)

  claim if left_out.last_to_charge(a, cited_id, debt) is none {
    left_out.last_to_charge(b, cited_id, debt) is none
  }

  keeps_way(a, b, cited_id, debts, debt, chain)
  prove every id in chain.ids {
    left_out.replaced_listing(a, id, debt) == left_out.replaced_listing(b, id, debt)
  }
}

proof fn keeps_prepaid(
  rules: Rules,
  a: Record,
  b: Record,
  challenge: Challenge,
  debts: [Text],
  before: Notice,
  after: Notice,
) {
  require is_same_filing(a, b), is_same_notice(before, after)
  require every charge in debts {
    if amounts.disputed_cents(challenge.disputes, debts, before, charge) > 0 {
      a.payments.get(charge) == b.payments.get(charge)
    }
  }

  claim if soundness.is_prepaid(rules, a, challenge, debts, before) {
    soundness.is_prepaid(rules, b, challenge, debts, after)
  }
}

proof fn keeps_open(rules: Rules, a: Record, b: Record, before: Notice, after: Notice, debt: Str) {
  require is_same_filing(a, b), keeps_capacities(a, b, before)
  require is_same_notice(before, after), keeps_history(a, b, before, after, debt)

  claim if soundness.is_open_to_appeal(rules, a, before, debt) {
    soundness.is_open_to_appeal(rules, b, after, debt)
  }

  keeps_standing(rules, a, b, before)
}

proof fn keeps_standing(rules: Rules, a: Record, b: Record, decision: Notice) {
  require is_same_filing(a, b), keeps_capacities(a, b, decision)

  claim if standing.has_standing(rules, a, decision) { standing.has_standing(rules, b, decision) }
}
