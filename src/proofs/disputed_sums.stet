// Proves rule 8: no disputed money drops out of a registered challenge, or with a part that's
// dropped.
import ./ways
import ../amounts
import ../debts { is_debt_of }
import ../demands
import ../filing { Challenge, Record }
import ../left_out
import ../linking { Chain }
import ../parts { lead }
import ../rules { Rules }
import ../soundness
import ../won_parts { remaining_parts }

// This is rule 8's one exception. A notice that asked for this much was replaced, and further on,
// the decision or another replaced notice lists the debt at less. Reissuing a reminder takes
// nothing back by itself, so a replaced reminder counts only if the demand was lowered too.
pub spec fn is_taken_back(record: Record, chain: Chain, charge: Str, cents: Int) -> Bool {
  any at, id in chain.ids {
    left_out.replaced_listing(record, id, charge) is some(asked)
      and cents <= asked.units
      and is_less_after(record, chain, at, charge, cents)
      and (record.notices[id].original(charge) is none
        or is_demand_lowered(record, chain, charge, cents))
  }
}

// After this position, the decision or a replaced notice lists the debt at less.
pub spec fn is_less_after(record: Record, chain: Chain, at: Int, charge: Str, cents: Int) -> Bool {
  any later, id in chain.ids {
    at < later
      and lists_less(record, id, charge, cents)
      and (later == chain.ids.size - 1 or left_out.replaced_listing(record, id, charge) is not none)
  }
}

// The last of the cited notice's replacements to list the debt asks for less.
pub spec fn is_demand_lowered(record: Record, chain: Chain, charge: Str, cents: Int) -> Bool {
  any at, id in chain.ids {
    demands.relists_last(record, chain, charge, at) and lists_less(record, id, charge, cents)
  }
}

pub spec fn lists_less(record: Record, id: Str, charge: Str, cents: Int) -> Bool {
  amounts.listing(record, id, charge) is some(listed) and listed.units < cents
}

// If the cited notice asks for some money and the appellant disputes it, a part still has the debt,
// and if it's registered it still disputes that much. That's unless a later notice has lowered
// or cancelled it in so many words.
pub proof fn no_disputed_sum_is_lost(
  rules: Rules,
  record: Record,
  challenge: Challenge,
  chain: Chain,
  charge: Text,
  cents: Int,
) {
  require challenge.citation() is some(cited_id)
    and chain.reaches_decision(record, cited_id, charge)
  require 0 < cents <= amounts.cents(record.notices[chain.ids[0]].charges, charge)
  require challenge.disputes.size == 0 or cents <= amounts.cents(challenge.disputes, charge)

  claim if remaining_parts(rules, record, challenge) returns kept {
    is_taken_back(record, chain, charge, cents) or any each in kept {
      each.debts.has(charge)
        and (each.outcome.recommendation is not :register
          or cents <= amounts.cents(each.outcome.disputed, charge))
    }
  }

  if remaining_parts(rules, record, challenge) returns kept {
    if challenge.citation() is some(cited_id) {
      all = parts.split(record, challenge)
      if all.find_where(own => own.has(charge)) is some(at) {
        debts = all[at]
        prove chain.reaches_decision(record, cited_id, lead(debts))
        prove linking.link(record, cited_id, lead(debts)) is :decision(id) and id == chain.end()
        if kept.find_where(own => own.debts == debts) is some(found) {
          each = kept[found]
          if each.outcome.recommendation is :register {
            prove soundness.is_sound(rules, record, challenge, debts)
            kept_or_taken_back(record, challenge, debts, cited_id, chain, charge, cents)
            prove amounts.cents(each.outcome.disputed, charge) == amounts.disputed_cents(
              challenge.disputes,
              debts,
              record.notices[chain.end()],
              charge,
            )
          }
        } else {
          prove soundness.are_settled(record, challenge, debts)
          kept_or_taken_back(record, challenge, debts, cited_id, chain, charge, cents)
        }
      }
    }
  }
}

proof fn kept_or_taken_back(
  record: Record,
  challenge: Challenge,
  debts: [Text],
  cited_id: Str,
  chain: Chain,
  charge: Text,
  cents: Int,
) {
  require chain.reaches_decision(record, cited_id, charge), debts.has(charge)
  require 0 < cents <= amounts.cents(record.notices[cited_id].charges, charge)
  require challenge.disputes.size == 0 or cents <= amounts.cents(challenge.disputes, charge)
  require soundness.are_demands_backed(record, challenge, debts, cited_id, record.notices[cited_id])
  require soundness.is_none_left_out(
    record,
    challenge,
    debts,
    cited_id,
    record.notices[chain.end()],
  )

  claim cents
      <= amounts.disputed_cents(challenge.disputes, debts, record.notices[chain.end()], charge)
    or is_taken_back(record, chain, charge, cents)

  demanded = amounts.disputed_cents(challenge.disputes, debts, record.notices[cited_id], charge)
  prove cents <= demanded
  prove demands.is_backed(record, cited_id, cited_id, charge, demanded)
  prove record.notices[chain.end()].charges.has(charge)
    or left_out.last_to_charge(record, cited_id, charge) is none
  prove every at in 0..chain.ids.size - 1 {
    linking.leads_to(record, chain.ids[at], chain.ids[at + 1], charge)
  }
}

// A challenge that names no sums, to a notice that lists none, covers all that was charged on its
// way. So a debt that a replaced notice charged, and that nothing has listed since, reaches a
// judge.
pub proof fn a_bare_citation_hides_no_debt(
  rules: Rules,
  record: Record,
  challenge: Challenge,
  chain: Chain,
  charge: Text,
  charged_at: Int,
) {
  require challenge.citation() is some(cited_id)
    and chain.reaches_decision(record, cited_id, charge)
  require challenge.disputes.size == 0, record.notices[chain.ids[0]].charges.size == 0
  require left_out.lists_last(record, chain, charge, charged_at)
  require amounts.cents(record.notices[chain.ids[charged_at]].charges, charge) > 0
  require not record.notices[chain.end()].charges.has(charge)

  claim if remaining_parts(rules, record, challenge) returns kept {
    any each in kept {
      each.debts.has(charge) and each.outcome.recommendation is :refer
    }
  }

  if remaining_parts(rules, record, challenge) returns kept {
    if challenge.citation() is some(cited_id) {
      prove left_out.last_to_charge(record, cited_id, charge) is not none
      ways.the_common_way_is_linked(record, cited_id, charge, chain)
      prove is_debt_of(record, challenge, charge)
      all = parts.split(record, challenge)
      if all.find_where(own => own.has(charge)) is some(at) {
        debts = all[at]
        prove chain.reaches_decision(record, cited_id, lead(debts))
        prove linking.link(record, cited_id, lead(debts)) is :decision(id) and id == chain.end()
        prove not soundness.is_none_left_out(
          record,
          challenge,
          debts,
          cited_id,
          record.notices[chain.end()],
        )
        prove any each in kept { each.debts == debts }
      }
    }
  }
}
