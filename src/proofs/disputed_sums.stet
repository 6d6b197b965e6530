// Proves that no disputed money drops out of a registered challenge, or with a part that's dropped.
import ./ways
import ../amounts
import ../debts { is_debt_of }
import ../demands
import ../filing { Challenge, Record }
import ../left_out
import ../linking { Chain }
import ../parts { lead }
import ../rules { Rules }
import ../soundness
import ../won_parts { remaining_parts }

// A notice that asked for this much was replaced, and one further on lists the debt at less. That
// one is no mere reminder: it's the decision, or was itself replaced on the way there.
pub spec fn is_lowered(record: Record, chain: Chain, charge: Str, cents: Int) -> Bool {
  any later in 0..chain.ids.size {
    record.notices.get(chain.ids[later]) is some(lowering)
      and (later == chain.ids.size - 1 or not linking.is_unreplaced(record, lowering, charge))
      and lowering.charges.get(charge) is some(listed)
      and listed.units < cents
      and any earlier in 0..later {
        record.notices.get(chain.ids[earlier]) is some(charging)
          and not linking.is_unreplaced(record, charging, charge)
          and cents <= amounts.cents(charging.charges, charge)
      }
  }
}

// Reissuing a reminder takes nothing back by itself. Either the last of the cited notice's
// replacements to list the debt asks for less, or what was replaced is a decision for this much.
pub spec fn is_taken_back(record: Record, chain: Chain, charge: Str, cents: Int) -> Bool {
  any at, id in chain.ids {
    record.notices.get(id) is some(notice)
      and notice.charges.get(charge) is some(listed)
      and if listed.units < cents {
        demands.relists_last(record, chain, charge, at)
      } else {
        notice.original(charge) is none and not linking.is_unreplaced(record, notice, charge)
      }
  }
}

// If the cited notice asks for some money and the appellant disputes it, a part still has the debt,
// and if it's registered it still disputes that much. That's unless a later notice has lowered
// or cancelled it in so many words.
pub proof fn no_disputed_sum_is_lost(
  rules: Rules,
  record: Record,
  challenge: Challenge,
  chain: Chain,
  charge: Text,
  cents: Int,
) {
  require challenge.citation() is some(cited_id)
    and chain.reaches_decision(record, cited_id, charge)
  require 0 < cents <= amounts.cents(record.notices[chain.ids[0]].charges, charge)
  require challenge.disputes.size == 0 or cents <= amounts.cents(challenge.disputes, charge)

  claim if remaining_parts(rules, record, challenge) returns kept {
    (is_lowered(record, chain, charge, cents) and is_taken_back(record, chain, charge, cents))
      or any each in kept {
        each.debts.has(charge)
          and (each.outcome.recommendation is not :register
            or cents <= amounts.cents(each.outcome.disputed, charge))
      }
  }

  if remaining_parts(rules, record, challenge) returns kept {
    if challenge.citation() is some(cited_id) {
      all = parts.split(record, challenge)
      if all.find_where(own => own.has(charge)) is some(at) {
        debts = all[at]
        prove chain.reaches_decision(record, cited_id, lead(debts))
        prove linking.link(record, cited_id, lead(debts)) is :decision(id) and id == chain.end()
        if kept.find_where(own => own.debts == debts) is some(found) {
          each = kept[found]
          if each.outcome.recommendation is :register {
            prove soundness.is_sound(rules, record, challenge, debts)
            kept_or_lowered(record, challenge, debts, cited_id, chain, charge, cents)
            prove amounts.cents(each.outcome.disputed, charge) == amounts.disputed_cents(
              challenge.disputes,
              debts,
              record.notices[chain.end()],
              charge,
            )
          }
        } else {
          prove soundness.are_settled(record, challenge, debts)
          kept_or_lowered(record, challenge, debts, cited_id, chain, charge, cents)
        }
      }
    }
  }
}

proof fn kept_or_lowered(
  record: Record,
  challenge: Challenge,
  debts: [Text],
  cited_id: Str,
  chain: Chain,
  charge: Text,
  cents: Int,
) {
  require chain.reaches_decision(record, cited_id, charge), debts.has(charge)
  require 0 < cents <= amounts.cents(record.notices[cited_id].charges, charge)
  require challenge.disputes.size == 0 or cents <= amounts.cents(challenge.disputes, charge)
  require soundness.are_demands_backed(record, challenge, debts, cited_id, record.notices[cited_id])
  require soundness.is_none_left_out(
    record,
    challenge,
    debts,
    cited_id,
    record.notices[chain.end()],
  )

  claim cents
      <= amounts.disputed_cents(challenge.disputes, debts, record.notices[chain.end()], charge)
    or (is_lowered(record, chain, charge, cents) and is_taken_back(record, chain, charge, cents))

  demanded = amounts.disputed_cents(challenge.disputes, debts, record.notices[cited_id], charge)
  prove cents <= demanded
  prove demands.is_backed(record, cited_id, cited_id, charge, demanded)
  prove record.notices[chain.end()].charges.has(charge)
    or left_out.last_to_charge(record, cited_id, charge) is none
  prove every at in 0..chain.ids.size - 1 {
    linking.leads_to(record, chain.ids[at], chain.ids[at + 1], charge)
  }
}

// A challenge that names no sums, to a notice that lists none, covers all that was charged on its
// way. So a debt that a replaced notice charged, and that nothing has listed since, reaches a
// judge.
pub proof fn a_bare_citation_hides_no_debt(
  rules: Rules,
  record: Record,
  challenge: Challenge,
  chain: Chain,
  charge: Text,
  charged_at: Int,
) {
  require challenge.citation() is some(cited_id)
    and chain.reaches_decision(record, cited_id, charge)
  require challenge.disputes.size == 0, record.notices[chain.ids[0]].charges.size == 0
  require left_out.lists_last(record, chain, charge, charged_at)
  require amounts.cents(record.notices[chain.ids[charged_at]].charges, charge) > 0
  require not record.notices[chain.end()].charges.has(charge)

  claim if remaining_parts(rules, record, challenge) returns kept {
    any each in kept {
      each.debts.has(charge) and each.outcome.recommendation is :refer
    }
  }

  if remaining_parts(rules, record, challenge) returns kept {
    if challenge.citation() is some(cited_id) {
      prove left_out.last_to_charge(record, cited_id, charge) is not none
      ways.the_common_way_is_linked(record, cited_id, charge, chain)
      prove is_debt_of(record, challenge, charge)
      all = parts.split(record, challenge)
      if all.find_where(own => own.has(charge)) is some(at) {
        debts = all[at]
        prove chain.reaches_decision(record, cited_id, lead(debts))
        prove linking.link(record, cited_id, lead(debts)) is :decision(id) and id == chain.end()
        prove not soundness.is_none_left_out(
          record,
          challenge,
          debts,
          cited_id,
          record.notices[chain.end()],
        )
        prove any each in kept { each.debts == debts }
      }
    }
  }
}
