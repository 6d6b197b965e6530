// Proves that no disputed money drops out of a registered challenge. This module has no code.
import ./amounts
import ./filing { Challenge, Record }
import ./linking { Chain }
import ./parts
import ./rules { Rules }
import ./screening { screen_part }
import ./soundness

// A notice that asked for this much was replaced, and one further on lists the debt at less. That
// one is no mere reminder: it's the decision, or was itself replaced on the way there.
pub spec fn is_lowered(record: Record, chain: Chain, charge: Str, cents: Int) -> Bool {
  any later in 0..chain.ids.size {
    record.notices.get(chain.ids[later]) is some(lowering)
      and (later == chain.ids.size - 1 or not linking.is_unreplaced(record, lowering, charge))
      and lowering.charges.get(charge) is some(listed)
      and listed.units < cents
      and any earlier in 0..later {
        record.notices.get(chain.ids[earlier]) is some(charging)
          and not linking.is_unreplaced(record, charging, charge)
          and cents <= amounts.cents(charging.charges, charge)
      }
  }
}

// If the cited notice asks for some money and the appellant disputes it, a registered challenge
// still disputes it, unless a later notice has lowered or cancelled it in so many words.
pub proof fn no_disputed_sum_is_lost(
  rules: Rules,
  record: Record,
  challenge: Challenge,
  chain: Chain,
  charge: Text,
  cents: Int,
) {
  require challenge.notice is some(cited) and chain.reaches_decision(record, cited, charge)
  require 0 < cents <= amounts.cents(record.notices[chain.ids[0]].charges, charge)
  require challenge.disputes.size == 0 or cents <= amounts.cents(challenge.disputes, charge)

  claim if screen_part(
    rules,
    record,
    challenge,
    parts.debts_of(record, challenge),
  ) returns outcome {
    if outcome.recommendation is :register {
      cents <= amounts.cents(outcome.disputed, charge) or is_lowered(record, chain, charge, cents)
    }
  }

  if screen_part(rules, record, challenge, parts.debts_of(record, challenge)) returns outcome {
    if outcome.recommendation is :register and challenge.notice is some(cited_id) {
      cited = record.notices[cited_id]
      prove outcome.decision == chain.end()
      demanded =
        amounts.disputed_cents(challenge.disputes, parts.debts_of(record, challenge), cited, charge)
      prove cents <= demanded
      prove linking.is_decided(record, cited_id, charge, demanded)
      prove record.notices[chain.end()].charges.has(charge)
        or linking.last_to_charge(record, cited_id, charge) is none
      prove every at in 0..chain.ids.size - 1 {
        linking.leads_to(record, chain.ids[at], chain.ids[at + 1], charge)
      }
    }
  }
}
