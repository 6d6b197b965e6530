// Proves that no disputed money drops out of a registered challenge. This module has no code.
import ./amounts
import ./filing { Challenge, Record }
import ./linking { Chain }
import ./rules { Rules }
import ./screening { screen_challenge }
import ./soundness

// If the cited notice asks for some money and the appellant disputes it, a registered challenge
// still disputes it, unless a notice that asked for it has been replaced.
pub proof fn no_disputed_sum_is_lost(
  rules: Rules,
  record: Record,
  challenge: Challenge,
  chain: Chain,
  charge: Text,
  cents: Int,
) {
  require challenge.notice is some(cited) and chain.reaches_decision(record, cited)
  require 0 < cents <= amounts.cents(record.notices[chain.ids[0]].charges, charge)
  require challenge.disputes.size == 0 or cents <= amounts.cents(challenge.disputes, charge)

  claim if screen_challenge(rules, record, challenge) returns outcome {
    if outcome.recommendation is :register {
      cents <= amounts.cents(outcome.disputed, charge) or any id in chain.ids {
        record.notices.get(id) is some(notice)
          and cents <= amounts.cents(notice.charges, charge)
          and not linking.is_unreplaced(record, notice)
      }
    }
  }

  if screen_challenge(rules, record, challenge) returns outcome {
    if outcome.recommendation is :register and challenge.notice is some(cited_id) {
      cited = record.notices[cited_id]
      prove outcome.decision == chain.end()
      prove soundness.is_all_decided(record, challenge, cited_id, cited)
      demanded = amounts.disputed_cents(challenge.disputes, cited, cited, charge)
      prove cents <= demanded
      prove linking.is_decided(record, cited_id, charge, demanded)
      prove every at in 0..chain.ids.size - 1 {
        linking.leads_to(record, chain.ids[at], chain.ids[at + 1])
      }
    }
  }
}
