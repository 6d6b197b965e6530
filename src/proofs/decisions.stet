// Proves which decision each debt is linked to, if any, and that a judge sees one that has been
// replaced. This is a part of screening because other projects can use the first proof.

part of screening

import ../debts { is_debt_of }
import ../filing { Challenge, Record }
import ../linking
import ../parts { lead }
import ../rules { Rules }
import ../soundness
import ../won_parts { remaining_parts }

// Empty text or white space is no citation, even if a notice is on file under it.
pub proof fn a_blank_cites_nothing(rules: Rules, record: Record, challenge: Challenge) {
  require challenge.notice is some(cited_id) and cited_id.is_blank()

  claim if screen_challenge(rules, record, challenge) returns outcomes {
    outcomes is [outcome]
      and outcome.cited is none
      and outcome.decision is none
      and outcome.defects.has(:no_notice_cited)
  }
}

// A part is linked only to the decision that's in force for each of its debts, where that debt's
// own way ends.
internal proof fn each_debt_has_its_own_decision(
  rules: Rules,
  record: Record,
  challenge: Challenge,
  at: Size,
  debt: Text,
) {
  claim if remaining_parts(rules, record, challenge) returns kept {
    if kept.get(at) is some(each) and each.debts.has(debt) and each.outcome.decision is some(id) {
      challenge.citation() is some(cited_id)
        and linking.link(record, cited_id, debt) is :decision(own)
        and own == id
        and linking.is_in_force(record, id, debt)
    }
  }

  if remaining_parts(rules, record, challenge) returns kept {
    if kept.get(at) is some(each)
        and each.outcome.decision is some(id)
        and challenge.citation() is some(cited_id) {
      prove parts.belong_together(record, challenge, cited_id, each.debts)
      prove linking.link(record, cited_id, lead(each.debts)) is :decision(found) and found == id
    }
  }
}

// A debt whose decision has been replaced since the filing always reaches a judge, whatever either
// notice lists.
internal proof fn a_replaced_decision_is_never_dropped(
  rules: Rules,
  record: Record,
  challenge: Challenge,
  debt: Text,
) {
  require is_debt_of(record, challenge, debt)
  require challenge.citation() is some(cited_id) and linking.ends_replaced(record, cited_id, debt)

  claim if remaining_parts(rules, record, challenge) returns kept {
    any each in kept {
      each.debts.has(debt) and each.outcome.recommendation is :refer
    }
  }

  if remaining_parts(rules, record, challenge) returns kept {
    if challenge.citation() is some(cited_id) {
      all = parts.split(record, challenge)
      if all.find_where(own => own.has(debt)) is some(at) {
        debts = all[at]
        prove parts.belong_together(record, challenge, cited_id, debts)
        prove linking.ends_replaced(record, cited_id, debts[0])
        prove any each in kept { each.debts == debts }
        prove not soundness.has_stray_charge(record, challenge, debts)
      }
    }
  }
}
