// Proves that nobody is asked for a prepayment that they may not owe.
import ../defects
import ../filing { Challenge, Record }
import ../linking
import ../parts
import ../rules { Rules }
import ../soundness
import ../standing
import ../won_parts { remaining_parts }

// Nobody is asked to prepay on a decision that has been replaced, for any of the part's debts, or
// against which they have no standing.
pub proof fn no_needless_prepayment(rules: Rules, record: Record, challenge: Challenge, at: Size) {
  claim if remaining_parts(rules, record, challenge) returns kept {
    if kept.get(at) is some(each) and defects.any_about_prepayment(each.outcome.defects) {
      challenge.citation() is some(cited_id)
        and (every debt in each.debts { not linking.ends_replaced(record, cited_id, debt) })
        and each.outcome.decision is some(id)
        and not standing.is_stranger(rules, record, record.notices[id])
    }
  }

  if remaining_parts(rules, record, challenge) returns kept {
    if kept.get(at) is some(each)
        and defects.any_about_prepayment(each.outcome.defects)
        and challenge.citation() is some(cited_id) {
      prove soundness.owes_prepayment(rules, record, challenge, each.debts)
      prove parts.belong_together(record, challenge, cited_id, each.debts)
    }
  }
}
