// The filing fee. It depends on the track, and so on every challenge, which is why it's
// tested after they've been screened for everything else.
import ./defects { Defect, Owed, any_about_fee, any_needs_judge }
import ./filing { Record }
import ./payments { is_waiver_lodged, paid_by }
import ./rules { Fee, Rules }
import ./screening { Outcome, differ_only_in_fee, recommend, registered_track }

// In cents. It's negative if too much has been paid.
pub spec fn fee_outstanding(fee: Fee, track: Str, record: Record) -> Int {
  due = if fee.by_track.has(track) { fee.by_track[track].units } else { fee.amount.units }
  due - paid_by(record.fee_payments, record.screened_on)
}

pub spec fn is_fee_paid(fee: Fee, track: Str, record: Record) -> Bool {
  fee_outstanding(fee, track, record) <= 0
}

// The defect has just what's outstanding, and names the track exactly if that has an entry.
pub spec fn is_fee_shortfall(defect: Defect, fee: Fee, track: Str, record: Record) -> Bool {
  defect is :unpaid(owed) | :waiver_requested(owed)
    and owed.charge is none
    and owed.amount.units == fee_outstanding(fee, track, record)
    and (if fee.by_track.has(track) { owed.track == track } else { owed.track is none })
    and defect.is_curable() == not is_waiver_lodged(record, fee.waiver_paper, record.papers)
}

// Its recommendation follows from its defects, and none of those is about the fee.
pub spec fn awaits_fee(outcome: Outcome) -> Bool {
  (outcome.recommendation is :register) == (outcome.defects.size == 0)
    and (outcome.recommendation is :refer) == any_needs_judge(outcome.defects)
    and not any_about_fee(outcome.defects)
}

// `valid_track` is the track of just those outcomes that have no other defect, if there are any.
pub spec fn owes_fee(
  rules: Rules,
  record: Record,
  assigned: Str,
  valid_track: Text?,
  outcome: Outcome,
) -> Bool {
  not is_fee_paid(rules.fee, assigned, record)
    and not (outcome.recommendation is :register
      and valid_track is some(name)
      and is_fee_paid(rules.fee, name, record))
}

// Adds any shortfall in the fee to outcomes that have been screened for everything else.
pub fn apply(
  rules: Rules,
  record: Record,
  assigned: Str,
  take outcomes: List<Outcome>,
) -> List<Outcome> {
  proved require every own in outcomes { awaits_fee(own) }

  spec all = old outcomes

  claim result.size == all.size
  claim is_fee_paid(rules.fee, assigned, record) or registered_track(rules, all) returns _
  claim every outcome in result {
    every defect in outcome.defects {
      if defect.is_about_fee() { check(rules.fee, assigned, record) == defect }
    }
  }

  claim every at, own in all { differ_only_in_fee(result[at], own) }
  claim every at, own in all {
    if owes_fee(rules, record, assigned, registered_track(rules, all), own) {
      check(rules.fee, assigned, record) is some(defect)
        and with_shortfall(own, defect) returns _
        and identical(result[at], with_shortfall(own, defect))
    } else {
      identical(result[at], own)
    }
  }

  shortfall = check(rules.fee, assigned, record) else return outcomes

  // A defective challenge counts toward the track, but mustn't block valid ones by raising the fee.
  have_valid_paid =
    registered_track(rules, outcomes) is some(name) and check(rules.fee, name, record) is none
  var charged = List<Outcome>()
  for outcome in take outcomes {
    is_spared = have_valid_paid and outcome.recommendation is :register
    charged.push(if is_spared { outcome } else { with_shortfall(outcome, shortfall) })
  }

  charged
}

// Returns the defect if some of this track's fee is outstanding.
pub fn check(fee: Fee, track: Str, record: Record) -> Defect? {
  claim (result is none) == is_fee_paid(fee, track, record)
  claim if result is some(defect) { is_fee_shortfall(defect, fee, track, record) }

  entry = fee.by_track.get(track)
  amount = payments.shortfall(entry else fee.amount, record.fee_payments, record.screened_on)
  owed = Owed { charge: none, amount, track: if entry is none { none } else { track } }
  payments.unpaid(owed, payments.asks_waiver(record, fee.waiver_paper, record.papers))
}

// The shortfall goes after the filing's other defects, which come first.
pub fn with_shortfall(take outcome: Outcome, shortfall: Defect) -> Outcome {
  claim if shortfall.is_about_fee() { differ_only_in_fee(result, old outcome) }
  claim every defect: Defect {
    result.defects.has(defect) == (defect == shortfall or (old outcome.defects).has(defect))
  }

  claim result.recommendation == recommend(result.defects)

  outcome.defects.insert(outcome.defects.count(defect => defect.is_in_filing_papers()), shortfall)
  outcome.recommendation = recommend(outcome.defects)
  outcome
}
