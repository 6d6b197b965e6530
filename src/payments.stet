// Tests the filing fee, and the share of a charge that has to be paid before it can be appealed.
import time { Date }
import ./amounts
import ./defects { Defect, Listed, Owed, any_about_fee, any_about_prepayment, any_needs_judge }
import ./filing { Amount, Charges, Money, Name, Notice, Paper, Payment, Record }
import ./papers
import ./rules { Fee, Percent, Prepayment }

// In cents. It's negative if too much has been paid.
pub spec fn fee_outstanding(fee: Fee, track: Str, record: Record) -> Int {
  due = if fee.by_track.has(track) { fee.by_track[track].units } else { fee.amount.units }
  due - paid_by(record.fee_payments, record.screened_on)
}

pub spec fn is_fee_paid(fee: Fee, track: Str, record: Record) -> Bool {
  fee_outstanding(fee, track, record) <= 0
}

// The defect has just what's outstanding, and names the track exactly if that has an entry.
pub spec fn is_fee_shortfall(defect: Defect, fee: Fee, track: Str, record: Record) -> Bool {
  defect is :unpaid(owed) | :waiver_requested(owed)
    and owed.charge is none
    and owed.amount.units == fee_outstanding(fee, track, record)
    and (if fee.by_track.has(track) { owed.track == track } else { owed.track is none })
    and defect.is_curable() == not is_waiver_lodged(record, fee.waiver_paper, record.papers)
}

// The percentage is of the whole charge, however little of it is disputed.
pub spec fn is_share_paid(rule: Prepayment, record: Record, notice: Notice, charge: Str) -> Bool {
  paid = if record.payments.get(charge) is some(made) {
    paid_by(made, record.screened_on)
  } else {
    0
  }

  paid * 100 >= amounts.cents(notice.charges, charge) * rule.percent
}

pub spec fn is_waiver_lodged(record: Record, waiver_paper: Name?, lodged: [Paper]) -> Bool {
  waiver_paper is some(name) and any paper in lodged {
    paper.name == name and (paper.lodged_on else record.filed_on) <= record.screened_on
  }
}

pub fn check_fee(fee: Fee, track: Str, record: Record) -> Defect? {
  claim (result is none) == is_fee_paid(fee, track, record)
  claim if result is some(defect) { is_fee_shortfall(defect, fee, track, record) }

  entry = fee.by_track.get(track)
  amount = shortfall(entry else fee.amount, record.fee_payments, record.screened_on)
  owed = Owed { charge: none, amount, track: if entry is none { none } else { track } }
  unpaid(owed, asks_waiver(record, fee.waiver_paper, record.papers))
}

// Only the charges that this challenge disputes matter, so arrears on another never hold it up.
pub fn check_prepayment(
  rule: Prepayment,
  record: Record,
  notice: Notice,
  disputed: Charges,
  is_waiver_asked: Bool,
) -> List<Defect> {
  claim result.is_empty()
    == every charge, _ in disputed { is_share_paid(rule, record, notice, charge) }
  claim any_needs_judge(result) == (result.size > 0 and is_waiver_asked)
  claim not any_about_fee(result)
  claim any_about_prepayment(result) == (result.size > 0)

  disputed.keys().filter_map(charge => {
    charged = notice.charges.get(charge) else panic("only what a decision charges is disputed")
    amount = shortfall(
      share(charged, rule.percent),
      record.payments.get(charge) else [],
      record.screened_on,
    )
    unpaid(Owed { charge, amount }, is_waiver_asked)
  })
}

// What a line of the list tells the appellant to prepay on this debt, if anything.
pub spec fn asked_for(item: Listed, debt: Str) -> Amount? {
  if item.defect is :unpaid(owed) and owed.charge == debt { owed.amount } else { none }
}

// For each debt on which the list asks for several prepayments, returns the sum that meets them
// all.
pub fn covering_sums(items: [Listed]) -> Charges {
  claim every debt: Text {
    result.has(debt) == (items.count(item => asked_for(item, debt) is not none) > 1)
  }

  claim every debt, sum in result {
    (any item in items { asked_for(item, debt) == sum }) and every item in items {
      if asked_for(item, debt) is some(asked) { asked <= sum }
    }
  }

  var largest: Charges = Map(), repeated = Set<Text>()
  for at, item in items {
    invariant every debt: Text {
      largest.has(debt) == (items[..at].count(done => asked_for(done, debt) is not none) > 0)
        and repeated.has(debt) == (items[..at].count(done => asked_for(done, debt) is not none) > 1)
    }

    invariant every debt, sum in largest {
      (any done in items[..at] { asked_for(done, debt) == sum }) and every done in items[..at] {
        if asked_for(done, debt) is some(asked) { asked <= sum }
      }
    }

    :unpaid(owed) = item.defect else continue
    debt = owed.charge else continue
    if largest.has(debt) { repeated.add(debt) }
    edit sum = largest.get_or_insert(debt, owed.amount)
    if owed.amount > sum { sum = owed.amount }
  }

  largest.retain((debt, _) => repeated.has(debt))
  largest
}

// Rounds up, since a payment of less than the percentage wouldn't meet the rule.
fn share(charged: Amount, percent: Percent) -> Amount {
  claim 0 <= result.units * 100 - charged.units * percent < 100

  whole: Money = charged
  whole.mul_div(percent, 100, :up) else panic("a share is no more than the whole")
}

spec fn paid_by(payments: [Payment], day: Date) -> Int {
  payments.sum(payment => if payment.on <= day { payment.amount.units } else { 0 })
}

fn shortfall(due: Amount, payments: [Payment], day: Date) -> Amount {
  claim result.units == max(due.units - paid_by(payments, day), 0)

  var left = due
  for payment in payments {
    if payment.on <= day { left -= min(payment.amount, left) }
  }

  left
}

pub fn asks_waiver(record: Record, waiver_paper: Name?, lodged: [Paper]) -> Bool {
  claim result == is_waiver_lodged(record, waiver_paper, lodged)

  name = waiver_paper else return false
  papers.copies(record, lodged, name, record.screened_on).size > 0
}

fn unpaid(owed: Owed, is_waiver_asked: Bool) -> Defect? {
  if owed.amount == 0 {
    none
  } else if is_waiver_asked {
    :waiver_requested(owed)
  } else {
    :unpaid(owed)
  }
}
