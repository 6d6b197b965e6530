// What the fee and the prepayments have in common: adding up payments, and requests for a waiver.
import time { Date }
import ./defects { Defect, Owed }
import ./filing { Amount, Name, Paper, Payment, Record }
import ./papers

pub spec fn is_waiver_lodged(record: Record, waiver_paper: Name?, lodged: [Paper]) -> Bool {
  waiver_paper is some(name) and any paper in lodged {
    paper.name == name and (paper.lodged_on else record.filed_on) <= record.screened_on
  }
}

pub spec fn paid_by(payments: [Payment], day: Date) -> Int {
  payments.sum(payment => if payment.on <= day { payment.amount.units } else { 0 })
}

pub fn shortfall(due: Amount, payments: [Payment], day: Date) -> Amount {
  claim result.units == max(due.units - paid_by(payments, day), 0)

  var left = due
  for payment in payments {
    if payment.on <= day { left -= min(payment.amount, left) }
  }

  left
}

pub fn asks_waiver(record: Record, waiver_paper: Name?, lodged: [Paper]) -> Bool {
  claim result == is_waiver_lodged(record, waiver_paper, lodged)

  name = waiver_paper else return false
  papers.copies(record, lodged, name, record.screened_on).size > 0
}

pub fn unpaid(owed: Owed, is_waiver_asked: Bool) -> Defect? {
  if owed.amount == 0 {
    none
  } else if is_waiver_asked {
    :waiver_requested(owed)
  } else {
    :unpaid(owed)
  }
}
