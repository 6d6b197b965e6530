import ./fees
import ./filing { Money }
import ./rules { Fee }
import ./samples { paid, record_of }

fn fee_defect(take fee_payments: List<Payment>, take papers_lodged: List<Paper> = []) -> Defect? {
  fees.check(Fee { amount: 50, waiver_paper: "hardship" }, "small", Record {
    ..record_of([]),
    fee_payments,
    papers: papers_lodged,
  })
}

test "payments add up, until the day of screening" {
  expect fee_defect([paid(20), paid(30, "2026-03-12")]) is none
  expect fee_defect([paid(20), paid(30, "2026-03-13")])
    == :unpaid(Owed { charge: none, amount: 30 })
  expect fee_defect([paid(Money.units(Int.max_value())), paid(1)]) is none
}

test "a request for a waiver needs a judge, unless the money has been paid" {
  request: List<Paper> = [Paper { name: "hardship" }]
  expect fee_defect([], request) == :waiver_requested(Owed { charge: none, amount: 50 })
  expect fee_defect([paid(50)], request) is none
}
