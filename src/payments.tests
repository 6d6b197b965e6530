import ./samples { charges, day, penalty, record_of }

fn paid(amount: Amount, on: Str = "2026-03-09") -> Payment { Payment { amount, on: day(on) } }

fn fee_defect(take fee_payments: List<Payment>, take papers_lodged: List<Paper> = []) -> Defect? {
  check_fee(Fee { amount: 50, waiver_paper: "hardship" }, "small", Record {
    ..record_of([]),
    fee_payments,
    papers: papers_lodged,
  })
}

test "payments add up, until the day of screening" {
  expect fee_defect([paid(20), paid(30, "2026-03-12")]) is none
  expect fee_defect([paid(20), paid(30, "2026-03-13")])
    == :unpaid(Owed { charge: none, amount: 30 })
  expect fee_defect([paid(Money.units(Int.max_value())), paid(1)]) is none
}

test "a request for a waiver needs a judge, unless the money has been paid" {
  request: List<Paper> = [Paper { name: "hardship" }]
  expect fee_defect([], request) == :waiver_requested(Owed { charge: none, amount: 50 })
  expect fee_defect([paid(50)], request) is none
}

test "a prepayment is a share of each disputed charge, and another charge's money doesn't count" {
  rule = Prepayment { percent: 10, waiver_paper: "hardship" }
  notice = Notice { ..penalty(), charges: charges([("a", 100.01), ("b", 200), ("c", 900)]) }
  record = Record {
    ..record_of([]),
    payments: Map.of_pairs([("a", [paid(10)]), ("b", [paid(200)])]),
  }

  disputed = charges([("a", 5), ("b", 200)])
  owed = Owed { charge: "a", amount: 0.01 }
  expect check_prepayment(rule, record, notice, disputed, false) == [:unpaid(owed)]
  expect check_prepayment(rule, record, notice, disputed, true) == [:waiver_requested(owed)]
}

test "the share of the largest charge doesn't overflow" {
  most: Amount = Money.units(Int.max_value())
  expect share(most, 100) == most
}
