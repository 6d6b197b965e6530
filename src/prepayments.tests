import ./samples { charges, paid, penalty, record_of }

test "a prepayment is a share of each disputed charge, and another charge's money doesn't count" {
  rule = Prepayment { percent: 10, waiver_paper: "hardship" }
  notice = Notice { ..penalty(), charges: charges([("a", 100.01), ("b", 200), ("c", 900)]) }
  record = Record {
    ..record_of([]),
    payments: Map.of_pairs([("a", [paid(10)]), ("b", [paid(200)])]),
  }

  disputed = charges([("a", 5), ("b", 200)])
  owed = Owed { charge: "a", amount: 0.01 }
  expect check_shares(rule, record, notice, disputed, false) == [:unpaid(owed)]
  expect check_shares(rule, record, notice, disputed, true) == [:waiver_requested(owed)]
}

test "the share of the largest charge doesn't overflow" {
  most: Amount = Money.units(Int.max_value())
  expect share(most, 100) == most
}
