import ./filing { Capacity, Filing, Paper, Payment }
import ./results { advice, items, screened }
import ./samples {
  charges, citing, day, example_rules, filed, paid, penalty, posted, recent, record_of, replaced,
}
import ./screening

test "a prepayment is a share of each disputed charge, and another charge's money doesn't count" {
  rule = Prepayment { percent: 10, waiver_paper: "hardship" }
  notice = Notice { ..penalty(), charges: charges([("a", 100.01), ("b", 200), ("c", 900)]) }
  record = Record {
    ..record_of([]),
    payments: Map.of_pairs([("a", [paid(10)]), ("b", [paid(200)])]),
  }

  disputed = charges([("a", 5), ("b", 200)])
  owed = Owed { charge: "a", amount: 0.01 }
  expect check_shares(rule, record, notice, disputed, false) == [:unpaid(owed)]
  expect check_shares(rule, record, notice, disputed, true) == [:waiver_requested(owed)]
}

test "the share of the largest charge doesn't overflow" {
  most: Amount = Money.units(Int.max_value())
  expect share(most, 100) == most
}

// Challenge 1 cites a penalty that was replaced, and challenge 2 cites its replacement.
fn unpaid_penalty() -> Filing {
  filed(
    [
      ("P0", replaced("penalty", "2026-02-10", [("pen", 1000)], "P")),
      ("P", recent("penalty", [("pen", 1000)])),
    ],
    [citing("P0"), citing("P")],
  )
}

fn hardship() -> Paper { Paper { name: "hardship application" } }

const outstanding: Str = "the 100.00 that is outstanding of the prepayment on pen."

test "a hardship application counts under the cited notice or the challenge, and for no other" {
  var appeal = unpaid_penalty()
  if each(true, false) {
    appeal.record.notices["P0"].papers.push(hardship())
  } else {
    appeal.challenges[0].papers.push(hardship())
  }

  expect advice(appeal) == [:refer, :correct]
  expect items(screened(appeal)) == [
    "1. Pay {outstanding} (challenge 2)",
    "2. The appellant asks to be excused from paying {outstanding} (challenge 1)",
  ]
}

test "a hardship application among the filing's papers counts for all, until the screening" {
  var appeal = unpaid_penalty()
  appeal.record.papers.push(hardship())
  expect advice(appeal) == [:refer, :refer]

  appeal.record.papers[1].lodged_on = day("2026-03-14")
  expect items(screened(appeal)) == ["1. Pay {outstanding} (challenges 1, 2)"]
}

// The one challenge cites P, and nothing has been prepaid.
fn large_penalty(issued_on: Str = "2026-02-20") -> Filing {
  filed([("P", posted("penalty", issued_on, [("pen", 300000)]))], [citing("P")])
}

const large_request: Str =
  "Pay the 30,000.00 that is outstanding of the prepayment on pen. (challenge 1)"

test "no prepayment is asked on a decision that has been replaced since the filing" {
  var appeal = large_penalty()
  appeal.record.notices["P"].replaced_by = ["P2"]
  appeal.record.notices["P2"] = posted("penalty", "2026-03-11", [("pen", each<Amount>(0, 300000))])
  if each(false, true) { appeal.record.papers.push(hardship()) }
  expect items(screened(appeal))
    == ["1. Notice P was replaced by P2 after the appeal was filed. (challenge 1)"]
  expect screened(appeal).assignment.track == "complex"
}

test "no prepayment is asked on someone else's decision, except of one who acts for them" {
  var appeal = large_penalty()
  appeal.record.notices["P"].addressees = ["Bob"]
  var of_heir = copy appeal
  of_heir.record.capacities = [Capacity { name: "heir", person: "Bob" }]
  expect items(screened(of_heir))
    == ["1. Supply the grant of probate to act for Bob. (challenge 1)", "2. {large_request}"]

  var strict = example_rules()
  strict.capacities["heir"][0].is_curable = false
  expect items(screening.screen(strict, of_heir))[0] == "1. {large_request}"

  if each(false, true) { appeal.record.papers.push(hardship()) }
  expect items(screened(appeal)) == [
    "1. Notice P isn't addressed to the appellant, or to anyone they may act for. (challenge 1)",
  ]
  expect screened(appeal).assignment.track == "complex"
}

test "a late appeal is still asked for its prepayment" {
  appeal = large_penalty("2026-01-05")
  expect advice(appeal) == [:refer] and items(screened(appeal))[0] == "1. {large_request}"
}

// Each of these penalties on the debt pen has its own challenge.
fn penalties_of(sums: [Amount], paid: Amount) -> Filing {
  notices: List<(Text, Notice)> = sums.map(sum => ("P{sum}", recent("penalty", [("pen", sum)])))
  var appeal = filed(notices, notices.map(((id, _)) => citing(id)))
  appeal.record.payments["pen"] = [Payment { amount: paid, on: day("2026-03-09") }]
  appeal
}

test "two requests for a prepayment on one debt say that one payment meets both" {
  expect items(screened(penalties_of([1000, 1600], 30))) == [
    "1. Pay the 70.00 that is outstanding of the prepayment on pen. "
      + "One payment of 130.00 meets every request for pen. (challenge 1)",
    "2. Pay the 130.00 that is outstanding of the prepayment on pen. "
      + "One payment of 130.00 meets every request for pen. (challenge 2)",
  ]

  appeal = penalties_of([1000, 1600], 100)
  expect advice(appeal) == [:register, :correct]
  expect items(screened(appeal))
    == ["1. Pay the 60.00 that is outstanding of the prepayment on pen. (challenge 2)"]
}

test "a decision that has been replaced adds no request for one payment to meet" {
  appeal = filed(
    [
      ("P", recent("penalty", [("pen", 1000)])),
      ("Q", Notice { ..recent("penalty", [("pen", 1600)]), replaced_by: ["Q2"] }),
      ("Q2", posted("penalty", "2026-03-11", [("pen", 1600)])),
    ],
    [citing("P"), citing("Q")],
  )

  expect screened(appeal).assignment.total == 1600
  expect items(screened(appeal)) == [
    "1. Pay {outstanding} (challenge 1)",
    "2. Notice Q was replaced by Q2 after the appeal was filed. (challenge 2)",
  ]
}

test "a sum that a judge may waive is no request for payment" {
  var appeal = penalties_of([20000, 90000, 10000], 0)
  appeal.challenges[1].papers.push(hardship())
  expect items(screened(appeal)) == [
    "1. Pay the 2,000.00 that is outstanding of the prepayment on pen. "
      + "One payment of 2,000.00 meets every request for pen. (challenge 1)",
    "2. Pay the 1,000.00 that is outstanding of the prepayment on pen. "
      + "One payment of 2,000.00 meets every request for pen. (challenge 3)",
    "3. The appellant asks to be excused from paying the 9,000.00 that is outstanding of the "
      + "prepayment on pen. (challenge 2)",
  ]
}
