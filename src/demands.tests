// Sums that only reminders demand, under the example's rules.
import ./filing { Filing, History, Notice }
import ./results { advice, items, screened }
import ./samples {
  charges, citing, day, filed, first_year, posted, recent, reminder, replaced, reviewed,
  through_bare_reminder,
}

// R charges 10,000 of tax21. M1, M2 and so on are reminders of it that demand these sums, and each
// replaces the one before. The challenge cites M1.
fn reissued(demands: [Amount?]) -> Filing {
  decision = posted("review decision", "2026-02-10", [("tax21", 10000)])
  var appeal = filed([("R", decision)], [citing("M1")])
  for at, demand in demands {
    var notice = reminder(["2026-02-20", "2026-02-25", "2026-03-02"][at], "R", [])
    if demand is some(sum) { notice.charges["tax21"] = sum }
    if at + 1 < demands.size { notice.replaced_by = ["M{at + 2}"] }
    appeal.record.notices["M{at + 1}"] = notice
  }

  appeal
}

test "a sum that only reminders demand goes to a judge, even if the cited one was reissued" {
  appeal = each(
    reissued([10400, 10400]),
    reissued([10400, 10000.01]),
    reissued([10400, none]),
    reissued([10400, 10000, 10400]),
  )

  expect advice(appeal) == [:refer] and screened(appeal).assignment.total == 10000
  expect items(screened(appeal))
    == [`1. Notice M1 demands more for "tax21" than the decision that it repeats. (challenge 1)`]
}

test "a reissued reminder may lower the demand, but never raises it" {
  var modest = reissued([10400, 10400])
  modest.challenges = [citing("M1", [("tax21", 10000)])]
  appeal =
    each(modest, reissued([10400, 10000]), reissued([10400, 10000, none]), reissued([10000, 10400]))
  expect advice(appeal) == [:register] and screened(appeal).assignment.total == 10000
}

test "a reminder that's reissued after the filing doesn't lower the demand" {
  var appeal = reissued([10400, 10000])
  appeal.record.notices["M2"].issued_on = day("2026-03-11")
  expect advice(appeal) == [:refer]
}

// D collects the debts of R and S, and adds 400 to the first. The one challenge cites M, which is a
// reminder of D that lists nothing.
fn overdemanded() -> Filing {
  demand = Notice {
    ..posted("demand", "2026-03-02", [("tax21", 8400), ("tax22", 1000)]),
    by_debt: Map.of_pairs([
      ("tax21", History { restates: "R" }),
      ("tax22", History { restates: "S" }),
    ]),
  }

  filed(
    [
      ("R", recent("review decision", [("tax21", 8000)])),
      ("S", recent("review decision", [("tax22", 1000)])),
      ("D", demand),
      ("M", reminder("2026-03-04", "D", [])),
    ],
    [citing("M")],
  )
}

test "only the cited notice's own demand is a defect" {
  var appeal = overdemanded()
  expect advice(appeal) == [:register, :register] and screened(appeal).assignment.total == 9000

  appeal.challenges = [citing("D")]
  expect advice(appeal) == [:refer, :register]
  expect items(screened(appeal))
    == [`1. Notice D demands more for "tax21" than the decision that it repeats. (challenge 1.1)`]
}

test "a later reminder's demand still keeps a part from being dropped" {
  var appeal = overdemanded()
  appeal.record.notices["R"].charges["tax21"] = 0
  expect advice(appeal) == [:refer, :register]
  expect items(screened(appeal))
    == ["1. Notice R charges nothing that the appellant disputes. (challenge 1.1)"]
}

test "if a reminder replaces a decision, the one that it repeats may lower the sum" {
  var appeal = filed(
    [
      ("R", recent("review decision", [("tax21", 10000)])),
      ("A", replaced("assessment", "2025-06-02", [("tax21", 10400)], "M")),
      ("M", reminder("2026-03-02", "R", [("tax21", 10400)])),
    ],
    [citing("A")],
  )

  expect advice(appeal) == [:register] and screened(appeal).outcomes[0].decision == "R"
  expect screened(appeal).assignment.total == 10000

  appeal.challenges = [citing("M")]
  expect advice(appeal) == [:refer]
  expect items(screened(appeal))
    == [`1. Notice M demands more for "tax21" than the decision that it repeats. (challenge 1)`]
}

test "a debt that's left out is called an excess only above what a replaced notice listed" {
  var appeal = reissued([10000, 10000])
  appeal.record.notices["M1"].charges["fee"] = 25
  appeal.record.notices["M2"].charges["fee"] = each<Amount>(0, 25)
  expect items(screened(appeal))
    == [`1. Notice R doesn't say what became of "fee", which M1 charged. (challenge 1)`]

  appeal = through_bare_reminder(reviewed(first_year), "A", "2025-08-01")
  appeal.record.notices["M"].charges = charges([("tax21", 8000), ("tax22", 7400)])
  expect screened(appeal).outcomes[0].defects is [:undecided_demand(_), :debt_left_out(_)]
}
