// Warnings of debts that the appeal doesn't dispute, under the example's rules.
import json
import ./filing { Amount, Filing, Notice }
import ./results { draft, items, printed, screened }
import ./samples { citing, filed, first_year, posted, recent, replaced, second_year_won }
import ./screening { Screening }

// The one challenge cites A, whose review decision adds these debts.
fn adding(added: [(Text, Amount)]) -> Filing {
  filed(
    [
      ("A", replaced("assessment", "2025-06-02", first_year, "R")),
      ("R", recent("review decision", first_year + added)),
    ],
    [citing("A")],
  )
}

const warning: Str = "Notice R also charges 5,000.00 of pen, which this appeal doesn't dispute."

test "a debt that the review decision adds gets one warning, which is no defect" {
  var appeal = adding([("pen", 5000), ("waived", 0)])
  if each(false, true) { appeal.challenges.push(citing("A")) }
  expect draft(appeal).lines() == ["No defects were found in T.", "", warning]
  expect screened(appeal).outcomes.all(outcome => outcome.recommendation is :register)
  expect printed(appeal).contains("\nTrack: small claims, with 8,000.00 in dispute\n\n")
}

test "the warning follows a list of defects" {
  var appeal = adding([("pen", 5000)])
  appeal.challenges[0].papers = []
  expect draft(appeal).lines() == [
    "List of defects in T",
    "",
    "Please correct these by 2026-04-07:",
    "  1. Supply the statement of grounds. (challenge 1)",
    "",
    warning,
  ]
}

test "there's no warning of a debt that any challenge has, or that the cited notice lists" {
  var appeal = adding([("pen", 5000)])
  appeal.challenges = each<filing.Challenges>(
    [citing("A"), citing("R")],
    [citing("A"), citing("lost", [("pen", 1)])],
    [citing("A", [("tax21", 8000), ("pen", 0)])],
    [citing("R", [("tax21", 8000)])],
  )

  expect not printed(appeal).contains("also charges")
}

test "a dropped part's decision gives a warning too" {
  var appeal = second_year_won()
  appeal.record.notices["S"].charges["pen"] = 5000
  expect printed(appeal).contains("Challenge 1: register\n")
  expect screened(appeal).outcomes[0].decision == "R"
  expect draft(appeal).lines()
    == ["No defects were found in T.", "", warning.replace("Notice R", "Notice S")]
}

test "warnings go by challenge, and then in the decision's order" {
  var appeal = adding([("pen21", 500), ("int21", 40)])
  appeal.record.notices["A"].charges["tax21"] = 4000
  appeal.record.notices["R"].charges["tax21"] = 4000
  appeal.record.notices["B"] = replaced("assessment", "2025-06-02", [("tax22", 3000)], "S")
  appeal.record.notices["S"] = recent("review decision", [("tax22", 3000), ("pen22", 300)])
  appeal.challenges = [citing("B"), filing.Challenge { notice: "A" }]
  expect screened(appeal).assignment.total == 7000
  expect draft(appeal).lines() == [
    "List of defects in T",
    "",
    "Please correct these by 2026-04-07:",
    "  1. Supply the statement of grounds. (challenge 2)",
    "",
    "None of this holds up challenge 1.",
    "",
    "Notice S also charges 300.00 of pen22, which this appeal doesn't dispute.",
    "Notice R also charges 500.00 of pen21, which this appeal doesn't dispute.",
    "Notice R also charges 40.00 of int21, which this appeal doesn't dispute.",
  ]
}

test "the warning stands even if the debt has been cancelled since the filing" {
  var appeal = adding([("pen", 5000)])
  appeal.record.notices["R"].replaced_by = ["R2"]
  appeal.record.notices["R2"] =
    posted("review decision", "2026-03-11", [("tax21", 8000), ("pen", 0)])
  expect screened(appeal).outcomes.map(outcome => outcome.recommendation) == [:refer]
  expect items(screened(appeal))
    == ["1. Notice R was replaced by R2 after the appeal was filed. (challenge 1)"]
  expect draft(appeal).lines().last() == warning
}

test "the JSON lists the warnings at its top level, and is still read without them" {
  expect json.encode(screened(adding([("pen", 5000)])))
    .ends_with(`,"undisputed":[{"notice":"R","charge":"pen","amount":5000.00}]}`)

  plain = screened(adding([]))
  encoded = json.encode(plain)
  expect encoded.ends_with(`,"undisputed":[]}`)
  expect json.decode<Screening>(encoded.replace(`,"undisputed":[]`, "")) == plain
}

test "a debt's id can't forge a line after its warning" {
  expect draft(adding([("pen\nNo defects", 1)])).lines().size == 3
}
