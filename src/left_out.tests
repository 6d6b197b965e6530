// Debts that a decision leaves out, under the example's rules.
import json
import ./filing { Filing }
import ./results { advice, items, printed, screened }
import ./samples {
  both_years, charges, citing, filed, first_year, recent, replaced, reviewed, through_bare_reminder,
}

test "a disputed debt that a replacement leaves out goes to a judge" {
  appeal = reviewed(first_year)
  expect advice(appeal) == [:refer, :refer, :register, :register]
  expect items(screened(appeal))
    == [`1. Notice R doesn't say what became of "tax22", which A charged. (challenges 1, 2)`]
  expect printed(appeal).contains("Track: small claims, with 8,000.00 in dispute\n  It may change")
  expect json.encode(screened(appeal).defects[0].defect)
    == `{"debt_left_out":{"notice":"R","earlier":"A","charge":"tax22"}}`
}

test "a replacement cancels a debt by listing it at 0.00" {
  appeal = reviewed(first_year + [("tax22", 0)])
  expect advice(appeal) == [:register, :register, :register, :register]
  expect printed(appeal).ends_with("with 8,000.00 in dispute\n\nNo defects were found in T.\n")
}

fn amended_and_reviewed(amended: [(Text, Amount)]) -> Filing {
  filed(
    [
      ("A", replaced("assessment", "2025-06-02", both_years, "B")),
      ("B", replaced("assessment", "2025-09-01", amended, "R")),
      ("R", recent("review decision", first_year)),
    ],
    [citing("A")],
  )
}

test "the last replaced notice that lists a debt says whether it still stood" {
  expect advice(amended_and_reviewed(first_year + [("tax22", 0)])) == [:register]

  lowered = amended_and_reviewed(first_year + [("tax22", 3000)])
  expect advice(lowered) == [:refer]
  expect items(screened(lowered))
    == [`1. Notice R doesn't say what became of "tax22", which B charged. (challenge 1)`]

  silent = amended_and_reviewed(first_year)
  expect advice(silent) == [:refer]
  expect items(screened(silent))
    == [`1. Notice R doesn't say what became of "tax22", which A charged. (challenge 1)`]
}

// A lists these debts, and B adds 3,000 of tax22, which R leaves out.
fn added_by_amendment(listed: [(Text, Amount)]) -> Filing {
  amended = first_year + [("tax22", 3000)]
  filed(
    [
      ("A", replaced("assessment", "2025-06-02", listed, "B")),
      ("B", replaced("assessment", "2025-09-01", amended, "R")),
      ("R", recent("review decision", first_year)),
    ],
    [citing("A", amended), citing("A")],
  )
}

test "a debt that an amendment charged is left out, even if the cited notice lists it at 0.00" {
  appeal = added_by_amendment(first_year + [("tax22", 0)])
  expect advice(appeal) == [:refer, :refer]
  expect items(screened(appeal))
    == [`1. Notice R doesn't say what became of "tax22", which B charged. (challenges 1, 2)`]
}

test "a debt that's left out is no unknown charge, even if the cited notice doesn't list it" {
  appeal = added_by_amendment(first_year)
  expect advice(appeal) == [:refer, :register]
  expect screened(appeal).outcomes[1].disputed == charges(first_year)
  expect items(screened(appeal))
    == [`1. Notice R doesn't say what became of "tax22", which B charged. (challenge 1)`]
}

test "a debt that a challenge names at 0.00 isn't left out" {
  var appeal = added_by_amendment(first_year + [("tax22", 0)])
  appeal.challenges = [citing("A", first_year + [("tax22", 0)])]
  expect advice(appeal) == [:register]

  appeal.record.notices["A"].charges = charges(first_year)
  expect items(screened(appeal))
    == [`1. Notice R has no charge "tax22". Say which one you dispute. (challenge 1)`]
}

test "citing a reminder that lists no sums doesn't hide a debt that's left out" {
  var appeal = through_bare_reminder(reviewed(first_year), "A", "2025-08-01")
  expect advice(appeal) == [:refer]
  expect printed(appeal).contains("with 8,000.00 in dispute\n  It may change")
  expect items(screened(appeal))
    == [`1. Notice R doesn't say what became of "tax22", which A charged. (challenge 1)`]

  appeal.challenges = [citing("M", first_year)]
  expect advice(appeal) == [:register] and screened(appeal).assignment.total == 8000

  cancelling = reviewed(first_year + [("tax22", 0), ("pen", 500)])
  appeal = through_bare_reminder(cancelling, "A", "2025-08-01")
  expect advice(appeal) == [:register] and screened(appeal).assignment.total == 8500
}

test "a debt that's left out needs no prepayment, and hides no other defect" {
  appeal = filed(
    [
      ("P0", replaced("penalty", "2026-02-10", [("pen", 1000)], "P")),
      ("P", recent("penalty", [("other", 200)])),
    ],
    [citing("P0")],
  )

  expect items(screened(appeal)) == [
    "1. Notice P charges nothing that the appellant disputes. (challenge 1)",
    `2. Notice P doesn't say what became of "pen", which P0 charged. (challenge 1)`,
  ]
}
