// Whole filings under the example's rules, and what the appellant reads about each.
import json
import ./filing { Amount, Capacity, Challenge, Filing, History, Notice, Paper, Payment }
import ./results { advice, items, printed, screened }
import ./rules { Requirement, Rules }
import ./samples {
  both_years, charges, citing, day, example_rules, filed, first_year, posted, recent, reminder,
  replaced, reviewed, through_bare_reminder,
}
import ./screening { Screening }

test "a disputed debt that a replacement leaves out goes to a judge" {
  appeal = reviewed(first_year)
  expect advice(appeal) == [:refer, :refer, :register, :register]
  expect items(screened(appeal))
    == [`1. Notice R doesn't say what became of "tax22", which A charged. (challenges 1, 2)`]
  expect printed(appeal).contains("Track: small claims, with 8,000.00 in dispute\n  It may change")
  expect json.encode(screened(appeal).defects[0].defect)
    == `{"debt_left_out":{"notice":"R","earlier":"A","charge":"tax22"}}`
}

test "a replacement cancels a debt by listing it at 0.00" {
  appeal = reviewed(first_year + [("tax22", 0)])
  expect advice(appeal) == [:register, :register, :register, :register]
  expect printed(appeal).ends_with("with 8,000.00 in dispute\n\nNo defects were found in T.\n")
}

fn amended_and_reviewed(amended: [(Text, Amount)]) -> Filing {
  filed(
    [
      ("A", replaced("assessment", "2025-06-02", both_years, "B")),
      ("B", replaced("assessment", "2025-09-01", amended, "R")),
      ("R", recent("review decision", first_year)),
    ],
    [citing("A")],
  )
}

test "the last replaced notice that lists a debt says whether it still stood" {
  expect advice(amended_and_reviewed(first_year + [("tax22", 0)])) == [:register]

  lowered = amended_and_reviewed(first_year + [("tax22", 3000)])
  expect advice(lowered) == [:refer]
  expect items(screened(lowered))
    == [`1. Notice R doesn't say what became of "tax22", which B charged. (challenge 1)`]

  silent = amended_and_reviewed(first_year)
  expect advice(silent) == [:refer]
  expect items(screened(silent))
    == [`1. Notice R doesn't say what became of "tax22", which A charged. (challenge 1)`]
}

// A lists these debts, and B adds 3,000 of tax22, which R leaves out.
fn added_by_amendment(listed: [(Text, Amount)]) -> Filing {
  amended = first_year + [("tax22", 3000)]
  filed(
    [
      ("A", replaced("assessment", "2025-06-02", listed, "B")),
      ("B", replaced("assessment", "2025-09-01", amended, "R")),
      ("R", recent("review decision", first_year)),
    ],
    [citing("A", amended), citing("A")],
  )
}

test "a debt that an amendment charged is left out, even if the cited notice lists it at 0.00" {
  appeal = added_by_amendment(first_year + [("tax22", 0)])
  expect advice(appeal) == [:refer, :refer]
  expect items(screened(appeal))
    == [`1. Notice R doesn't say what became of "tax22", which B charged. (challenges 1, 2)`]
}

test "a debt that's left out is no unknown charge, even if the cited notice doesn't list it" {
  appeal = added_by_amendment(first_year)
  expect advice(appeal) == [:refer, :register]
  expect screened(appeal).outcomes[1].disputed == charges(first_year)
  expect items(screened(appeal))
    == [`1. Notice R doesn't say what became of "tax22", which B charged. (challenge 1)`]
}

test "a debt that a challenge names at 0.00 isn't left out" {
  var appeal = added_by_amendment(first_year + [("tax22", 0)])
  appeal.challenges = [citing("A", first_year + [("tax22", 0)])]
  expect advice(appeal) == [:register]

  appeal.record.notices["A"].charges = charges(first_year)
  expect items(screened(appeal))
    == [`1. Notice R has no charge "tax22". Say which one you dispute. (challenge 1)`]
}

test "citing a reminder that lists no sums doesn't hide a debt that's left out" {
  var appeal = through_bare_reminder(reviewed(first_year), "A", "2025-08-01")
  expect advice(appeal) == [:refer]
  expect printed(appeal).contains("with 8,000.00 in dispute\n  It may change")
  expect items(screened(appeal))
    == [`1. Notice R doesn't say what became of "tax22", which A charged. (challenge 1)`]

  appeal.challenges = [citing("M", first_year)]
  expect advice(appeal) == [:register] and screened(appeal).assignment.total == 8000

  cancelling = reviewed(first_year + [("tax22", 0), ("pen", 500)])
  appeal = through_bare_reminder(cancelling, "A", "2025-08-01")
  expect advice(appeal) == [:register] and screened(appeal).assignment.total == 8500
}

// R charges 10,000 of tax21. M1, M2 and so on are reminders of it that demand these sums, and each
// replaces the one before. The challenge cites M1.
fn reissued(demands: [Amount?]) -> Filing {
  decision = posted("review decision", "2026-02-10", [("tax21", 10000)])
  var appeal = filed([("R", decision)], [citing("M1")])
  for at, demand in demands {
    var notice = reminder(["2026-02-20", "2026-02-25", "2026-03-02"][at], "R", [])
    if demand is some(sum) { notice.charges["tax21"] = sum }
    if at + 1 < demands.size { notice.replaced_by = ["M{at + 2}"] }
    appeal.record.notices["M{at + 1}"] = notice
  }

  appeal
}

test "a sum that only reminders demand goes to a judge, even if the cited one was reissued" {
  appeal = each(
    reissued([10400, 10400]),
    reissued([10400, 10000.01]),
    reissued([10400, none]),
    reissued([10400, 10000, 10400]),
  )

  expect advice(appeal) == [:refer] and screened(appeal).assignment.total == 10000
  expect items(screened(appeal))
    == [`1. Notice M1 demands more for "tax21" than the decision that it repeats. (challenge 1)`]
}

test "a reissued reminder may lower the demand, but never raises it" {
  var modest = reissued([10400, 10400])
  modest.challenges = [citing("M1", [("tax21", 10000)])]
  appeal =
    each(modest, reissued([10400, 10000]), reissued([10400, 10000, none]), reissued([10000, 10400]))
  expect advice(appeal) == [:register] and screened(appeal).assignment.total == 10000
}

test "a reminder that's reissued after the filing doesn't lower the demand" {
  var appeal = reissued([10400, 10000])
  appeal.record.notices["M2"].issued_on = day("2026-03-11")
  expect advice(appeal) == [:refer]
}

// D collects the debts of R and S, and adds 400 to the first. The one challenge cites M, which is a
// reminder of D that lists nothing.
fn overdemanded() -> Filing {
  demand = Notice {
    ..posted("demand", "2026-03-02", [("tax21", 8400), ("tax22", 1000)]),
    by_debt: Map.of_pairs([
      ("tax21", History { restates: "R" }),
      ("tax22", History { restates: "S" }),
    ]),
  }

  filed(
    [
      ("R", recent("review decision", [("tax21", 8000)])),
      ("S", recent("review decision", [("tax22", 1000)])),
      ("D", demand),
      ("M", reminder("2026-03-04", "D", [])),
    ],
    [citing("M")],
  )
}

test "only the cited notice's own demand is a defect" {
  var appeal = overdemanded()
  expect advice(appeal) == [:register, :register] and screened(appeal).assignment.total == 9000

  appeal.challenges = [citing("D")]
  expect advice(appeal) == [:refer, :register]
  expect items(screened(appeal))
    == [`1. Notice D demands more for "tax21" than the decision that it repeats. (challenge 1.1)`]
}

test "a later reminder's demand still keeps a part from being dropped" {
  var appeal = overdemanded()
  appeal.record.notices["R"].charges["tax21"] = 0
  expect advice(appeal) == [:refer, :register]
  expect items(screened(appeal))
    == ["1. Notice R charges nothing that the appellant disputes. (challenge 1.1)"]
}

test "if a reminder replaces a decision, the one that it repeats may lower the sum" {
  var appeal = filed(
    [
      ("R", recent("review decision", [("tax21", 10000)])),
      ("A", replaced("assessment", "2025-06-02", [("tax21", 10400)], "M")),
      ("M", reminder("2026-03-02", "R", [("tax21", 10400)])),
    ],
    [citing("A")],
  )

  expect advice(appeal) == [:register] and screened(appeal).outcomes[0].decision == "R"
  expect screened(appeal).assignment.total == 10000

  appeal.challenges = [citing("M")]
  expect advice(appeal) == [:refer]
  expect items(screened(appeal))
    == [`1. Notice M demands more for "tax21" than the decision that it repeats. (challenge 1)`]
}

test "a debt that's left out is called an excess only above what a replaced notice listed" {
  var appeal = reissued([10000, 10000])
  appeal.record.notices["M1"].charges["fee"] = 25
  appeal.record.notices["M2"].charges["fee"] = each<Amount>(0, 25)
  expect items(screened(appeal))
    == [`1. Notice R doesn't say what became of "fee", which M1 charged. (challenge 1)`]

  appeal = through_bare_reminder(reviewed(first_year), "A", "2025-08-01")
  appeal.record.notices["M"].charges = charges([("tax21", 8000), ("tax22", 7400)])
  expect screened(appeal).outcomes[0].defects is [:undecided_demand(_), :debt_left_out(_)]
}

test "a debt that's left out needs no prepayment, and hides no other defect" {
  appeal = filed(
    [
      ("P0", replaced("penalty", "2026-02-10", [("pen", 1000)], "P")),
      ("P", recent("penalty", [("other", 200)])),
    ],
    [citing("P0")],
  )

  expect items(screened(appeal)) == [
    "1. Notice P charges nothing that the appellant disputes. (challenge 1)",
    `2. Notice P doesn't say what became of "pen", which P0 charged. (challenge 1)`,
  ]
}

// Challenge 1 cites a penalty that was replaced, and challenge 2 cites its replacement.
fn unpaid_penalty() -> Filing {
  filed(
    [
      ("P0", replaced("penalty", "2026-02-10", [("pen", 1000)], "P")),
      ("P", recent("penalty", [("pen", 1000)])),
    ],
    [citing("P0"), citing("P")],
  )
}

fn hardship() -> Paper { Paper { name: "hardship application" } }

const outstanding: Str = "the 100.00 that is outstanding of the prepayment on pen."

test "a hardship application counts under the cited notice or the challenge, and for no other" {
  var appeal = unpaid_penalty()
  if each(true, false) {
    appeal.record.notices["P0"].papers.push(hardship())
  } else {
    appeal.challenges[0].papers.push(hardship())
  }

  expect advice(appeal) == [:refer, :correct]
  expect items(screened(appeal)) == [
    "1. Pay {outstanding} (challenge 2)",
    "2. The appellant asks to be excused from paying {outstanding} (challenge 1)",
  ]
}

test "a hardship application among the filing's papers counts for all, until the screening" {
  var appeal = unpaid_penalty()
  appeal.record.papers.push(hardship())
  expect advice(appeal) == [:refer, :refer]

  appeal.record.papers[1].lodged_on = day("2026-03-14")
  expect items(screened(appeal)) == ["1. Pay {outstanding} (challenges 1, 2)"]
}

test "a request to waive the fee counts only among the filing's papers" {
  var appeal = reviewed(both_years)
  request = Paper { name: "fee waiver application" }
  appeal.record.fee_payments = []
  appeal.record.notices["R"].papers.push(request)
  appeal.challenges[0].papers.push(request)
  expect advice(appeal) == [:correct, :correct, :correct, :correct]

  appeal.record.papers.push(request)
  expect advice(appeal) == [:refer, :refer, :refer, :refer]
}

// The one challenge cites P, and nothing has been prepaid.
fn large_penalty(issued_on: Str = "2026-02-20") -> Filing {
  filed([("P", posted("penalty", issued_on, [("pen", 300000)]))], [citing("P")])
}

const large_request: Str =
  "Pay the 30,000.00 that is outstanding of the prepayment on pen. (challenge 1)"

test "no prepayment is asked on a decision that has been replaced since the filing" {
  var appeal = large_penalty()
  appeal.record.notices["P"].replaced_by = ["P2"]
  appeal.record.notices["P2"] = posted("penalty", "2026-03-11", [("pen", each<Amount>(0, 300000))])
  if each(false, true) { appeal.record.papers.push(hardship()) }
  expect items(screened(appeal))
    == ["1. Notice P was replaced by P2 after the appeal was filed. (challenge 1)"]
  expect screened(appeal).assignment.track == "complex"
}

test "no prepayment is asked on someone else's decision, except of one who acts for them" {
  var appeal = large_penalty()
  appeal.record.notices["P"].addressees = ["Bob"]
  var of_heir = copy appeal
  of_heir.record.capacities = [Capacity { name: "heir", person: "Bob" }]
  expect items(screened(of_heir))
    == ["1. Supply the grant of probate to act for Bob. (challenge 1)", "2. {large_request}"]

  var strict = example_rules()
  strict.capacities["heir"][0].is_curable = false
  expect items(screening.screen(strict, of_heir))[0] == "1. {large_request}"

  if each(false, true) { appeal.record.papers.push(hardship()) }
  expect items(screened(appeal)) == [
    "1. Notice P isn't addressed to the appellant, or to anyone they may act for. (challenge 1)",
  ]
  expect screened(appeal).assignment.track == "complex"
}

test "a late appeal is still asked for its prepayment" {
  appeal = large_penalty("2026-01-05")
  expect advice(appeal) == [:refer] and items(screened(appeal))[0] == "1. {large_request}"
}

// Each of these penalties on the debt pen has its own challenge.
fn penalties_of(sums: [Amount], paid: Amount) -> Filing {
  notices: List<(Text, Notice)> = sums.map(sum => ("P{sum}", recent("penalty", [("pen", sum)])))
  var appeal = filed(notices, notices.map(((id, _)) => citing(id)))
  appeal.record.payments["pen"] = [Payment { amount: paid, on: day("2026-03-09") }]
  appeal
}

test "two requests for a prepayment on one debt say that one payment meets both" {
  expect items(screened(penalties_of([1000, 1600], 30))) == [
    "1. Pay the 70.00 that is outstanding of the prepayment on pen. "
      + "One payment of 130.00 meets every request for pen. (challenge 1)",
    "2. Pay the 130.00 that is outstanding of the prepayment on pen. "
      + "One payment of 130.00 meets every request for pen. (challenge 2)",
  ]

  appeal = penalties_of([1000, 1600], 100)
  expect advice(appeal) == [:register, :correct]
  expect items(screened(appeal))
    == ["1. Pay the 60.00 that is outstanding of the prepayment on pen. (challenge 2)"]
}

test "a decision that has been replaced adds no request for one payment to meet" {
  appeal = filed(
    [
      ("P", recent("penalty", [("pen", 1000)])),
      ("Q", Notice { ..recent("penalty", [("pen", 1600)]), replaced_by: ["Q2"] }),
      ("Q2", posted("penalty", "2026-03-11", [("pen", 1600)])),
    ],
    [citing("P"), citing("Q")],
  )

  expect screened(appeal).assignment.total == 1600
  expect items(screened(appeal)) == [
    "1. Pay {outstanding} (challenge 1)",
    "2. Notice Q was replaced by Q2 after the appeal was filed. (challenge 2)",
  ]
}

test "a sum that a judge may waive is no request for payment" {
  var appeal = penalties_of([20000, 90000, 10000], 0)
  appeal.challenges[1].papers.push(hardship())
  expect items(screened(appeal)) == [
    "1. Pay the 2,000.00 that is outstanding of the prepayment on pen. "
      + "One payment of 2,000.00 meets every request for pen. (challenge 1)",
    "2. Pay the 1,000.00 that is outstanding of the prepayment on pen. "
      + "One payment of 2,000.00 meets every request for pen. (challenge 3)",
    "3. The appellant asks to be excused from paying the 9,000.00 that is outstanding of the "
      + "prepayment on pen. (challenge 2)",
  ]
}

// The representative has no power of attorney, and the challenge has no statement of grounds.
fn without_papers(registry: Rules) -> Screening {
  var appeal =
    filed([("R", recent("review decision", [("tax", 900)]))], [Challenge { notice: "R" }])
  appeal.record.representative = "Ada Counsel"
  screening.screen(registry, appeal)
}

test "the one request for a missing paper says if it has to be signed" {
  var registry = example_rules()
  if each(false, true) {
    registry.filing_papers.push(Requirement { name: "power of attorney" })
  }

  result = without_papers(registry)
  expect items(result) == [
    "1. Supply the power of attorney for the filing as a whole, signed. (challenge 1)",
    "2. Supply the statement of grounds. (challenge 1)",
  ]

  expect result.defects.map(item => json.encode(item.defect)) == [
    `{"missing_paper":{"paper":"power of attorney","subject":"filing","is_curable":true,`
      + `"needs_signature":true}}`,
    `{"missing_paper":{"paper":"statement of grounds","subject":"challenge","is_curable":true,`
      + `"needs_signature":false}}`,
  ]
}

test "a paper that's needed for another purpose, or of no representative, asks no signature" {
  var registry = example_rules()
  registry.challenge_papers = [Requirement { name: "power of attorney" }]
  expect items(without_papers(registry))[1] == "2. Supply the power of attorney. (challenge 1)"

  registry = example_rules()
  registry.filing_papers.push(Requirement { name: "power of attorney" })
  expect items(screening.screen(registry, reviewed(both_years)))
    == ["1. Supply the power of attorney for the filing as a whole. (challenges 1, 2, 3, 4)"]
}

test "only a missing paper says in the JSON whether it needs a signature" {
  var appeal = reviewed(both_years)
  appeal.record.papers[0].is_signed = false
  expect screened(appeal).defects.map(item => json.encode(item.defect))
    == [`{"unsigned_paper":{"paper":"appeal form","subject":"filing","is_curable":true}}`]
}

test "a blank citation is the same as none" {
  appeal = filed(
    [("R", recent("review decision", [("tax", 900)]))],
    [citing(""), citing("  "), citing(none), citing("R")],
  )

  expect advice(appeal) == [:correct, :correct, :correct, :register]
  expect items(screened(appeal))
    == ["1. Identify the decision that you challenge. (challenges 1, 2, 3)"]
  expect printed(appeal).count("ask for correction\n  Cites no notice\n") == 3
}
