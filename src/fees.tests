// Whole filings under the example's rules, most of them with a fee that depends on the track.
import json
import ./cases { Change, Hundreds, Offset, Variation, varied }
import ./filing { Amount, Challenge, Filing, History, Notice, Paper, Payment }
import ./report
import ./results { advice, items }
import ./samples {
  both_years, charges, citing, day, example_rules, filed, posted, recent, reviewed, year_by_year,
}
import ./screening { Screening, screen, screen_challenge }

const usual_fees: List<(Text, Amount)> = [("standard", 200), ("complex", 500)]

fn rules_with(by_track: [(Text, Amount)]) -> Rules {
  fee = Fee { amount: 50, by_track: charges(by_track), waiver_paper: "fee waiver application" }
  Rules { ..example_rules(), fee }
}

fn at_usual_fees(appeal: Filing) -> Screening { screen(rules_with(usual_fees), appeal) }

// The one challenge cites R, and 50 has been paid.
fn against_review(sum: Amount) -> Filing {
  filed([("R", recent("review decision", [("tax21", sum)]))], [citing("R")])
}

fn paying(take appeal: Filing, amount: Amount, on: Str = "2026-03-13") -> Filing {
  appeal.record.fee_payments.push(Payment { amount, on: day(on) })
  appeal
}

fn unpaid(take appeal: Filing) -> Filing {
  appeal.record.fee_payments = []
  appeal
}

// Such as "standard: 1 register, 2 correct".
fn track_and_advice(result: Screening) -> Text {
  advice = result.outcomes.map(outcome => "{outcome.label} {outcome.recommendation.name}")
  "{result.assignment.track}: {advice.join(", ")}"
}

const pay_standard = "Pay the 150.00 that is outstanding of the filing fee for the standard track."

test "a track with no entry costs the plain amount, and isn't named" {
  appeal = against_review(10_000)
  expect track_and_advice(at_usual_fees(appeal)) == "small claims: 1 register"
  expect report.defect_list(at_usual_fees(appeal)) == "No defects were found in T.\n"

  result = at_usual_fees(unpaid(appeal))
  expect items(result) == ["1. Pay the 50.00 that is outstanding of the filing fee. (challenge 1)"]
  expect json.encode(result.defects[0].defect) == `{"unpaid":{"amount":50.00}}`
}

test "an entry may be 0.00, and is named even if it's the plain amount" {
  appeal = unpaid(against_review(10_000))
  expect track_and_advice(screen(rules_with([("small claims", 0)]), appeal))
    == "small claims: 1 register"
  expect items(screen(rules_with([("small claims", 50)]), appeal)) == [
    "1. Pay the 50.00 that is outstanding of the filing fee for the small claims track. "
      + "(challenge 1)",
  ]
}

test "a cent over the threshold brings the next track's fee" {
  appeal = against_review(10_000.01)
  result = at_usual_fees(appeal)
  expect track_and_advice(result) == "standard: 1 correct"
  expect json.encode(result.defects[0].defect) == `{"unpaid":{"amount":150.00,"track":"standard"}}`
  expect report.defect_list(result).lines() == [
    "List of defects in T",
    "",
    "Please correct these by 2026-04-07:",
    "  1. {pay_standard} (challenge 1)",
  ]

  expect screen_challenge(rules_with(usual_fees), appeal.record, appeal.challenges[0])
    == result.outcomes
}

test "payments toward a track's fee count until the day of screening" {
  appeal = against_review(10_000.01)
  expect track_and_advice(at_usual_fees(paying(appeal, 150))) == "standard: 1 register"
  expect items(at_usual_fees(paying(appeal, 149.99))) == [
    "1. Pay the 0.01 that is outstanding of the filing fee for the standard track. (challenge 1)",
  ]
  expect at_usual_fees(paying(appeal, 150, "2026-03-14")) == at_usual_fees(appeal)
}

test "challenges share one fee, and a debt that two dispute counts once toward it" {
  var appeal = against_review(6000)
  appeal.record.notices["S"] = recent("review decision", [("tax22", 6000)])
  appeal.challenges.push(citing("S"))
  expect track_and_advice(at_usual_fees(appeal)) == "standard: 1 correct, 2 correct"
  expect items(at_usual_fees(appeal)) == ["1. {pay_standard} (challenges 1, 2)"]

  appeal.challenges[1] = citing("R")
  expect track_and_advice(at_usual_fees(appeal)) == "small claims: 1 register, 2 register"
}

test "parts share one fee, and a year that's won adds nothing to it" {
  var appeal = year_by_year()
  expect items(at_usual_fees(appeal)) == ["1. {pay_standard} (challenges 1.1, 1.2)"]

  appeal.record.notices["S"].charges["tax22"] = 0
  expect track_and_advice(at_usual_fees(appeal)) == "small claims: 1 register"
}

test "a request to waive a track's fee needs a judge, unless it has been paid" {
  var appeal = against_review(300_000)
  appeal.record.papers.push(Paper { name: "fee waiver application" })
  result = at_usual_fees(appeal)
  expect track_and_advice(result) == "complex: 1 refer"
  expect items(result) == [
    "1. The appellant asks to be excused from paying the 450.00 that is outstanding of the filing "
      + "fee for the complex track. (challenge 1)",
  ]

  expect json.encode(result.defects[0].defect)
    == `{"waiver_requested":{"amount":450.00,"track":"complex"}}`
  expect track_and_advice(at_usual_fees(paying(appeal, 450))) == "complex: 1 register"
}

test "a late challenge owes its track's fee too" {
  var appeal = against_review(20_000)
  appeal.record.notices["R"] = posted("review decision", "2026-02-02", [("tax21", 20_000)])
  expect track_and_advice(at_usual_fees(appeal)) == "standard: 1 refer"
  expect report.defect_list(at_usual_fees(appeal)).lines() == [
    "List of defects in T",
    "",
    "Please correct these by 2026-04-07:",
    "  1. {pay_standard} (challenge 1)",
    "",
    "A judge will consider these:",
    "  2. The appeal against R was lodged on 2026-03-09, after the last day, 2026-03-05. "
      + "(challenge 1)",
  ]
}

test "an empty by_track is none" {
  expect track_and_advice(screen(rules_with([]), against_review(300_000))) == "complex: 1 register"
}

test "a track that may change has its own fee, and a later screening asks for the rest" {
  var appeal = against_review(20_000)
  appeal.challenges = [citing("mistyped")]
  expect report.full(appeal.record, at_usual_fees(appeal)).contains("  It may change")
  expect at_usual_fees(appeal).defects.map(item => item.defect) == [:unknown_notice("mistyped")]

  appeal.challenges = [citing("R")]
  expect items(at_usual_fees(appeal)) == ["1. {pay_standard} (challenge 1)"]
}

test "a total that's too large to state has the top track's fee" {
  var appeal = against_review(filing.Money.units(Int.max_value()))
  appeal.record.notices["R"].charges["tax22"] = 0.01
  expect items(at_usual_fees(appeal)) == [
    "1. Pay the 450.00 that is outstanding of the filing fee for the complex track. (challenge 1)",
  ]
}

// Challenge 1 is valid, and its 8,000 is a small claim. Challenge 2 cites S, and is late.
fn beside_late_one(sum: Amount) -> Filing {
  var appeal = against_review(8000)
  appeal.record.notices["S"] = posted("review decision", "2026-02-02", [("tax22", sum)])
  appeal.challenges.push(citing("S"))
  appeal
}

test "a defective challenge raises the fee, but doesn't hold up a valid one" {
  result = at_usual_fees(beside_late_one(20_000))
  expect track_and_advice(result) == "standard: 1 register, 2 refer"
  expect result.track_of_registered == "small claims"
  expect items(result)[0] == "1. {pay_standard} (challenge 2)"
  expect report.defect_list(result).ends_with("\nNone of this holds up challenge 1.\n")
}

test "a defective part doesn't hold up a valid one, even with a request for a waiver" {
  var appeal = year_by_year()
  appeal.record.notices["S"].papers = []
  expect track_and_advice(at_usual_fees(appeal)) == "standard: 1.1 register, 1.2 correct"
  expect items(at_usual_fees(appeal))[0] == "1. {pay_standard} (challenge 1.2)"

  appeal.record.papers.push(Paper { name: "fee waiver application" })
  expect track_and_advice(at_usual_fees(appeal)) == "standard: 1.1 register, 1.2 refer"
}

test "a part that's against someone else's decision still counts toward the track and the fee" {
  var appeal = against_review(8000)
  appeal.record.notices["P"] = Notice {
    ..recent("penalty", [("pen", 300_000)]),
    addressees: ["Bob"],
  }

  appeal.record.notices["D"] = Notice {
    ..posted("demand", "2026-03-02", [("tax21", 8000), ("pen", 300_000)]),
    by_debt: Map.of_pairs([
      ("tax21", History { restates: "R" }),
      ("pen", History { restates: "P" }),
    ]),
  }

  appeal.challenges = [citing("D")]
  result = at_usual_fees(appeal)
  expect result.assignment.total == 308_000
  expect report.defect_list(result).lines() == [
    "List of defects in T",
    "",
    "Challenge 1.1 concerns tax21.",
    "Challenge 1.2 concerns pen.",
    "",
    "Please correct these by 2026-04-07:",
    "  1. Pay the 450.00 that is outstanding of the filing fee for the complex track. "
      + "(challenge 1.2)",
    "",
    "A judge will consider these:",
    "  2. Notice P isn't addressed to the appellant, or to anyone they may act for. "
      + "(challenge 1.2)",
    "",
    "None of this holds up challenge 1.1.",
  ]
}

test "valid challenges are held up until the fee of their own track is paid" {
  var appeal = beside_late_one(300_000)
  appeal.record.notices["U"] = recent("review decision", [("tax23", 8000)])
  appeal.challenges.push(citing("U"))
  words = "that is outstanding of the filing fee for the complex track."
  expect items(at_usual_fees(paying(appeal, 149.99)))[0]
    == "1. Pay the 300.01 {words} (challenges 1, 2, 3)"
  expect items(at_usual_fees(paying(appeal, 150)))[0] == "1. Pay the 300.00 {words} (challenge 2)"
}

test "the assigned track's fee is enough, even if a lower track costs more" {
  registry = rules_with([("small claims", 200)])
  expect track_and_advice(screen(registry, beside_late_one(20_000)))
    == "standard: 1 register, 2 refer"
  expect items(screen(registry, unpaid(beside_late_one(20_000))))[0]
    == "1. Pay the 50.00 that is outstanding of the filing fee. (challenges 1, 2)"
}

test "challenges that are registered by themselves still are when defective ones join them" (
  changes: List<Change>,
  fees: List<(Offset, Hundreds)>,
) {
  case = varied(changes, fees.map(((at, sum)) => Variation.set_track_fee(at, sum)))
  free = Rules { ..case.rules, fee: Fee { amount: 0 } }
  valid = case.filing.challenges.filter(challenge => {
    screen_challenge(free, case.filing.record, challenge).all(own => own.defects.is_empty())
  })

  if valid.is_empty() { return }
  alone = screen(case.rules, Filing { ..case.filing, challenges: valid })
  if alone.defects.is_empty() {
    expect screen(case.rules, case.filing).outcomes.count(outcome => outcome.defects.is_empty())
      == valid.size
  }
}

test "a request to waive the fee counts only among the filing's papers" {
  var appeal = reviewed(both_years)
  request = Paper { name: "fee waiver application" }
  appeal.record.fee_payments = []
  appeal.record.notices["R"].papers.push(request)
  appeal.challenges[0].papers.push(request)
  expect advice(appeal) == [:correct, :correct, :correct, :correct]

  appeal.record.papers.push(request)
  expect advice(appeal) == [:refer, :refer, :refer, :refer]
}
