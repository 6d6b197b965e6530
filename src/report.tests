import ./filing { Challenge, Filing, Notice }
import ./rules { Requirement }
import ./samples { charges, day, delivered, penalty, record_of, sample_rules }

fn sample_record() -> Record {
  record_of([
    ("P", Notice { ..penalty(), years: [2022, 2023] }),
    ("letter", Notice { ..penalty(), kind: "letter", charges: charges([("tax", 900)]) }),
    ("loop", Notice { ..penalty(), replaced_by: ["loop"] }),
  ])
}

fn result_of_citing(cited: [Str]) -> Screening {
  record = sample_record()
  screening.screen(sample_rules(), Filing {
    record,
    challenges: cited.map(id => Challenge { notice: id }),
  })
}

test "the list puts what the appellant can cure first, and says what isn't held up" {
  expect defect_list(result_of_citing(["loop", "X", "P", "X"])).lines() == [
    "List of defects in T",
    "",
    "Please correct these by 2026-03-30:",
    "  1. No notice X is on file. Correct the reference, or supply the notice. (challenges 2, 4)",
    "",
    "A judge will consider these:",
    "  2. The links from notice loop run in a circle. (challenge 1)",
    "",
    "None of this holds up challenge 3.",
  ]
}

test "the report of a valid filing" {
  expect full(sample_record(), result_of_citing(["P"])).lines() == [
    "Screening of T, filed on 2026-03-09",
    "",
    "Challenge 1: register",
    "  Cites: P (penalty for 2022, 2023, issued on 2026-02-10)",
    "  Disputes 500.00 of penalty 23",
    "",
    "Track: small, with 500.00 in dispute",
    "",
    "No defects were found in T.",
  ]
}

test "an id can't forge a line of the report" {
  text = full(sample_record(), result_of_citing(["X\nChallenge 2: register\n"]))
  expect not text.lines().has("Challenge 2: register")
}

test "the report says when the track depends on defective challenges" {
  expect track_lines(result_of_citing(["P", "P", "letter", "X"])) == [
    "Track: standard, with 1,400.00 in dispute",
    "  It would be small if only the registered challenges go ahead.",
    "  It may change, since not every disputed amount is known yet.",
  ]
}

test "the report says that the track may change if only a reminder demands a disputed sum" {
  reminder = Notice { ..penalty(), restates: "P", charges: charges([("penalty 23", 9000)]) }
  result = screening.screen(sample_rules(), Filing {
    record: record_of([("P", penalty()), ("reminder", reminder)]),
    challenges: [Challenge { notice: "reminder" }],
  })

  expect track_lines(result) == [
    "Track: small, with 500.00 in dispute",
    "  It may change, since not every disputed amount is known yet.",
  ]
}

test "a paper that both the filing and each challenge need isn't asked for in the same words" {
  var strict = sample_rules()
  strict.filing_papers = [Requirement { name: "statement" }]
  strict.challenge_papers = [Requirement { name: "statement" }]
  result = screening.screen(strict, Filing {
    record: sample_record(),
    challenges: [Challenge { notice: "P" }],
  })

  expect defect_list(result).lines()[3..] == [
    "  1. Supply the statement for the filing as a whole. (challenge 1)",
    "  2. Supply the statement. (challenge 1)",
  ]
}

test "a deadline after the year 9999 and a total that's too large are put in words" {
  most: filing.Amount = filing.Money.units(Int.max_value())
  notice = Notice {
    ..penalty(),
    charges: charges([("a", most), ("b", 0.01)]),
    deliveries: [delivered("9999-12-30")],
  }

  record = Record {
    ..record_of([("P", notice)]),
    filed_on: day("9999-12-31"),
    screened_on: day("9999-12-31"),
  }

  result = screening.screen(sample_rules(), Filing {
    record,
    challenges: [Challenge { notice: "P" }, Challenge {}],
  })

  text = full(record, result)
  lines = text.lines()
  expect lines.has("  Last day for the appeal, by the receipt: after the year 9999 (in time)")
  expect lines.has("Track: complex, with more than any threshold in dispute")
  expect lines.has("Please correct these:")
}
