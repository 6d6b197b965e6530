// Challenges that are screened in parts, under the example's rules.
import json
import ./cases { Change, Division, divided, varied }
import ./filing { Amount, Filing, Payment }
import ./results { draft, items, printed, screen_whole, screened }
import ./samples {
  by, charges, citing, day, delivered, filed, posted, recent, reminder, replaced, second_year_won,
  through_bare_reminder, year_by_year,
}
import ./screening { screen_challenge }

fn set_entry(edit appeal: Filing, id: Str, debt: Str, entry: History?) {
  var by_debt = appeal.record.notices[id].by_debt
  if entry is some(own) { by_debt[debt] = own } else { by_debt.swap_remove(debt) }
  appeal.record.notices[id] = Notice { ..appeal.record.notices[id], by_debt }
}

// Has a line for each outcome, such as "1.1 register R 8000.00".
fn summary(appeal: Filing) -> List<Text> {
  screened(appeal).outcomes.map(outcome => {
    sums = outcome.disputed.map((_, sum) => " {sum}").join("")
    "{outcome.label} {outcome.recommendation.name} {outcome.decision else "unlinked"}{sums}"
  })
}

const both_registered: List<Text> = ["1.1 register R 8000.00", "1.2 register S 6000.00"]

test "each year is registered against its own review decision, and counts once" {
  var appeal = year_by_year()
  appeal.challenges += [citing("S"), citing("A", [("tax22", 500)])]
  expect summary(appeal) == both_registered + ["2 register S 6000.00", "3 register S 500.00"]
  expect printed(appeal).contains("Challenge 1.2: register\n  Cites: A (")
  expect printed(appeal).contains("\nTrack: standard, with 14,000.00 in dispute\n\n")
  expect draft(appeal) == "No defects were found in T.\n"

  encoded = json.encode(screened(appeal))
  expect encoded.contains(`{"label":"1.2","debts":["tax22"],"cited":"A",`)
  expect encoded.contains(`{"label":"3","cited":"A",`)
}

fn second_year_late() -> Filing {
  var appeal = year_by_year()
  appeal.record.notices["S"] = posted("review decision", "2026-02-02", [("tax22", 6000)])
  appeal
}

test "a late year counts toward the track, and doesn't hold up the other" {
  expect summary(second_year_late()) == ["1.1 register R 8000.00", "1.2 refer S 6000.00"]
  expect printed(second_year_late()).contains(
    "Track: standard, with 14,000.00 in dispute\n"
      + "  It would be small claims if only the registered challenges go ahead.\n\n"
  )
}

test "a draft with defects says which debts each numbered part concerns" {
  expect draft(second_year_late()).lines() == [
    "List of defects in T",
    "",
    "Challenge 1.1 concerns tax21.",
    "Challenge 1.2 concerns tax22.",
    "",
    "A judge will consider these:",
    "  1. The appeal against S was lodged on 2026-03-09, after the last day, 2026-03-05. "
      + "(challenge 1.2)",
    "",
    "None of this holds up challenge 1.1.",
  ]
}

test "a debt's id can't forge a line of the draft" {
  var appeal = year_by_year()
  appeal.challenges = [citing("A", [("x\nNo defects", 1), ("tax21", 1)])]
  expect not draft(appeal).contains("\nNo defects")
}

test "the challenge's papers are asked for once, for all of its parts" {
  var appeal = second_year_late()
  appeal.challenges[0].papers = []
  expect items(screened(appeal))[0] == "1. Supply the statement of grounds. (challenges 1.1, 1.2)"
  expect json.encode(screened(appeal)).contains(`"challenges":[1],"labels":["1.1","1.2"]}`)
}

test "a year that hasn't been reviewed has its own request for review, or none" {
  var appeal = year_by_year()
  set_entry(edit appeal, "A", "tax22", History { review_requested_on: day("2025-06-20") })
  expect summary(appeal) == ["1.1 register R 8000.00", "1.2 register A 7000.00"]
  expect screened(appeal).assignment.total == 15000

  set_entry(edit appeal, "A", "tax22", each<History?>(none, History {}))
  expect summary(appeal) == ["1.1 register R 8000.00", "1.2 refer A 7000.00"]
  expect screened(appeal).assignment.total == 15000
  expect items(screened(appeal))
    == ["1. Notice A has to be reviewed first, and no review was requested. (challenge 1.2)"]
}

test "a year whose review decision isn't on file doesn't hold up the other" {
  var appeal = year_by_year()
  set_entry(edit appeal, "A", "tax22", by("X"))
  expect summary(appeal) == ["1.1 register R 8000.00", "1.2 refer unlinked"]
  expect items(screened(appeal))
    == ["1. Notice A refers to X, which isn't on file. (challenge 1.2)"]
  expect printed(appeal).contains("with 8,000.00 in dispute\n  It may change")
}

// The challenge cites D, which collects a penalty's two debts and one year of A.
fn collected() -> Filing {
  var appeal = year_by_year()
  appeal.record.notices["P"] = recent("penalty", [("pen1", 1000), ("pen2", 500)])
  appeal.record.payments["pen2"] = [Payment { amount: 50, on: day("2026-03-09") }]
  appeal.record.notices["D"] = Notice {
    ..posted("demand", "2026-03-02", [("pen1", 1000), ("tax21", 8000), ("pen2", 500)]),
    by_debt: Map.of_pairs([
      ("tax21", History { restates: "A" }),
      ("pen2", History { restates: "P" }),
      ("pen1", History { restates: "P" }),
    ]),
  }

  appeal.challenges = [citing("D")]
  appeal
}

test "a demand's debts go back to their own decisions" {
  appeal = collected()
  expect summary(appeal) == ["1.1 correct P 1000.00 500.00", "1.2 register R 8000.00"]
  expect screened(appeal).outcomes[0].debts == ["pen1", "pen2"]
  expect draft(appeal)
    .contains("\n\nChallenge 1.1 concerns pen1, pen2.\nChallenge 1.2 concerns tax21.\n\n")
  expect items(screened(appeal))
    == ["1. Pay the 100.00 that is outstanding of the prepayment on pen1. (challenge 1.1)"]
  expect printed(appeal).contains("Track: small claims, with 9,500.00 in dispute\n\n")
}

test "parts and their debts come in the order of the challenge's disputes" {
  var appeal = collected()
  appeal.challenges = [citing("D", [("tax21", 1), ("pen2", 2), ("pen1", 3)])]
  expect summary(appeal) == ["1.1 register R 1.00", "1.2 correct P 3.00 2.00"]
  expect screened(appeal).outcomes[1].debts == ["pen2", "pen1"]
}

test "if the cited notice lists nothing, the debts are those of the first notice with by_debt" {
  var appeal = through_bare_reminder(year_by_year(), "A")
  appeal.record.notices["R"].charges["interest"] = 100
  expect summary(appeal) == both_registered
}

// B takes the place of A, which lists these debts, but B has only tax21, which R has reviewed.
fn amended_from(listed: [(Text, Amount)]) -> Filing {
  amended = Notice {
    ..posted("assessment", "2025-09-01", [("tax21", 8000)]),
    by_debt: Map.of_pairs([("tax21", by("R"))]),
  }

  appeal = filed(
    [
      ("A", replaced("assessment", "2025-06-02", listed, "B")),
      ("B", amended),
      ("R", recent("review decision", [("tax21", 8000)])),
    ],
    [citing("A")],
  )

  through_bare_reminder(appeal, "A", "2025-08-01")
}

test "a debt that's left out before the first notice with by_debt doesn't hold up the others" {
  appeal = amended_from([("tax21", 8000), ("tax22", 7000)])
  expect summary(appeal) == ["1.1 register R 8000.00", "1.2 refer B"]
  expect screened(appeal).outcomes[1].debts == ["tax22"]
  expect items(screened(appeal))
    .has(`3. Notice B doesn't say what became of "tax22", which A charged. (challenge 1.2)`)
}

test "debts that were left out come last, in the order first listed, and cancelled ones don't come" {
  var appeal = amended_from([("z", 0), ("cancelled", 1), ("y", 1), ("tax21", 8000)])
  appeal.record.notices["A"].replaced_by = ["A2"]
  appeal.record.notices["A2"] =
    replaced("assessment", "2025-08-15", [("x", 1), ("y", 1), ("z", 1), ("cancelled", 0)], "B")
  expect debts_of(appeal.record, appeal.challenges[0]) == ["tax21", "z", "y", "x"]
}

test "debts share a part only if their entries say the same, however they're written" {
  var appeal = year_by_year()
  appeal.record.notices["R"].charges["tax22"] = 6000
  set_entry(edit appeal, "A", "tax22", History { replaced_by: ["R", "R"] })
  expect summary(appeal) == ["1 register R 8000.00 6000.00"]

  set_entry(edit appeal, "A", "tax22", History {
    ..by("R"),
    review_requested_on: day("2025-06-20"),
  })

  expect summary(appeal) == ["1.1 register R 8000.00", "1.2 register R 6000.00"]

  set_entry(edit appeal, "A", "tax21", none)
  set_entry(edit appeal, "A", "tax22", History {})
  expect summary(appeal) == ["1 refer A 8000.00 7000.00"]
}

test "an unknown charge is a part of its own, for which the notice isn't tested" {
  var appeal = year_by_year()
  appeal.challenges = [citing("A", [("tax12", 8000), ("tax22", 6000)])]
  expect summary(appeal) == ["1.1 correct unlinked", "1.2 register S 6000.00"]
  expect items(screened(appeal))
    == [`1. Notice A has no charge "tax12". Say which one you dispute. (challenge 1.1)`]
  expect printed(appeal).contains("Track: small claims, with 6,000.00 in dispute\n  It may change")

  appeal.challenges = [citing("A", [("tax12", 8000)])]
  expect summary(appeal) == ["1 correct unlinked"]
}

test "unknown charges share a part with each other, and not with a debt that has no entry" {
  var appeal = year_by_year()
  set_entry(edit appeal, "A", "tax22", none)
  appeal.challenges = [citing("A", [("tax12", 1), ("tax22", 2), ("tax13", 3)])]
  expect summary(appeal) == ["1.1 correct unlinked", "1.2 refer A 2.00"]
  expect screened(appeal).outcomes[0].debts == ["tax12", "tax13"]
}

test "a debt that a notice with by_debt leaves out is no unknown charge" {
  var appeal = year_by_year()
  appeal.record.notices["O"] = replaced("assessment", "2025-01-06", [("tax20", 900)], "A")
  appeal.record.notices["first"] = replaced("assessment", "2025-01-02", [("tax21", 1)], "O")
  appeal.challenges = [citing("first", [("tax21", 8000), ("tax20", 900)])]
  expect summary(appeal) == ["1.1 register R 8000.00", "1.2 refer A"]
  expect items(screened(appeal))
    .has(`3. Notice A doesn't say what became of "tax20", which O charged. (challenge 1.2)`)
}

test "a year that the appellant has won is dropped, with any other defect that it has" {
  var appeal = each(year_by_year(), second_year_late())
  appeal.record.notices["S"].charges["tax22"] = 0
  appeal.record.notices["S"].papers = []
  expect summary(appeal) == ["1 register R 8000.00"]
  expect screened(appeal).outcomes[0].debts is none
  expect draft(appeal) == "No defects were found in T.\n"
}

test "the parts that remain are numbered without a gap" {
  var appeal = collected()
  appeal.challenges = [citing("D", [("tax21", 0), ("tax12", 1), ("pen2", 2)])]
  expect summary(appeal) == ["1.1 correct unlinked", "1.2 register P 2.00"]
}

test "if every year is won, each goes to a judge" {
  var appeal = year_by_year()
  appeal.record.notices["R"].charges["tax21"] = 0
  appeal.record.notices["S"].charges["tax22"] = 0
  expect summary(appeal) == ["1.1 refer R", "1.2 refer S"]
  expect items(screened(appeal)) == [
    "1. Notice R charges nothing that the appellant disputes. (challenge 1.1)",
    "2. Notice S charges nothing that the appellant disputes. (challenge 1.2)",
  ]
}

test "a year that its review decision leaves out isn't won" {
  var appeal = year_by_year()
  appeal.record.notices["S"].charges = Map()
  if each(false, true) { appeal = through_bare_reminder(appeal, "A") }
  expect summary(appeal) == ["1.1 register R 8000.00", "1.2 refer S"]
  expect items(screened(appeal)) == [
    "1. Notice S charges nothing that the appellant disputes. (challenge 1.2)",
    `2. Notice S doesn't say what became of "tax22", which A charged. (challenge 1.2)`,
  ]
}

test "a sum that only reminders demand isn't won" {
  var appeal = collected()
  appeal.record.notices["P"].charges = charges([("pen1", 0), ("pen2", 0)])
  if each(false, true) { appeal = through_bare_reminder(appeal, "D") }
  expect summary(appeal) == ["1.1 refer P", "1.2 register R 8000.00"]
}

test "a year that a reissued reminder still demands isn't won" {
  var appeal = second_year_won()
  appeal.record.notices["D"] = Notice {
    ..posted("demand", "2026-02-25", [("tax21", 8000), ("tax22", 400)]),
    by_debt: Map.of_pairs([
      ("tax21", History { restates: "R" }),
      ("tax22", History { ..by("D2"), restates: "S" }),
    ]),
  }

  appeal.record.notices["D2"] = reminder("2026-02-27", "S", [("tax22", 400)])
  appeal.challenges = [citing("D")]
  if each(false, true) { appeal = through_bare_reminder(appeal, "D") }
  expect summary(appeal) == ["1.1 register R 8000.00", "1.2 refer S"]

  appeal.record.notices["D2"].charges["tax22"] = 0
  expect summary(appeal) == ["1 register R 8000.00"]
}

test "conflicting delivery dates go to a judge even for a year that's won" {
  var appeal = second_year_late()
  appeal.record.notices["S"].charges["tax22"] = 0
  appeal.record.notices["S"].deliveries.push(delivered("2026-02-20", "receipt"))
  expect summary(appeal) == ["1.1 register R 8000.00", "1.2 refer S"]
  expect screened(appeal).outcomes[1].defects is [:lateness_disputed(_), :nothing_in_dispute(_)]

  appeal.record.notices["R"].charges["tax21"] = 0
  expect summary(appeal) == ["1.1 refer R", "1.2 refer S"]
}

test "a won year goes to a judge if its decision has been replaced since the filing" {
  var appeal = second_year_won()
  expect summary(appeal) == ["1 register R 8000.00"]
  expect draft(appeal) == "No defects were found in T.\n"

  listed = each<List<(Text, Amount)>>([("tax22", 7000)], [("tax22", 0)], [])
  appeal.record.notices["S2"] = posted("review decision", "2026-03-11", listed)
  appeal.record.notices["S"].replaced_by = ["S2"]
  expect draft(appeal).lines() == [
    "List of defects in T",
    "",
    "Challenge 1.1 concerns tax21.",
    "Challenge 1.2 concerns tax22.",
    "",
    "A judge will consider these:",
    "  1. Notice S was replaced by S2 after the appeal was filed. (challenge 1.2)",
    "  2. Notice S charges nothing that the appellant disputes. (challenge 1.2)",
    "",
    "None of this holds up challenge 1.1.",
  ]

  appeal.record.notices["S"].papers = []
  expect items(screened(appeal))[0] == "1. Supply the copy of the notice for S. (challenge 1.2)"

  appeal.record.notices["R"].charges["tax21"] = 0
  expect summary(appeal) == ["1.1 refer R", "1.2 refer S"]
}

test "a debt keeps the decision and the sum that it would have if it were challenged alone" (
  changes: List<Change>,
  divisions: List<Division>,
) {
  for base in [changes[..0], changes] {
    case = divided(varied(base, []), divisions)
    record = case.filing.record
    for challenge in case.filing.challenges {
      outcomes = screen_challenge(case.rules, record, challenge)
      for debt in debts_of(record, challenge) {
        disputes = charges([(debt, challenge.disputes.get(debt) else 9000)])
        alone = screen_whole(case.rules, record, Challenge { ..challenge, disputes })
        holding = outcomes.filter(outcome => outcome.disputed.has(debt))
        expect holding.map(outcome => (outcome.decision, outcome.disputed[debt]))
          == alone.disputed.map((_, sum) => (alone.decision, sum))
      }
    }
  }
}
