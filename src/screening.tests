import ./defects { Missing, NamedCharge, Owed }
import ./filing { Notice, Paper, Payment }
import ./results { screen_whole }
import ./rules { Fee, Prepayment, Requirement }
import ./samples { assessment, charges, day, delivered, penalty, record_of, sample_rules }

fn listed_for(defect: Defect, is_curable: Bool, take challenges: List<Int>) -> Listed {
  Listed {
    defect,
    is_curable,
    challenges,
    labels: challenges.map(challenge => Label { challenge }),
  }
}

test "defective challenges leave a valid one alone, and share one list" {
  record = record_of([("P", penalty()), ("loop", Notice { ..penalty(), replaced_by: ["loop"] })])
  challenges: filing.Challenges = [
    Challenge { notice: "lost" },
    Challenge { notice: "P" },
    Challenge { notice: "loop" },
    Challenge {},
    Challenge { notice: "lost" },
  ]

  result = screen(sample_rules(), Filing { record, challenges })
  expect result.outcomes.map(outcome => outcome.recommendation)
    == [:correct, :register, :refer, :correct, :correct]
  expect result.defects == [
    listed_for(:unknown_notice("lost"), true, [1, 5]),
    listed_for(:circular_links("loop"), false, [3]),
    listed_for(:no_notice_cited, true, [4]),
  ]

  expect result.correct_by == day("2026-03-30")
}

test "another challenge's notice and payments leave a valid one alone" {
  var costly = sample_rules()
  costly.kinds["penalty"].prepayment = Prepayment { percent: 10 }
  valid = Challenge { notice: "P" }
  var record = record_of([("P", penalty())])
  record.payments["penalty 23"] = [Payment { amount: 50, on: day("2026-03-09") }]
  alone = screen(costly, Filing { record, challenges: [valid] }).outcomes[0]
  expect alone.recommendation == :register

  // Each of these is about the same debt, or names the valid notice, or is unpaid.
  record.notices["other"] = each(
    Notice { ..penalty(), charges: charges([("penalty 23", 9000)]) },
    Notice { ..penalty(), charges: charges([("penalty 24", 9000)]) },
    Notice { ..penalty(), replaced_by: ["P", "lost"] },
    Notice { ..penalty(), issued_on: day("2020-01-01"), restates: "P" },
  )
  result = screen(costly, Filing { record, challenges: [Challenge { notice: "other" }, valid] })
  expect result.outcomes[0].recommendation != :register and result.outcomes[1] == alone.under(2)
}

test "a filing with nothing to correct has no time limit for corrections" {
  record = record_of([("P", penalty())])
  result = screen(sample_rules(), Filing { record, challenges: [Challenge { notice: "P" }] })
  expect result.defects.is_empty() and result.correct_by is none
}

test "a challenge is listed once under a defect that it has twice" {
  expect defects.combine([
    Found { label: Label { challenge: 1 }, defects: [:no_notice_cited, :no_notice_cited] },
  ]) == [listed_for(:no_notice_cited, true, [1])]
}

test "a defect that several parts have names each of them, and their challenge once" {
  named: List<Label> = [
    Label { challenge: 1, part: 1 },
    Label { challenge: 1, part: 2 },
    Label { challenge: 3 },
  ]
  expect defects.combine(named.map(label => Found { label, defects: [:no_notice_cited] }))
    == [Listed { defect: :no_notice_cited, is_curable: true, challenges: [1, 3], labels: named }]
}

fn outcome_for(notice: Notice) -> Outcome {
  screen_whole(sample_rules(), record_of([("N", notice)]), Challenge { notice: "N" })
}

test "a kind of notice that the rules bar, or don't know, goes to a judge" {
  expect outcome_for(Notice { ..penalty(), kind: "letter" }).defects == [:not_appealable("N")]
  expect outcome_for(Notice { ..penalty(), kind: "fine" }).defects == [:unknown_kind("fine")]
}

test "a reminder doesn't restart the time to appeal" {
  old_penalty = Notice {
    ..penalty(),
    issued_on: day("2025-01-10"),
    deliveries: [delivered("2025-01-10")],
  }

  record = record_of([("P", old_penalty), ("reminder", Notice { ..penalty(), restates: "P" })])
  outcome = screen_whole(sample_rules(), record, Challenge { notice: "reminder" })
  expect outcome.decision == "P" and outcome.recommendation == :refer
  expect outcome.defects is [:late(_)]
}

test "a mistyped delivery date doesn't get a late appeal registered" {
  notice = Notice {
    ..penalty(),
    issued_on: day("2025-01-10"),
    deliveries: [delivered("2052-01-10")],
  }

  expect outcome_for(notice).recommendation == :refer
}

test "an appeal isn't called late while the delivery evidence is in doubt" {
  // The first has a mistyped year. In the second, the courier's date would be in time.
  notice = each(
    Notice { ..penalty(), deliveries: [delivered("2025-02-10")] },
    Notice {
      ..penalty(),
      issued_on: day("2026-01-02"),
      deliveries: [delivered("2026-01-02"), delivered("2026-03-02", "courier")],
    },
  )

  outcome = outcome_for(notice)
  expect outcome.recommendation == :refer
  expect not outcome.defects.any(defect => defect is :late(_))
}

test "a decision that's dated after its own reminder doesn't get a late appeal registered" {
  reminder = Notice { ..penalty(), issued_on: day("2025-04-01"), restates: "P" }
  record = record_of([("P", penalty()), ("reminder", reminder)])
  outcome = screen_whole(sample_rules(), record, Challenge { notice: "reminder" })
  expect outcome.recommendation == :refer
}

test "a sum that only a reminder demands isn't dropped from the appeal without a judge" {
  demanded =
    each(charges([("penalty 23", 500), ("surcharge", 20000)]), charges([("penalty 23", 20500)]))
  reminder = Notice { ..penalty(), restates: "P", charges: demanded }
  record = record_of([("P", penalty()), ("reminder", reminder)])
  challenge = Challenge { notice: "reminder", disputes: each(demanded, charges([])) }
  expect screen_whole(sample_rules(), record, challenge).recommendation == :refer

  // Whoever disputes only what was decided isn't held up.
  modest = Challenge { notice: "reminder", disputes: penalty().charges }
  expect screen_whole(sample_rules(), record, modest).recommendation == :register
}

test "a reminder may demand what a later decision has since lowered or cancelled" {
  original = Notice {
    ..penalty(),
    charges: charges([("penalty 23", 900), ("interest", 50)]),
    replaced_by: ["P"],
  }

  reminder = Notice { ..original, restates: "old", replaced_by: each<List<filing.Name>>([], ["P"]) }
  lowered = Notice { ..penalty(), charges: charges([("penalty 23", 500), ("interest", 0)]) }
  record = record_of([("old", original), ("reminder", reminder), ("P", lowered)])
  outcome = screen_whole(sample_rules(), record, Challenge { notice: "reminder" })
  expect outcome.recommendation == :register and outcome.disputed == penalty().charges
}

test "a second reminder doesn't make a decision of the first one's surcharge" {
  first = Notice { ..penalty(), restates: "P", charges: charges([("penalty 23", 500), ("fee", 5)]) }
  record = record_of([("P", penalty()), ("1", first), ("2", Notice { ..first, restates: "1" })])
  expect screen_whole(sample_rules(), record, Challenge { notice: "2" }).defects
    == [:undecided_demand(NamedCharge { notice: "2", charge: "fee" })]
}

test "a challenge to a reviewed assessment is timed from the review decision" {
  record = record_of([
    ("A", Notice { ..assessment(), replaced_by: ["R"] }),
    ("R", Notice { ..penalty(), kind: "review decision" }),
  ])

  outcome = screen_whole(sample_rules(), record, Challenge { notice: "A" })
  expect outcome.decision == "R" and outcome.recommendation == :register
  expect outcome_for(assessment()).defects == [:review_not_requested("N")]
}

test "an appeal against silence needs a request for review that was in time" {
  expect outcome_for(Notice { ..assessment(), review_requested_on: day("2025-03-12") }).defects
    .is_empty()

  var notice = Notice { ..assessment(), review_requested_on: day("2025-03-13") }
  expect outcome_for(notice).defects is [:late(overdue)] and overdue.act == :review_request
  notice.deliveries.push(delivered("2025-02-11"))
  expect outcome_for(notice).defects is [:lateness_disputed(_)]
}

fn missing(paper: Str, subject: defects.Subject) -> Defect {
  :missing_paper(Missing { paper, subject, is_curable: true, needs_signature: false })
}

test "papers are needed for the filing, a representative, each challenge and the linked decision" {
  var strict = sample_rules()
  strict.filing_papers = [Requirement { name: "form" }]
  strict.representative_papers = [Requirement { name: "mandate" }]
  strict.challenge_papers = [Requirement { name: "grounds" }]
  strict.kinds["penalty"].papers = [Requirement { name: "copy" }]

  var record = record_of([
    ("old", Notice { ..penalty(), replaced_by: ["P"], papers: [Paper { name: "copy" }] }),
    ("P", penalty()),
  ])

  record.representative = "Ada Counsel"
  expect screen_whole(strict, record, Challenge { notice: "old" }).defects == [
    missing("form", :filing),
    missing("mandate", :filing),
    missing("grounds", :challenge),
    missing("copy", :notice("P")),
  ]

  record.representative = none
  record.papers = [Paper { name: "form" }]
  record.notices["P"].papers = [Paper { name: "copy" }]
  expect screen_whole(strict, record, Challenge {
    notice: "old",
    papers: [Paper { name: "grounds" }],
  }).defects.is_empty()

  expect screen_whole(strict, record, Challenge {}).defects
    == [missing("grounds", :challenge), :no_notice_cited]
}

test "standing is tested against the linked decision" {
  record = record_of([
    ("old", Notice { ..penalty(), replaced_by: ["P"] }),
    ("P", Notice { ..penalty(), addressees: ["Bob"] }),
  ])

  expect screen_whole(sample_rules(), record, Challenge { notice: "old" }).defects
    == [:no_standing("P")]
}

test "two decisions on one debt each ask for their own prepayment, and the larger cures both" {
  var costly = sample_rules()
  costly.kinds["penalty"].prepayment = Prepayment { percent: 10 }
  larger = Notice { ..penalty(), charges: charges([("penalty 23", 800)]) }
  var appeal = Filing {
    record: record_of([("P", penalty()), ("Q", larger)]),
    challenges: [Challenge { notice: "P" }, Challenge { notice: "Q" }],
  }

  expect screen(costly, appeal).defects.map(item => item.defect) == [
    :unpaid(Owed { charge: "penalty 23", amount: 50 }),
    :unpaid(Owed { charge: "penalty 23", amount: 80 }),
  ]

  appeal.record.payments["penalty 23"] = [Payment { amount: 80, on: day("2026-03-09") }]
  expect screen(costly, appeal).defects.is_empty()
}

test "the fee is asked for once, and so is a prepayment that two challenges share" {
  var costly = sample_rules()
  costly.fee = Fee { amount: 50 }
  costly.kinds["penalty"].prepayment = Prepayment { percent: 10 }
  record = record_of([("P", penalty()), ("reminder", Notice { ..penalty(), restates: "P" })])
  result = screen(costly, Filing {
    record,
    challenges: [Challenge { notice: "P" }, Challenge { notice: "reminder" }],
  })

  expect result.defects.map(item => item.defect) == [
    :unpaid(Owed { charge: none, amount: 50 }),
    :unpaid(Owed { charge: "penalty 23", amount: 50 }),
  ]

  expect result.defects.all(item => item.challenges == [1, 2])
}

test "the fee is listed after the filing's papers, and before the challenge's" {
  var strict = sample_rules()
  strict.fee = Fee { amount: 50 }
  strict.filing_papers = [
    Requirement { name: "form" },
    Requirement { name: "id", needs_signature: true },
  ]
  strict.challenge_papers = [Requirement { name: "grounds" }]
  record = Record { ..record_of([]), papers: [Paper { name: "id" }] }
  expect screen_whole(strict, record, Challenge {}).defects
    is [:missing_paper(_), :unsigned_paper(_), :unpaid(_), :missing_paper(_), :no_notice_cited]
}

test "white space cites nothing, even if a notice is on file under it" {
  blank: Text = each("", " \t\r\n", "\u{a0}\u{3000}")
  record = record_of([(blank, penalty())])
  expect screen_whole(sample_rules(), record, Challenge { notice: blank })
    == screen_whole(sample_rules(), record, Challenge {})
}
