// Compares the library with the model in model.tests, and reads its printed draft back. Only the
// wording of each defect is taken from the library.
import time { Date }
import ./cases {
  Change, Division, Entry, Tie, Variation, build, chain_of, divided, model_rules, varied,
  with_entry,
}
import ./defects { Defect }
import ./filing { Amount, Challenge, Filing, Money, Notice, Paper }
import ./model {
  expected_outcomes, expected_total, expected_track, expected_warnings, is_for_appellant, last_day,
  with_fee,
}
import ./report
import ./rules { Rules }
import ./samples { charges, plus }
import ./screening { Outcome, screen }
import ./wording

// Nothing says in which order a challenge has its defects.
fn in_any_order(outcome: Outcome) -> Outcome {
  Outcome { ..outcome, defects: outcome.defects.sorted_by(defect => "{defect}") }
}

// Reads the printed draft back, as the heading and the words of each numbered line.
fn entries_of(draft: Str) -> List<(Text, Text)> {
  var entries = List<(Text, Text)>(), heading = ""
  for line in draft.lines() {
    if line.starts_with(" ") {
      words = line.strip_prefix("  {entries.size + 1}. ") else panic("lines are numbered in order")
      entries.push((heading, words))
    } else {
      heading = line
    }
  }

  entries
}

fn number_of(outcome: Outcome) -> Text {
  "{outcome.label.challenge}" + (outcome.label.part.map(number => ".{number}") else "")
}

fn naming(outcomes: [Outcome], is_named: fn(Outcome) -> Bool) -> Text {
  var numbers = List<Text>()
  for outcome in outcomes {
    if is_named(outcome) { numbers.push(number_of(outcome)) }
  }

  (if numbers.size == 1 { "challenge " } else { "challenges " }) + numbers.join(", ")
}

fn words_for(defect: Defect, found: [Defect]) -> Text {
  words = wording.describe(defect)
  :unpaid(owed) = defect else return words
  debt = owed.charge else return words
  sums = found.filter_map(each => {
    if each is :unpaid(other) and other.charge == debt { other.amount } else { none }
  })

  [_, .., largest] = sums.sorted() else return words
  "{words} One payment of {largest.text().with_commas()} meets every request for {debt}."
}

fn expect_draft(draft: Str, outcomes: [Outcome], correct_by: Date) {
  found = Set.of(outcomes.flat_map(outcome => outcome.defects)).keys()
  entries: List<(Text, Text)> = found.map(defect => {
    heading: Text = if is_for_appellant(defect) {
      "Please correct these by {correct_by}:"
    } else {
      "A judge will consider these:"
    }

    (heading, "{words_for(defect, found)} ({naming(outcomes, each => each.defects.has(defect))})")
  })

  expect entries_of(draft).sorted() == entries.sorted()

  // To its reader, two defects in the same words would be one defect listed twice.
  expect Set.of(found.map(defect => wording.describe(defect))).size == found.size

  explained: List<Text> = outcomes.filter_map(outcome => {
    "Challenge {number_of(outcome)} concerns {(try outcome.debts).join(", ")}."
  })

  if found.size > 0 and explained.size > 0 {
    expect draft.split_text("\n\n").get(1) == explained.join("\n")
  } else {
    expect not draft.contains("concerns")
  }

  is_mixed = found.size > 0 and outcomes.any(each => each.defects.is_empty())
  expect draft.lines().filter(line => line.starts_with("None of")).join("\n")
    == if is_mixed {
      "None of this holds up {naming(outcomes, each => each.defects.is_empty())}."
    } else {
      ""
    }
}

fn expect_agreement(registry: Rules, appeal: Filing) {
  result = screen(registry, appeal)
  var outcomes = List<Outcome>()
  for at, challenge in appeal.challenges {
    outcomes += expected_outcomes(registry, appeal.record, challenge, at + 1)
  }

  outcomes = with_fee(registry, appeal.record, outcomes)
  expect result.outcomes.map(in_any_order) == outcomes.map(in_any_order)

  expect result.assignment.total == expected_total(outcomes)
  expect result.assignment.track == expected_track(registry, outcomes)
  registered = outcomes.filter(outcome => outcome.defects.is_empty())
  expect result.track_of_registered
    == if registered.is_empty() { none } else { expected_track(registry, registered) }

  found = outcomes.flat_map(outcome => outcome.defects)
  correct_by = last_day(registry, appeal.record.screened_on, registry.correct_within)
  expect result.correct_by == if found.any(is_for_appellant) { correct_by } else { none }

  draft = report.defect_list(result)
  expect_draft(draft, outcomes, correct_by)
  expect report.full(appeal.record, result).ends_with("\n\n{draft}")

  warnings = expected_warnings(registry, appeal)
  expect draft.count("also charges") == warnings.size
  expect warnings.is_empty() or draft.ends_with("\n\n" + warnings.join("\n") + "\n")
}

test "the unchanged filing is valid" { expect screen(model_rules(), build([])).defects.is_empty() }

test "every stage of a changing filing agrees with the model" (changes: List<Change>) {
  for count in 0..=changes.size { expect_agreement(model_rules(), build(changes[..count])) }
}

test "the model agrees under other rules, and with other papers and payments" (
  changes: List<Change>,
  variations: List<Variation>,
) {
  for count in 0..=variations.size {
    for base in [changes[..0], changes] {
      case = varied(base, variations[..count])
      expect_agreement(case.rules, case.filing)
    }
  }
}

// Generated changes seldom build a long chain, so this tries every way to list one debt along one.
test "the model agrees on every chain of four notices" {
  var appeal = chain_of([each(Tie.all), each(Tie.all), each(Tie.all)])
  for id in appeal.record.notices.keys() {
    if each<Amount?>(none, 0, 300, 700) is some(sum) {
      appeal.record.notices[id].charges["b"] = sum
    }
  }

  for sum in [0, 500] {
    disputes = charges([("a", 500), ("b", Money(sum))])
    appeal.challenges.push(Challenge { ..appeal.challenges[0], disputes })
  }

  appeal.record.notices["bare"] = Notice {
    ..appeal.record.notices["3"],
    charges: Map(),
    restates: "0",
  }

  appeal.challenges.push(Challenge { ..appeal.challenges[0], notice: "bare" })
  expect_agreement(model_rules(), appeal)
}

test "the model agrees wherever along a chain a waiver is asked for" {
  registry = varied([], [:allow_waivers]).rules
  var appeal = chain_of([each(Tie.all), each(Tie.all), each(Tie.all)])
  appeal.record.payments = Map()
  request = Paper { name: "waiver", lodged_on: plus(appeal.record.screened_on, each(0, 1)) }
  match each(0..9) {
    at if at < 4 => appeal.record.notices["{at}"].papers.push(request)
    at if at < 8 => appeal.challenges[at - 4].papers.push(request)
    else => appeal.record.papers.push(request)
  }

  expect_agreement(registry, appeal)
}

test "the model agrees as notices are divided by debt" (
  changes: List<Change>,
  variations: List<Variation>,
  divisions: List<Division>,
) {
  for count in 1..=divisions.size {
    for base in [varied([], []), varied(changes, []), varied([], variations)] {
      case = divided(base, divisions[..count])
      expect_agreement(case.rules, case.filing)
    }
  }
}

// Generated divisions seldom line up, so this tries many ways to take a second debt through two
// notices with `by_debt`. A challenge cites each notice, and a reminder that lists nothing.
test "the model agrees on every way to lead a debt through two divided notices" {
  var appeal = build([])
  plain = appeal.record.notices["a"]
  first = with_entry(plain, "a", 500, :replaced_by(:b))
  second = with_entry(plain, "a", 500, each(Entry.replaced_by(:c), :emptied))
  onward = each(Entry.replaced_by(:b), :restates(:b), :replaced_by(:c), :restates(:c), :removed)
  appeal.record.notices["a"] = with_entry(first, "b", 500, onward)
  appeal.record.notices["b"] = match each<Entry?>(
    none,
    :removed,
    :replaced_by(:c),
    :restates(:c),
    :restates(:a),
  ) {
    some(entry) => with_entry(second, "b", each<Amount>(0, 300), entry)
    none => second
  }

  appeal.record.notices["c"] = Notice { ..plain, charges: charges([("a", each<Amount>(0, 500))]) }
  if each<Amount?>(none, 0, 300) is some(sum) { appeal.record.notices["c"].charges["b"] = sum }
  appeal.record.notices["bare"] = Notice { ..plain, charges: Map(), restates: "a" }
  for cited in ["a", "bare"] {
    for named in [
      charges([]),
      charges([("x", 1), ("b", 400), ("a", 400)]),
      charges([("a", 1), ("b", 0)]),
    ] {
      appeal.challenges.push(Challenge { ..appeal.challenges[0], notice: cited, disputes: named })
    }
  }

  expect_agreement(model_rules(), appeal)

  appeal.record.notices["since"] = Notice { ..plain, issued_on: appeal.record.screened_on }
  appeal.record.notices["c"].replaced_by = ["since"]
  expect_agreement(model_rules(), appeal)
}

// Notice a sends one debt to b and the other to c. Those may add x and y, and b may pass x on to c.
test "the model agrees on every way for two decisions to add debts" {
  var appeal = build([])
  plain = appeal.record.notices["a"]
  first = with_entry(plain, "a", 500, :replaced_by(:b))
  appeal.record.notices["a"] = with_entry(first, "b", 500, :replaced_by(:c))
  second = Notice { ..plain, charges: charges([("y", 100), ("a", each<Amount>(0, 500))]) }
  onward = each(Entry.replaced_by(:c), :restates(:c), :replaced_by(:lost), :emptied, :removed)
  appeal.record.notices["b"] = with_entry(second, "x", each<Amount>(0, 300), onward)
  appeal.record.notices["c"] = Notice {
    ..plain,
    charges: charges([("x", 200), ("y", 400), ("b", each<Amount>(0, 500))]),
  }

  if each(false, true) {
    appeal.record.notices["since"] = Notice { ..plain, issued_on: appeal.record.screened_on }
    appeal.record.notices["c"].replaced_by = ["since"]
  }

  appeal.record.notices["demand"] = Notice {
    ..plain,
    charges: charges([("x", 200)]),
    restates: "c",
  }

  whole = appeal.challenges[0]
  other = Challenge {
    ..whole,
    notice: each("a", "b", "c", "demand"),
    disputes: each(
      charges([]),
      charges([("b", 1), ("a", 1)]),
      charges([("y", 0)]),
      charges([("z", 1)]),
    ),
  }

  appeal.challenges = each<filing.Challenges>([other], [whole, other], [other, whole])
  expect_agreement(model_rules(), appeal)
}

// Generated fees seldom meet a track that a defective challenge has raised. Here the valid ones
// dispute 0, 500, 1,000 or 1,500, and the others may bring the total up to any track.
test "the model agrees on every mix of fees, payments and defective challenges" {
  var case = varied([], [:allow_waivers])
  for name in ["small", "standard", "complex"] {
    if each<Amount?>(none, 0, 200) is some(sum) { case.rules.fee.by_track[name] = sum }
  }

  edit appeal = case.filing
  for at in 0..each(0..=3) { appeal.challenges[2 - at].papers = [] }
  appeal.record.notices["c"].charges["c"] = each<Amount>(500, 9000)
  appeal.record.fee_payments[0].amount = each<Amount>(0, 50, 200)
  if each(false, true) { appeal.record.papers.push(Paper { name: "waiver" }) }
  expect_agreement(case.rules, appeal)
}

test "challenging everything twice changes neither the track nor the defects" (
  changes: List<Change>,
) {
  appeal = build(changes)
  once = screen(model_rules(), appeal)
  twice = screen(model_rules(), Filing {
    ..appeal,
    challenges: appeal.challenges + appeal.challenges.reversed(),
  })

  expect twice.assignment == once.assignment
  expect twice.defects.map(item => item.defect) == once.defects.map(item => item.defect)
}
