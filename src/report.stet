// Writes a screening for people to read.
import printf
import ./defects { Listed }
import ./filing { Charges, Record }
import ./screening { Outcome, Recommendation, Screening }
import ./timeliness { Reading }
import ./wording

// The registry's view: each challenge, and then the list of defects.
pub fn full(record: Record, result: Screening) -> Text {
  var lines: List<Text> = ["Screening of {record.reference}, filed on {record.filed_on}"]
  for at, outcome in result.outcomes {
    lines += ["", "Challenge {at + 1}: {advice(outcome.recommendation)}"]
    lines += details(record, outcome).map(line => "  {line}")
  }

  page(lines + [""] + track_lines(result) + [""]) + defect_list(result)
}

// The draft that goes to the appellant.
pub fn defect_list(result: Screening) -> Text {
  if result.defects.is_empty() {
    return page(["No defects were found in {result.reference}."])
  }

  var lines: List<Text> = ["List of defects in {result.reference}"]
  curable = result.defects.filter(item => item.is_curable)
  if not curable.is_empty() {
    time_limit = result.correct_by.map(last => " by {last}") else ""
    lines += ["", "Please correct these{time_limit}:"] + numbered(curable, 1)
  }

  for_judge = result.defects.filter(item => not item.is_curable)
  if not for_judge.is_empty() {
    lines += ["", "A judge will consider these:"] + numbered(for_judge, curable.size + 1)
  }

  var valid = List<Int>()
  for at, outcome in result.outcomes {
    if outcome.recommendation is :register { valid.push(at + 1) }
  }

  if not valid.is_empty() { lines += ["", "None of this holds up {challenges(valid)}."] }
  page(lines)
}

table advice(recommendation: Recommendation) -> Str {
  :register => "register"
  :correct  => "ask for correction"
  :refer    => "refer to a judge"
}

fn details(record: Record, outcome: Outcome) -> List<Text> {
  cited = outcome.cited else return ["Cites no notice"]
  var lines: List<Text> = ["Cites: {label(record, cited)}"]
  if outcome.decision is some(id) and id != cited { lines.push("Linked to: {label(record, id)}") }
  lines + outcome.readings.map(reading_line) + dispute_lines(outcome.disputed)
}

fn dispute_lines(disputed: Charges) -> List<Text> {
  disputed.map((charge, amount) => "Disputes {amount.text().with_commas()} of {charge}")
}

fn reading_line(reading: Reading) -> Text {
  last_day = reading.deadline.map(last => "{last}") else "after the year 9999"
  answer = if reading.is_in_time { "in time" } else { "late" }
  "Last day for the {wording.act_name(reading.act)}, by {reading.source}: {last_day} ({answer})"
}

fn track_lines(result: Screening) -> List<Text> {
  assigned = result.assignment
  total = assigned.total.map(sum => sum.text().with_commas()) else "more than any threshold"
  var lines: List<Text> = ["Track: {assigned.track}, with {total} in dispute"]
  if result.track_of_registered is some(other) and other != assigned.track {
    lines.push("  It would be {other} if only the registered challenges go ahead.")
  }

  if result.outcomes.any(is_amount_unknown) {
    lines.push("  It may change, since not every disputed amount is known yet.")
  }

  lines
}

fn is_amount_unknown(outcome: Outcome) -> Bool {
  outcome.decision is none or outcome.defects.any(defect => defect is :unknown_charge(_))
}

fn label(record: Record, id: Str) -> Text {
  notice = record.notices.get(id) else return "{id} (not on file)"
  years = if notice.years.is_empty() { "" } else { " for " + comma_list(notice.years) }
  "{id} ({notice.kind}{years}, issued on {notice.issued_on})"
}

fn numbered(items: [Listed], first: Int) -> List<Text> {
  var lines = List<Text>()
  for at, item in items {
    lines.push("  {first + at}. {wording.describe(item.defect)} ({challenges(item.challenges)})")
  }

  lines
}

fn challenges(numbers: [Int]) -> Text {
  "{if numbers.size == 1 { "challenge" } else { "challenges" }} {comma_list(numbers)}"
}

fn comma_list(numbers: [Int]) -> Text { numbers.map(number => "{number}").join(", ") }

// Ids come from the appellant's papers, so a line break in one mustn't start a line of its own.
fn page(lines: [Text]) -> Text {
  var text = ""
  for line in lines { text.add("{printf.replace_control_chars(line)}\n") }
  text
}
