// Writes a screening for people to read.

pub module

import printf
import time { Date }
import ./defects { Listed }
import ./filing { Charges, Record }
import ./labels { Label }
import ./prepayments
import ./screening { Outcome, Recommendation, Screening }
import ./timeliness { Reading }
import ./undisputed { Undisputed }
import ./wording

// The registry's view: each challenge, and then the list of defects.
pub fn full(record: Record, result: Screening) -> Text {
  var lines: List<Text> = ["Screening of {record.reference}, filed on {record.filed_on}"]
  for outcome in result.outcomes {
    lines += ["", "Challenge {outcome.label}: {advice(outcome.recommendation)}"]
    lines += details(record, outcome).map(line => "  {line}")
  }

  page(lines + [""] + track_lines(result) + [""]) + defect_list(result)
}

// The draft that goes to the appellant.
pub fn defect_list(screened: Screening) -> Text {
  claim if list_lines(screened) returns lines {
    if warning_lines(screened.undisputed) returns warnings {
      result == page(lines) + page(warnings)
    }
  }

  page(list_lines(screened)) + page(warning_lines(screened.undisputed))
}

fn warning_lines(items: [Undisputed]) -> List<Text> {
  claim if items.size == 0 {
    result.size == 0
  } else {
    result.size == items.size + 1 and result[0] == ""
  }

  claim every at, item in items { result[at + 1] == wording.warning(item) }

  if items.is_empty() { return [] }
  [""] + items.map(item => wording.warning(item))
}

const judge_heading = "A judge will consider these:"

// After its title, the draft has up to four blocks, each after a blank line.
fn list_lines(screened: Screening) -> List<Text> {
  spec to_correct = screened.defects.filter(item => item.is_curable)
  spec to_refer = screened.defects.filter(item => not item.is_curable)
  spec sums = prepayments.covering_sums(screened.defects)
  spec explained = screened.outcomes.filter_map(outcome => explanation(outcome))
  spec second_block = if explained.size == 0 or screened.defects.size == 0 {
    1
  } else {
    explained.size + 2
  }

  spec third_block = if to_correct.size == 0 {
    second_block
  } else {
    second_block + to_correct.size + 2
  }

  spec fourth_block = if to_refer.size == 0 { third_block } else { third_block + to_refer.size + 2 }
  spec has_fourth_block = screened.defects.size > 0
    and any outcome in screened.outcomes { outcome.recommendation is :register }

  // Each defect has one line under its own heading, and the count leaves no room for another.
  claim result.size == if has_fourth_block { fourth_block + 2 } else { fourth_block }
  claim if screened.defects.size > 0 {
    every at, line in explained { result[2 + at] == line }
  }

  claim if to_correct.size > 0 {
    result[second_block + 1] == correction_heading(screened.correct_by)
      and every at, item in to_correct {
        result[second_block + 2 + at] == entry(at + 1, item, sums)
      }
  }

  claim if to_refer.size > 0 {
    result[third_block + 1] == judge_heading and every at, item in to_refer {
      result[third_block + 2 + at] == entry(to_correct.size + at + 1, item, sums)
    }
  }

  if screened.defects.is_empty() { return ["No defects were found in {screened.reference}."] }

  var lines: List<Text> = ["List of defects in {screened.reference}"]
  explanations = screened.outcomes.filter_map(outcome => explanation(outcome))
  if not explanations.is_empty() { lines += [""] + explanations }

  covering = prepayments.covering_sums(screened.defects)
  curable = screened.defects.filter(item => item.is_curable)
  if not curable.is_empty() {
    lines += ["", correction_heading(screened.correct_by)] + numbered(curable, 1, covering)
  }

  for_judge = screened.defects.filter(item => not item.is_curable)
  if not for_judge.is_empty() {
    lines += ["", judge_heading] + numbered(for_judge, curable.size + 1, covering)
  }

  valid = registered_labels(screened.outcomes)
  if not valid.is_empty() { lines += ["", "None of this holds up {challenges(valid)}."] }
  lines
}

fn explanation(outcome: Outcome) -> Text? {
  "Challenge {outcome.label} concerns {comma_list(try outcome.debts)}."
}

fn correction_heading(correct_by: Date?) -> Text {
  time_limit = correct_by.map(last => " by {last}") else ""
  "Please correct these{time_limit}:"
}

fn registered_labels(outcomes: [Outcome]) -> List<Label> {
  claim every named: Label {
    result.has(named) == any outcome in outcomes {
      outcome.label == named and outcome.recommendation is :register
    }
  }

  outcomes.filter_map(outcome => if outcome.recommendation is :register {
    outcome.label
  } else {
    none
  })
}

table advice(recommendation: Recommendation) -> Str {
  :register => "register"
  :correct  => "ask for correction"
  :refer    => "refer to a judge"
}

fn details(record: Record, outcome: Outcome) -> List<Text> {
  cited_id = outcome.cited else return ["Cites no notice"]
  var lines: List<Text> = ["Cites: {describe_notice(record, cited_id)}"]
  if outcome.decision is some(id) and id != cited_id {
    lines.push("Linked to: {describe_notice(record, id)}")
  }

  lines + outcome.readings.map(reading_line) + dispute_lines(outcome.disputed)
}

fn dispute_lines(disputed: Charges) -> List<Text> {
  disputed.map((charge, amount) => "Disputes {amount.text().with_commas()} of {charge}")
}

fn reading_line(reading: Reading) -> Text {
  last_day = reading.deadline.map(last => "{last}") else "after the year 9999"
  answer = if reading.is_in_time { "in time" } else { "late" }
  "Last day for the {wording.act_name(reading.act)}, by {reading.source}: {last_day} ({answer})"
}

fn track_lines(result: Screening) -> List<Text> {
  assigned = result.assignment
  total = assigned.total.map(sum => sum.text().with_commas()) else "more than any threshold"
  var lines: List<Text> = ["Track: {assigned.track}, with {total} in dispute"]
  if result.track_of_registered is some(other) and other != assigned.track {
    lines.push("  It would be {other} if only the registered challenges go ahead.")
  }

  if result.outcomes.any(outcome => outcome.is_amount_unknown()) {
    lines.push("  It may change, since not every disputed amount is known yet.")
  }

  lines
}

fn describe_notice(record: Record, id: Str) -> Text {
  notice = record.notices.get(id) else return "{id} (not on file)"
  years = if notice.years.is_empty() { "" } else { " for " + comma_list(notice.years) }
  "{id} ({notice.kind}{years}, issued on {notice.issued_on})"
}

fn numbered(items: [Listed], first: Int, covering: Charges) -> List<Text> {
  claim result.size == items.size
  claim every at, item in items { result[at] == entry(first + at, item, covering) }

  var lines = List<Text>()
  for at, item in items { lines.push(entry(first + at, item, covering)) }
  lines
}

fn entry(number: Int, item: Listed, covering: Charges) -> Text {
  var words = wording.describe(item.defect)
  if item.defect is :unpaid(owed)
      and owed.charge is some(debt)
      and covering.get(debt) is some(sum) {
    words.add(" {wording.one_payment(debt, sum)}")
  }

  "  {number}. {words} ({challenges(item.labels)})"
}

fn challenges(named: [Label]) -> Text {
  "{if named.size == 1 { "challenge" } else { "challenges" }} {comma_list(named)}"
}

fn comma_list<T: Shown>(items: [T]) -> Text { items.map(item => "{item}").join(", ") }

// Ids come from the appellant's papers, so a line break in one mustn't start a line of its own.
fn page(lines: [Text]) -> Text {
  claim result.bytes == lines.flat_map(line => printf.replace_control_chars(line).bytes + ['\n'])

  var text = ""
  for line in lines { text.add("{printf.replace_control_chars(line)}\n") }
  text
}
