// The library's entry point. `screen` uses no files and no clock.
import json { Json }
import time { Date }
import ./defects { Defect, Listed }
import ./filing { Challenge, Filing, Notice, Record }
import ./linking
import ./review
import ./rules { Route, Rules }
import ./timeliness { Reading }

// There is no case for rejection, since only a judge may turn an appellant away.
pub type Recommendation = register | correct | refer

pub data Screening {
  reference: Text,
  outcomes: List<Outcome>,  // one for each challenge, in the filing's order
  defects: List<Listed>,
  correct_by: Date?,  // the last day for corrections, if there are any to make
}

pub data Outcome {
  cited: Text?,
  decision: Text? = none,        // the notice that can actually be appealed
  readings: List<Reading> = [],  // the deadline that each piece of delivery evidence implies
  defects: List<Defect>,
  recommendation: Recommendation,
}

pub Screening is Json

pub fn screen(rules: Rules, filing: Filing) -> Screening {
  claim result.outcomes.size == filing.challenges.size
  claim every at, challenge in filing.challenges {
    identical(result.outcomes[at], screen_challenge(rules, filing.record, challenge))
  }

  record = filing.record
  outcomes = filing.challenges.map(challenge => screen_challenge(rules, record, challenge))
  listed = defects.combine(outcomes.map(outcome => outcome.defects))
  correct_by = if listed.any(item => item.is_curable) {
    rules.calendar.deadline(record.screened_on, rules.correct_within)
  } else {
    none
  }

  Screening { reference: record.reference, outcomes, defects: listed, correct_by }
}

// A challenge has the same outcome whatever other challenges are filed with it.
pub proof fn others_never_matter(rules: Rules, a: Filing, in_a: Size, b: Filing, in_b: Size) {
  require identical(a.record, b.record), in_a < a.challenges.size, in_b < b.challenges.size
  require identical(a.challenges[in_a], b.challenges[in_b])

  claim identical(screen(rules, a).outcomes[in_a], screen(rules, b).outcomes[in_b])
}

pub fn screen_challenge(rules: Rules, record: Record, challenge: Challenge) -> Outcome {
  claim result.recommendation == recommend(result.defects)
  claim if result.recommendation is :register {
    result.decision is some(id) and linking.is_in_force(record, id)
  }

  cited = challenge.notice else return unlinked(challenge, :no_notice_cited)
  id = match linking.link(record, cited) {
    :decision(id) => id
    :unlinked(defect) => return unlinked(challenge, defect)
  }

  notice = record.notices[id]
  var found = linking.later_replacements(id, notice), readings = List<Reading>()
  if rules.kinds.get(notice.kind) is some(kind) {
    if barrier(rules, kind.appeal, id, notice, record.filed_on) is some(defect) {
      found.push(defect)
    }

    if timeliness.limit_for(kind.appeal, notice, record.filed_on) is some(limit) {
      readings = timeliness.readings(rules, notice, limit)
      found += timeliness.unsound_evidence(rules, id, notice, record.screened_on)
      if timeliness.lateness(rules, id, notice, limit) is some(defect) { found.push(defect) }
    }
  } else {
    found.push(:unknown_kind(notice.kind))
  }

  Outcome { cited, decision: id, readings, defects: found, recommendation: recommend(found) }
}

// Returns what closes the route to the tribunal, if anything does.
fn barrier(rules: Rules, route: Route, id: Str, notice: Notice, filed_on: Date) -> Defect? {
  match route {
    :within(_) => none
    :after_review(required) => review.check(rules.calendar, required, id, notice, filed_on)
    :not_allowed => :not_appealable(id)
  }
}

fn unlinked(challenge: Challenge, defect: Defect) -> Outcome {
  found: List<Defect> = [defect]
  Outcome { cited: challenge.notice, defects: found, recommendation: recommend(found) }
}

pub fn recommend(found: [Defect]) -> Recommendation {
  claim (result is :register) == found.is_empty()
  claim (result is :refer) == any defect in found { not defect.is_curable() }

  if found.is_empty() {
    :register
  } else if found.all(defect => defect.is_curable()) {
    :correct
  } else {
    :refer
  }
}
