// Finds the decision that a challenge is really against.
import ./defects { Dated, Defect, Link }
import ./filing { Notice, Record }

pub type Target = decision(Text) | unlinked(Defect)

// The notice is on file, had been issued by the day of filing, decides something itself, and hadn't
// been replaced by that day.
pub spec fn is_in_force(record: Record, id: Str) -> Bool {
  record.notices.get(id) is some(notice)
    and notice.issued_on <= record.filed_on
    and notice.restates is none
    and every later in notice.replaced_by {
      record.notices.get(later) is some(replacement) and replacement.issued_on > record.filed_on
    }
}

// Follows a reminder back to its decision, and a decision on to whatever had replaced it.
pub fn link(record: Record, cited: Str) -> Target {
  claim if result is :decision(found) { is_in_force(record, found) and record.notices.has(cited) }
  claim if is_in_force(record, cited) { result is :decision(found) and found == cited }

  // A chain with more steps than there are notices has come back to one of them.
  var id: Text = cited
  for steps in 0..record.notices.size + 1 {
    invariant if is_in_force(record, cited) { id == cited and steps == 0 }
    invariant id == cited or record.notices.has(cited)

    match step(record, id) {
      :follow(next) => id = next
      :arrived => return :decision(id)
      :stuck(defect) => return :unlinked(defect)
    }
  }

  :unlinked(:circular_links(cited))
}

type Step = follow(Text) | arrived | stuck(Defect)

fn step(record: Record, id: Str) -> Step {
  claim (result is :arrived) == is_in_force(record, id)

  notice = record.notices.get(id) else return :stuck(:unknown_notice(id))
  if notice.issued_on > record.filed_on {
    return :stuck(:issued_after_filing(Dated { notice: id, on: notice.issued_on }))
  }

  for later in notice.replaced_by {
    replacement =
      record.notices.get(later) else return :stuck(:missing_link(Link { from: id, to: later }))
    if replacement.issued_on < notice.issued_on {
      return :stuck(:replaced_by_earlier(Link { from: id, to: later }))
    }

    if replacement.issued_on <= record.filed_on {
      if notice.replaced_by.any(other => other != later) { return :stuck(:split_decision(id)) }
      return :follow(later)
    }
  }

  original = notice.restates else return :arrived
  restated =
    record.notices.get(original) else return :stuck(:missing_link(Link { from: id, to: original }))
  if restated.issued_on > notice.issued_on {
    return :stuck(:restates_later(Link { from: id, to: original }))
  }

  :follow(original)
}

// Whether an appeal carries over to a replacement that came after it is a question of law.
pub fn later_replacements(id: Str, in_force: Notice) -> List<Defect> {
  in_force.replaced_by.map(later => Defect.replaced_after_filing(Link { from: id, to: later }))
}
