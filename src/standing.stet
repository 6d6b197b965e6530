// Tests whether this appellant may challenge a decision.
import ./defects { Defect, any_needs_judge }
import ./filing { Capacity, Notice, Record }
import ./papers
import ./rules { Rules }

pub spec fn has_standing(rules: Rules, record: Record, notice: Notice) -> Bool {
  notice.addressees.has(record.appellant) or any claimed in record.capacities {
    notice.addressees.has(claimed.person)
      and rules.capacities.get(claimed.name) is some(required)
      and papers.are_complete(record, required, claimed.papers)
  }
}

// The appellant has standing, or lacks only papers for it that can still be supplied.
pub spec fn can_show_standing(rules: Rules, record: Record, notice: Notice) -> Bool {
  notice.addressees.has(record.appellant) or any claimed in record.capacities {
    notice.addressees.has(claimed.person)
      and rules.capacities.get(claimed.name) is some(required)
      and not papers.are_beyond_cure(record, required, claimed.papers)
  }
}

// No paper could give the appellant standing against this notice.
pub fn is_stranger(rules: Rules, record: Record, notice: Notice) -> Bool {
  not notice.addressees.has(record.appellant) and record.capacities.all(claimed => {
    not (notice.addressees.has(claimed.person) and rules.capacities.has(claimed.name))
  })
}

pub fn check(rules: Rules, record: Record, id: Str, notice: Notice) -> List<Defect> {
  claim result.is_empty() == has_standing(rules, record, notice)
  claim any_needs_judge(result) == not can_show_standing(rules, record, notice)
  claim (result is [:no_standing(_)]) == is_stranger(rules, record, notice)

  if notice.addressees.has(record.appellant) { return [] }

  // One capacity is enough, so the appellant is held to the one that's nearest to being shown. A
  // defect counts once, or sending a paper that's listed twice could make another one the nearest.
  options = record.capacities.filter_map(claimed => lacking(rules, record, notice, claimed))
  if options.any(found => found.is_empty()) { return [] }
  options.min_by(found => (found.any(defect => not defect.is_curable()), Set.of(found).size))
    else [:no_standing(id)]
}

// Returns none if the capacity gives no right to challenge this notice.
fn lacking(rules: Rules, record: Record, notice: Notice, claimed: Capacity) -> List<Defect>? {
  if not notice.addressees.has(claimed.person) { return none }
  papers.check(
    record,
    try rules.capacities.get(claimed.name),
    claimed.papers,
    :person(claimed.person),
  )
}
