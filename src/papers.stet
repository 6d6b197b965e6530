// Compares the papers that were lodged with those that the rules require.
import time { Date }
import ./defects { Defect, Subject, Wanted, any_needs_judge }
import ./filing { Paper, Record }
import ./rules { Requirement }

pub spec fn are_complete(record: Record, required: [Requirement], lodged: [Paper]) -> Bool {
  every requirement in required { is_met(record, requirement, lodged) }
}

// A paper that had to come with the filing didn't, or wasn't signed.
pub spec fn are_beyond_cure(record: Record, required: [Requirement], lodged: [Paper]) -> Bool {
  any requirement in required {
    not requirement.is_curable and not is_met(record, requirement, lodged)
  }
}

pub spec fn is_met(record: Record, requirement: Requirement, lodged: [Paper]) -> Bool {
  any paper in lodged {
    paper.name == requirement.name
      and (paper.is_signed or not requirement.needs_signature)
      and (paper.lodged_on else record.filed_on)
        <= (if requirement.is_curable { record.screened_on } else { record.filed_on })
  }
}

pub fn check(
  record: Record,
  required: [Requirement],
  lodged: [Paper],
  subject: Subject,
) -> List<Defect> {
  claim result.is_empty() == are_complete(record, required, lodged)
  claim any_needs_judge(result) == are_beyond_cure(record, required, lodged)

  required.filter_map(requirement => check_one(record, requirement, lodged, subject))
}

fn check_one(
  record: Record,
  requirement: Requirement,
  lodged: [Paper],
  subject: Subject,
) -> Defect? {
  claim (result is none) == is_met(record, requirement, lodged)
  claim if result is some(defect) { defect.is_curable() == requirement.is_curable }

  cutoff = if requirement.is_curable { record.screened_on } else { record.filed_on }
  found = copies(record, lodged, requirement.name, cutoff)
  wanted = Wanted { paper: requirement.name, subject, is_curable: requirement.is_curable }
  if found.is_empty() { return :missing_paper(wanted) }
  if requirement.needs_signature and not found.any(paper => paper.is_signed) {
    return :unsigned_paper(wanted)
  }

  none
}

// Returns the papers of this name that had been lodged by the cutoff.
pub fn copies(record: Record, lodged: [Paper], name: Str, cutoff: Date) -> List<Paper> {
  lodged.filter(paper => paper.name == name and (paper.lodged_on else record.filed_on) <= cutoff)
}
