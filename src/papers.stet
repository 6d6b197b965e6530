// Compares the papers that were lodged with those that the rules require.
import time { Date }
import ./defects {
  Defect, Missing, Subject, Wanted, any_about_fee, any_about_prepayment, any_needs_judge,
}
import ./filing { Paper, Record }
import ./rules { Requirement }

pub spec fn are_complete(record: Record, required: [Requirement], lodged: [Paper]) -> Bool {
  every requirement in required { is_met(record, requirement, lodged) }
}

// A paper that had to come with the filing didn't, or wasn't signed.
pub spec fn are_beyond_cure(record: Record, required: [Requirement], lodged: [Paper]) -> Bool {
  any requirement in required {
    not requirement.is_curable and not is_met(record, requirement, lodged)
  }
}

pub spec fn is_met(record: Record, requirement: Requirement, lodged: [Paper]) -> Bool {
  any paper in lodged {
    paper.name == requirement.name
      and (paper.is_signed or not requirement.needs_signature)
      and (paper.lodged_on else record.filed_on)
        <= (if requirement.is_curable { record.screened_on } else { record.filed_on })
  }
}

pub spec fn must_be_signed(required: [Requirement], name: Str) -> Bool {
  any requirement in required { requirement.name == name and requirement.needs_signature }
}

// `required` is all that the rules ask for this subject, and may name a paper more than once.
pub fn check(
  record: Record,
  required: [Requirement],
  lodged: [Paper],
  subject: Subject,
) -> List<Defect> {
  claim result.is_empty() == are_complete(record, required, lodged)
  claim any_needs_judge(result) == are_beyond_cure(record, required, lodged)
  claim not any_about_fee(result), not any_about_prepayment(result)
  claim every defect in result { defect is :missing_paper(_) | :unsigned_paper(_) }
  claim every defect in result {
    if defect is :missing_paper(missing) {
      missing.needs_signature == must_be_signed(required, missing.paper)
    }
  }

  required.filter_map(requirement => check_one(record, requirement, required, lodged, subject))
}

fn check_one(
  record: Record,
  requirement: Requirement,
  required: [Requirement],
  lodged: [Paper],
  subject: Subject,
) -> Defect? {
  claim (result is none) == is_met(record, requirement, lodged)
  claim if result is some(defect) { defect.is_curable() == requirement.is_curable }

  is_curable = requirement.is_curable
  cutoff = if is_curable { record.screened_on } else { record.filed_on }
  found = copies(record, lodged, requirement.name, cutoff)
  if found.is_empty() {
    needs_signature = required.any(each => each.name == requirement.name and each.needs_signature)
    return :missing_paper(Missing { paper: requirement.name, subject, is_curable, needs_signature })
  }

  if requirement.needs_signature and not found.any(paper => paper.is_signed) {
    return :unsigned_paper(Wanted { paper: requirement.name, subject, is_curable })
  }

  none
}

// Returns the papers of this name that had been lodged by the cutoff.
pub fn copies(record: Record, lodged: [Paper], name: Str, cutoff: Date) -> List<Paper> {
  lodged.filter(paper => paper.name == name and (paper.lodged_on else record.filed_on) <= cutoff)
}
