// Compares the papers that were lodged with those that the rules require.
import ./defects { Defect, Subject, Wanted }
import ./filing { Paper, Record }
import ./rules { Requirement }

pub spec fn are_complete(record: Record, required: [Requirement], lodged: [Paper]) -> Bool {
  every requirement in required {
    any paper in lodged {
      paper.name == requirement.name
        and (paper.is_signed or not requirement.needs_signature)
        and (paper.lodged_on else record.filed_on)
          <= (if requirement.is_curable { record.screened_on } else { record.filed_on })
    }
  }
}

pub fn check(
  record: Record,
  required: [Requirement],
  lodged: [Paper],
  subject: Subject,
) -> List<Defect> {
  claim result.is_empty() == are_complete(record, required, lodged)

  required.filter_map(requirement => check_one(record, requirement, lodged, subject))
}

fn check_one(
  record: Record,
  requirement: Requirement,
  lodged: [Paper],
  subject: Subject,
) -> Defect? {
  cutoff = if requirement.is_curable { record.screened_on } else { record.filed_on }
  copies = lodged.filter(
    paper => paper.name == requirement.name and (paper.lodged_on else record.filed_on) <= cutoff
  )
  wanted = Wanted { paper: requirement.name, subject, is_curable: requirement.is_curable }
  if copies.is_empty() { return :missing_paper(wanted) }
  if requirement.needs_signature and not copies.any(paper => paper.is_signed) {
    return :unsigned_paper(wanted)
  }

  none
}
