import ./samples { day, record_of }

fn form() -> Requirement { Requirement { name: "form", needs_signature: true } }

fn defects_of(requirement: Requirement, lodged: [Paper]) -> List<Defect> {
  check(record_of([]), [requirement], lodged, :filing)
}

test "a paper has to be there, and one copy of it signed" {
  wanted = Wanted { paper: "form", subject: :filing, is_curable: true }
  missing = Missing { paper: "form", subject: :filing, is_curable: true, needs_signature: true }
  unsigned = Paper { name: "form" }
  letter = Paper { name: "letter", is_signed: true }
  expect defects_of(form(), [letter]) == [:missing_paper(missing)]
  expect defects_of(form(), [unsigned, letter]) == [:unsigned_paper(wanted)]
  expect defects_of(form(), [unsigned, Paper { name: "form", is_signed: true }]).is_empty()
  expect defects_of(Requirement { name: "form" }, [unsigned]).is_empty()
}

test "the rules say whether a paper can be supplied later" {
  later = Paper { name: "form", is_signed: true, lodged_on: day("2026-03-10") }
  expect defects_of(form(), [later]).is_empty()
  expect defects_of(Requirement { ..form(), is_curable: false }, [later]) is [defect]
    and not defect.is_curable()
}

test "a paper that's required twice needs a signature if either requirement says so" {
  plain = Requirement { name: "form" }
  signed = Requirement { ..form(), is_curable: each(true, false) }
  found = check(record_of([]), each([plain, signed], [signed, plain]), [], :filing)
  expect found.all(defect => defect is :missing_paper(missing) and missing.needs_signature)
  expect Set.of(found.filter(defect => defect.is_curable())).size == 1
}
