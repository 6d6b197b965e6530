import json
import ./filing { Challenge }
import ./results { items, screened }
import ./rules { Rules }
import ./samples { both_years, day, example_rules, filed, recent, record_of, reviewed }
import ./screening { Screening }

fn form() -> Requirement { Requirement { name: "form", needs_signature: true } }

fn defects_of(requirement: Requirement, lodged: [Paper]) -> List<Defect> {
  check(record_of([]), [requirement], lodged, :filing)
}

test "a paper has to be there, and one copy of it signed" {
  wanted = Wanted { paper: "form", subject: :filing, is_curable: true }
  missing = Missing { paper: "form", subject: :filing, is_curable: true, needs_signature: true }
  unsigned = Paper { name: "form" }
  letter = Paper { name: "letter", is_signed: true }
  expect defects_of(form(), [letter]) == [:missing_paper(missing)]
  expect defects_of(form(), [unsigned, letter]) == [:unsigned_paper(wanted)]
  expect defects_of(form(), [unsigned, Paper { name: "form", is_signed: true }]).is_empty()
  expect defects_of(Requirement { name: "form" }, [unsigned]).is_empty()
}

test "the rules say whether a paper can be supplied later" {
  later = Paper { name: "form", is_signed: true, lodged_on: day("2026-03-10") }
  expect defects_of(form(), [later]).is_empty()
  expect defects_of(Requirement { ..form(), is_curable: false }, [later]) is [defect]
    and not defect.is_curable()
}

test "a paper that's required twice needs a signature if either requirement says so" {
  plain = Requirement { name: "form" }
  signed = Requirement { ..form(), is_curable: each(true, false) }
  found = check(record_of([]), each([plain, signed], [signed, plain]), [], :filing)
  expect found.all(defect => defect is :missing_paper(missing) and missing.needs_signature)
  expect Set.of(found.filter(defect => defect.is_curable())).size == 1
}

// The representative has no power of attorney, and the challenge has no statement of grounds.
fn without_papers(registry: Rules) -> Screening {
  var appeal =
    filed([("R", recent("review decision", [("tax", 900)]))], [Challenge { notice: "R" }])
  appeal.record.representative = "Ada Counsel"
  screening.screen(registry, appeal)
}

test "the one request for a missing paper says if it has to be signed" {
  var registry = example_rules()
  if each(false, true) {
    registry.filing_papers.push(Requirement { name: "power of attorney" })
  }

  result = without_papers(registry)
  expect items(result) == [
    "1. Supply the power of attorney for the filing as a whole, signed. (challenge 1)",
    "2. Supply the statement of grounds. (challenge 1)",
  ]

  expect result.defects.map(item => json.encode(item.defect)) == [
    `{"missing_paper":{"paper":"power of attorney","subject":"filing","is_curable":true,`
      + `"needs_signature":true}}`,
    `{"missing_paper":{"paper":"statement of grounds","subject":"challenge","is_curable":true,`
      + `"needs_signature":false}}`,
  ]
}

test "a paper that's needed for another purpose, or of no representative, asks no signature" {
  var registry = example_rules()
  registry.challenge_papers = [Requirement { name: "power of attorney" }]
  expect items(without_papers(registry))[1] == "2. Supply the power of attorney. (challenge 1)"

  registry = example_rules()
  registry.filing_papers.push(Requirement { name: "power of attorney" })
  expect items(screening.screen(registry, reviewed(both_years)))
    == ["1. Supply the power of attorney for the filing as a whole. (challenges 1, 2, 3, 4)"]
}

test "only a missing paper says in the JSON whether it needs a signature" {
  var appeal = reviewed(both_years)
  appeal.record.papers[0].is_signed = false
  expect screened(appeal).defects.map(item => json.encode(item.defect))
    == [`{"unsigned_paper":{"paper":"appeal form","subject":"filing","is_curable":true}}`]
}
