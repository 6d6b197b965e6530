import ./defects { Missing }
import ./filing { Paper }
import ./rules { Requirement }
import ./samples { penalty, record_of, sample_rules }

// Ann challenges a penalty that was addressed to Bob and Cy.
fn defects_with(take capacities: List<Capacity>) -> List<Defect> {
  var registry = sample_rules()
  registry.capacities["heir"] = [Requirement { name: "probate" }]
  registry.capacities["guardian"] = [Requirement { name: "order", is_curable: false }]
  check(registry, Record { ..record_of([]), capacities }, "P", Notice {
    ..penalty(),
    addressees: ["Bob", "Cy"],
  })
}

test "any addressee has standing, and a stranger goes to a judge" {
  expect check(sample_rules(), record_of([]), "P", Notice {
    ..penalty(),
    addressees: ["Bob", "Ann"],
  }).is_empty()

  expect defects_with([]) == [:no_standing("P")]
}

test "a capacity counts only if the rules know it and it's held for an addressee" {
  probate: List<Paper> = [Paper { name: "probate" }]
  expect defects_with([Capacity { name: "heir", person: "Bob", papers: probate }]).is_empty()
  expect defects_with([Capacity { name: "heir", person: "Di", papers: probate }])
    == [:no_standing("P")]
  expect defects_with([Capacity { name: "friend", person: "Bob", papers: probate }])
    == [:no_standing("P")]
}

test "of several capacities, the appellant needs to show only the easiest" {
  guardian = Capacity { name: "guardian", person: "Cy" }
  heir = Capacity { name: "heir", person: "Bob" }
  expect defects_with([guardian, heir]) == [
    :missing_paper(Missing {
      paper: "probate",
      subject: :person("Bob"),
      is_curable: true,
      needs_signature: false,
    }),
  ]
  expect defects_with([heir, Capacity { ..guardian, papers: [Paper { name: "order" }] }]).is_empty()
}
