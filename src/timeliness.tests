import ./samples { day, delivered, penalty, sample_rules }

fn appeal_on(date: Str) -> Limit {
  Limit { act: :appeal, acted_on: day(date), period: :days(30) }
}

fn lateness_of(
  take deliveries: List<Delivery>,
  filed: Str,
  is_receipt_denied: Bool = false,
) -> Defect? {
  lateness(
    sample_rules(),
    "P",
    Notice { ..penalty(), deliveries, is_receipt_denied },
    appeal_on(filed),
    day(filed),
  )
}

fn overdue(filed: Str, due: Str) -> Overdue {
  Overdue { notice: "P", act: :appeal, acted_on: day(filed), due: day(due) }
}

test "time runs from the deemed day of delivery, even if that's a Saturday" {
  posted = delivered("2026-02-11", "post")
  expect lateness_of([posted], "2026-03-16") is none
  expect lateness_of([posted], "2026-03-17") == :late(overdue("2026-03-17", "2026-03-16"))
}

test "disputed dates matter only if they give different answers" {
  early = delivered("2026-02-10")
  later = delivered("2026-02-17")
  evidence = each<List<Delivery>>([early, later], [later, early], [early, early, later])
  expect lateness_of(evidence, "2026-03-12") is none
  expect lateness_of(evidence, "2026-03-13")
    == :lateness_disputed(overdue("2026-03-13", "2026-03-12"))
  expect lateness_of(evidence, "2026-03-19")
    == :lateness_disputed(overdue("2026-03-19", "2026-03-12"))
  expect lateness_of(evidence, "2026-03-20") == :late(overdue("2026-03-20", "2026-03-19"))
}

test "unsound evidence leaves lateness unclear, unless nothing shows the appeal to be late" {
  sound = delivered("2026-02-10")
  pigeon = delivered("2026-02-17", "pigeon")
  expect lateness_of([sound, pigeon], "2026-03-12") is none
  expect lateness_of([sound, pigeon], "2026-03-13") == :lateness_unclear("P")
  expect lateness_of([delivered("2025-02-10")], "2026-03-12") == :lateness_unclear("P")
}

test "evidence is asked for only if the answer depends on it" {
  expect lateness_of([], "2026-03-12") is none
  expect lateness_of([], "2026-03-13") == :delivery_unproved("P")
}

test "a denial of receipt goes to a judge only if the appeal may be late" {
  evidence = each<List<Delivery>>([], [delivered("2026-02-10")])
  expect lateness_of(evidence, "2026-03-12", is_receipt_denied: true) is none
  expect lateness_of(evidence, "2026-03-13", is_receipt_denied: true) == :receipt_denied("P")
}

test "evidence from before the issue, from the future or by an unknown method is unsound" {
  deliveries: List<Delivery> = [
    delivered("2026-02-09"),
    delivered("2026-02-10"),
    delivered("2026-03-12", "post"),
    delivered("9999-12-31", "post"),
    delivered("2026-02-11", "pigeon"),
  ]

  notice = Notice { ..penalty(), deliveries }
  expect unsound_evidence(sample_rules(), "P", notice, day("2026-03-12")) == [
    :impossible_delivery(Dated { notice: "P", on: day("2026-02-09") }),
    :impossible_delivery(Dated { notice: "P", on: day("9999-12-31") }),
    :unknown_delivery_method(Method { notice: "P", method: "pigeon" }),
  ]

  expect readings(sample_rules(), notice, appeal_on("2026-03-12")).map(found => found.is_in_time)
    == [false, true, true, true]
}
