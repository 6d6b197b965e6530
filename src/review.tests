import ./linking { all_debts }
import ./rules { Silence }
import ./samples { assessment, day }

fn check_on(filed: Str, silence: Silence?, requested: Str? = "2025-03-03") -> Defect? {
  notice = Notice { ..assessment(), review_requested_on: requested.map(text => day(text)) }
  check(
    Calendar {},
    Review { request_within: :days(30), silence },
    "A",
    notice,
    all_debts,
    day(filed),
  )
}

test "an appeal can't skip the review" {
  silence = Silence { after: :months(6) }
  expect check_on("2026-03-09", silence, none) == :review_not_requested("A")
  expect check_on("2026-03-09", silence, "2025-02-09")
    == :review_before_notice(Dated { notice: "A", on: day("2025-02-09") })
  expect check_on("2026-03-09", silence, "2026-03-10") == :review_pending("A")
}

test "silence opens the way on the day after the authority's time ends" {
  silence = Silence { after: :months(6) }
  expect check_on("2025-09-03", silence) == :review_pending("A")
  expect check_on(each("2025-09-04", "2035-01-01"), silence) is none
}

test "the rules may limit the time to appeal against silence, or not allow it at all" {
  silence = Silence { after: :months(6), appeal_within: :days(30) }
  expect check_on("2025-10-03", silence) is none
  expect check_on("2025-10-04", silence) == :late(Overdue {
    notice: "A",
    act: :appeal,
    acted_on: day("2025-10-04"),
    due: day("2025-10-03"),
  })

  expect check_on("2035-01-01", none) == :review_pending("A")
}
