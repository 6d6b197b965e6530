import json
import ./samples { day }

fn office() -> Calendar {
  Calendar {
    closed_weekdays: [:saturday, :sunday],
    holidays: Set.of([day("2026-04-03"), day("2026-04-06")]),
  }
}

test "the day of the event isn't counted, and the last day is" {
  deadline = office().deadline(day("2026-02-02"), :days(30))
  expect deadline == day("2026-03-04")
  expect meets(deadline, day("2026-03-04"))
  expect not meets(deadline, day("2026-03-05"))
}

test "a deadline moves past weekends and holidays" {
  expect office().deadline(day("2026-02-05"), :days(30)) == day("2026-03-09")
  expect office().deadline(day("2026-03-03"), :months(1)) == day("2026-04-07")
  expect Calendar { closed_weekdays: [:friday] }.deadline(day("2026-03-05"), :days(1))
    == day("2026-03-07")
}

test "a period of months ends on the last day of a shorter month" {
  expect office().deadline(day("2024-01-31"), :months(1)) == day("2024-02-29")
  expect office().deadline(day("2024-12-31"), :months(2)) == day("2025-02-28")
}

test "a deadline beyond the calendar is never missed" {
  expect office().deadline(day("9999-12-31"), :days(0)) == day("9999-12-31")
  expect office().deadline(day("9999-12-31"), :days(1)) is none
  expect office()
      .deadline(day("2026-01-01"), each(Period.days(Int.max_value()), :months(Int.max_value())))
    is none
  expect meets(none, day("9999-12-31"))
}

test "a calendar needs an open weekday" {
  week = `["monday","tuesday","wednesday","thursday","friday","saturday","sunday"]`
  expect json.decode<Calendar>("\{\"closed_weekdays\":{week}}") fails json.Error { .. }
  expect json.decode<Period>(`{"months":2}`) == :months(2)
  expect json.decode<Period>(`{"days":-1}`) fails json.Error { .. }
}
