// Counts procedural periods. A date that is none here lies beyond the year 9999, so it never comes.

pub module

import json { Json }
import time { Date }

pub type Count = Int where it >= 0

pub type Period = days(Count) | months(Count)

pub Period is Json

pub type Weekday = monday | tuesday | wednesday | thursday | friday | saturday | sunday

// The days on which the registry is closed.
pub data Calendar { closed_weekdays: List<Weekday> = [], holidays: Set<Date> = Set() }
  where Weekday.all.any(day => not closed_weekdays.has(day)), "the registry is never open"

pub Calendar is Json

// The day of the event isn't counted. A period of months ends on the day with the same number, or
// on the last day of a month that is too short.
pub fn Period.end(self, event: Date) -> Date? {
  claim if result is some(end) { event.day_number() <= end.day_number() }
  claim if result is some(end) {
    match self {
      :days(count) => time.days_between(event, end) == count
      :months(count) => end.year * 12 + end.month == event.year * 12 + event.month + count
        and end.day == min(event.day, time.days_in_month(end.year, end.month))
    }
  }

  claim (result is none) == match self {
    :days(count) => event.day_number() + count > last_day_number
    :months(count) => event.year * 12 + event.month + count > 9999 * 12 + 12
  }

  match self {
    :days(count) => event.plus_days(count)
    :months(count) => event.plus_months(count)
  }
}

pub fn Calendar.is_closed(self, day: Date) -> Bool {
  claim result == (@holidays.has(day) or @closed_weekdays.has(weekday_of(day)))

  @holidays.has(day) or @closed_weekdays.any(closed => Int(closed) + 1 == day.weekday())
}

// Day 0, 1970-01-01, was a Thursday.
spec fn weekday_of(day: Date) -> Weekday {
  match day.day_number().floor_mod(7) {
    0 => :thursday
    1 => :friday
    2 => :saturday
    3 => :sunday
    4 => :monday
    5 => :tuesday
    else => :wednesday
  }
}

// Returns the last day for an act that is due within `period` of `event`.
pub fn Calendar.deadline(self, event: Date, period: Period) -> Date? {
  // The deadline is the first open day on or after the end of the period.
  claim if result is some(last) {
    not @is_closed(last)
      and period.end(event) is some(end)
      and end.day_number() <= last.day_number()
      and @is_closed_between(end.day_number(), last.day_number())
  }

  claim if result is none and period.end(event) is some(end) {
    @is_closed_between(end.day_number(), last_day_number + 1)
  }

  end = try period.end(event)
  for number in end.day_number()..last_day_number + 1 {
    day = Date.from_day_number(number)
    if not @is_closed(day) { return day }
  }

  none
}

const last_day_number = 2_932_896  // 9999-12-31

spec fn Calendar.is_closed_between(self, first: Int, end: Int) -> Bool {
  every number: time.DayNumber {
    if first <= number < end { @is_closed(Date.from_day_number(number)) }
  }
}

// An act on the last day is in time.
pub fn meets(deadline: Date?, acted_on: Date) -> Bool {
  claim result == not (deadline is some(last) and last.day_number() < acted_on.day_number())

  last = deadline else return true
  acted_on <= last
}

// Nobody loses a day: an act is late exactly if the period had run out, and the registry had been
// open on its last day or on one since.
pub proof fn no_day_is_lost(days: Calendar, event: Date, period: Period, acted_on: Date) {
  claim meets(days.deadline(event, period), acted_on)
    == (period.end(event) is none
      or (period.end(event) is some(end)
        and days.is_closed_between(end.day_number(), acted_on.day_number())))

  // The deadline is the open day that a late act missed.
  prove if days.deadline(event, period) is some(last) {
    not days.is_closed(Date.from_day_number(last.day_number()))
  }
}

// An act that's in time stays so if the period turns out to have begun later.
pub proof fn a_later_start_never_hurts(
  days: Calendar,
  early: Date,
  later: Date,
  period: Period,
  acted_on: Date,
) {
  require early <= later, meets(days.deadline(early, period), acted_on)

  claim meets(days.deadline(later, period), acted_on)

  // Every day that counts against the later start also counts against the early one.
  no_day_is_lost(days, early, period, acted_on)
  no_day_is_lost(days, later, period, acted_on)
}
