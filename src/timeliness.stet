// Tests an act against a time limit that runs from the delivery of a notice.

pub module

import time { Date }
import ./calendar { Period, meets }
import ./defects { Act, Dated, Defect, Method, Overdue }
import ./filing { Delivery, Notice }
import ./rules { Route, Rules }

// An appeal or a request for review, and the time that was allowed for it.
pub data Limit { act: Act, acted_on: Date, period: Period }

// Returns the limit that the delivery of this notice set running, if there's an act to test by it.
pub fn limit_for(route: Route, notice: Notice, debt: Str?, filed_on: Date) -> Limit? {
  claim match route {
    :within(period) => result is some(limit)
      and limit.act is :appeal
      and limit.acted_on == filed_on
      and limit.period == period
    :after_review(review) => if result is some(limit) {
      limit.act is :review_request
        and notice.review_request(debt) == limit.acted_on
        and limit.period == review.request_within
    } else {
      notice.review_request(debt) is none
    }
    :not_allowed => result is none
  }

  match route {
    :within(period) => Limit { act: :appeal, acted_on: filed_on, period }
    :after_review(review) => Limit {
      act: :review_request,
      acted_on: try notice.review_request(debt),
      period: review.request_within,
    }
    :not_allowed => none
  }
}

// What one piece of delivery evidence implies.
pub data Reading { act: Act, source: Text, deadline: Date?, is_in_time: Bool }

// Returns none if the rules don't know the method of delivery.
pub fn reading(rules: Rules, delivery: Delivery, limit: Limit) -> Reading? {
  claim (result is none) == not rules.deemed_delivery_days.has(delivery.method)
  claim if result is some(found) {
    found.is_in_time
      == (found.deadline is none or (found.deadline is some(last) and limit.acted_on <= last))
  }

  // The period runs from the deemed day of delivery, even if the registry was closed on that day.
  claim if result is some(found) and rules.deemed_delivery_days.get(delivery.method) is some(days) {
    found.act == limit.act
      and found.source == delivery.source
      and if delivery.on.plus_days(days) is some(served) {
        found.deadline == rules.calendar.deadline(served, limit.period)
      } else {
        found.deadline is none
      }
  }

  days = try rules.deemed_delivery_days.get(delivery.method)
  deadline = if delivery.on.plus_days(days) is some(served) {
    rules.calendar.deadline(served, limit.period)
  } else {
    none
  }

  Reading {
    act: limit.act,
    source: delivery.source,
    deadline,
    is_in_time: meets(deadline, limit.acted_on),
  }
}

pub fn readings(rules: Rules, notice: Notice, limit: Limit) -> List<Reading> {
  claim every delivery in notice.deliveries {
    if reading(rules, delivery, limit) is some(found) { result.has(found) }
  }

  claim every found in result {
    any delivery in notice.deliveries { reading(rules, delivery, limit) == found }
  }

  notice.deliveries.filter_map(delivery => reading(rules, delivery, limit))
}

pub spec fn shows_in_time(rules: Rules, delivery: Delivery, limit: Limit) -> Bool {
  reading(rules, delivery, limit) is some(found) and found.is_in_time
}

pub spec fn shows_late(rules: Rules, delivery: Delivery, limit: Limit) -> Bool {
  reading(rules, delivery, limit) is some(found) and not found.is_in_time
}

pub spec fn is_disputed(rules: Rules, notice: Notice, limit: Limit) -> Bool {
  (any delivery in notice.deliveries { shows_in_time(rules, delivery, limit) })
    and (any delivery in notice.deliveries { shows_late(rules, delivery, limit) })
}

// The act is in time by every account of delivery, or if there's none, from the day of issue.
pub spec fn is_timely(rules: Rules, notice: Notice, limit: Limit) -> Bool {
  if notice.deliveries.size == 0 {
    meets(rules.calendar.deadline(notice.issued_on, limit.period), limit.acted_on)
  } else {
    every delivery in notice.deliveries { not shows_late(rules, delivery, limit) }
  }
}

// The appellant can be asked when the notice arrived.
pub spec fn awaits_evidence(notice: Notice) -> Bool {
  notice.deliveries.size == 0 and not notice.is_receipt_denied
}

// The evidence is never weighed here: no source is preferred, and nor is the latest date.
pub fn lateness(rules: Rules, id: Str, notice: Notice, limit: Limit, screened_on: Date) -> Defect? {
  claim (result is none) == is_timely(rules, notice, limit)
  claim if result is some(defect) { defect.is_curable() == awaits_evidence(notice) }
  claim (result is some(:lateness_disputed(_))) == is_disputed(rules, notice, limit)
  claim if any delivery in notice.deliveries { shows_late(rules, delivery, limit) } {
    result is some(defect) and not defect.is_curable()
  }

  claim if notice.deliveries.size > 0
      and every delivery in notice.deliveries { shows_in_time(rules, delivery, limit) } {
    result is none
  }

  claim if result is some(:late(_)) {
    notice.deliveries.size > 0
      and has_sound_evidence(rules, notice, screened_on)
      and every delivery in notice.deliveries { shows_late(rules, delivery, limit) }
  }

  if notice.deliveries.is_empty() { return without_evidence(rules, id, notice, limit) }

  found = readings(rules, notice, limit)
  missed = found.filter_map(each => if each.is_in_time { none } else { each.deadline })
  overdue = Overdue { notice: id, act: limit.act, acted_on: limit.acted_on, due: try missed.max() }
  if found.any(each => each.is_in_time) {
    :lateness_disputed(overdue)
  } else if notice.is_receipt_denied {
    :receipt_denied(id)
  } else if not unsound_evidence(rules, id, notice, screened_on).is_empty() {
    :lateness_unclear(id)
  } else {
    :late(overdue)
  }
}

// No notice arrives before it's issued, so an act that's in time from that day needs no evidence.
fn without_evidence(rules: Rules, id: Str, notice: Notice, limit: Limit) -> Defect? {
  if meets(rules.calendar.deadline(notice.issued_on, limit.period), limit.acted_on) { return none }
  if notice.is_receipt_denied { :receipt_denied(id) } else { :delivery_unproved(id) }
}

pub spec fn has_sound_evidence(rules: Rules, notice: Notice, screened_on: Date) -> Bool {
  every delivery in notice.deliveries {
    rules.deemed_delivery_days.has(delivery.method)
      and notice.issued_on <= delivery.on <= screened_on
  }
}

// Finds evidence that can't be relied on. A mistyped year mustn't make a late appeal look timely.
pub fn unsound_evidence(rules: Rules, id: Str, notice: Notice, screened_on: Date) -> List<Defect> {
  claim result.is_empty() == has_sound_evidence(rules, notice, screened_on)
  claim every defect in result {
    defect is :unknown_delivery_method(_) | :impossible_delivery(_)
  }

  claim every defect in result { not defect.is_curable() }

  var found = List<Defect>()
  for delivery in notice.deliveries {
    if not rules.deemed_delivery_days.has(delivery.method) {
      found.push(:unknown_delivery_method(Method { notice: id, method: delivery.method }))
    }

    if delivery.on < notice.issued_on or delivery.on > screened_on {
      found.push(:impossible_delivery(Dated { notice: id, on: delivery.on }))
    }
  }

  found
}

// Going without evidence never lets in an act that sound evidence could show to be late.
pub proof fn missing_evidence_hides_nothing(
  rules: Rules,
  notice: Notice,
  limit: Limit,
  delivery: Delivery,
) {
  require notice.deliveries.size == 0, is_timely(rules, notice, limit)
  require notice.issued_on <= delivery.on

  claim not shows_late(rules, delivery, limit)

  if rules.deemed_delivery_days.get(delivery.method) is some(days)
      and delivery.on.plus_days(days) is some(served) {
    calendar.a_later_start_never_hurts(
      rules.calendar, notice.issued_on, served, limit.period, limit.acted_on,
    )
  }
}
