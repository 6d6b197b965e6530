// Compares the library with a slow, plain account of the rules in SPEC.md and NOTES.md. It starts
// from a valid filing, and makes a few generated changes to it.
import time { Date }
import ./filing { Amount, Challenge, Filing, Notice, Paper, Payment, Record }
import ./rules { Fee, Prepayment, Requirement, Rules }
import ./samples { assessment, charges, day, delivered, penalty, record_of, sample_rules }
import ./screening { Recommendation, screen }

type Id = a | b | c | lost
type KindName = penalty | assessment | letter | fine
type Way = hand | post | pigeon
type Hundreds = Int where 0 <= it <= 9

// Each lies near a boundary, counted from the day of filing.
table When      | days: Int {
  long_ago      | -400
  half_year_ago | -182
  just_late     | -33
  just_in_time  | -32
  recently      | -10
  today         | 0
  tomorrow      | 1
  future        | 9
}

type Change =
  | cite(Id)
  | cite_part(Id, Id, Hundreds)
  | cite_without_grounds(Id)
  | issue(Id, When)
  | deliver(Id, When, Way)
  | deny(Id)
  | set_kind(Id, KindName)
  | request_review(Id, When)
  | supersede(Id, Id)
  | restate(Id, Id)
  | readdress(Id)
  | charge(Id, Id, Hundreds)
  | withhold_fee

fn model_rules() -> Rules {
  var registry = sample_rules()
  registry.challenge_papers = [Requirement { name: "grounds" }]
  registry.fee = Fee { amount: 50 }
  registry.kinds["penalty"].prepayment = Prepayment { percent: 10 }
  registry
}

fn plus(date: Date, days: Int) -> Date { date.plus_days(days) else panic("it's near 2026") }
fn When.date(self) -> Date { plus(day("2026-03-09"), @days) }
fn money(hundreds: Hundreds) -> Amount { filing.Money(hundreds * 100) }

fn citing(id: Id) -> Challenge {
  Challenge { notice: id.name, papers: [Paper { name: "grounds" }] }
}

fn change_notice(edit record: Record, id: Id, change: fn(edit Notice)) {
  if edit record.notices.get(id.name) is some(notice) { change(edit notice) }
}

fn build(changes: [Change]) -> Filing {
  paid: List<Payment> = [Payment { amount: 50, on: day("2026-03-09") }]
  var challenges: List<Challenge> = [citing(:a), citing(:b), citing(:c)]
  var record = record_of([
    ("a", Notice { ..penalty(), charges: charges([("a", 500)]) }),
    (
      "b",
      Notice {
        ..penalty(),
        charges: charges([("b", 500)]),
        issued_on: When.long_ago.date(),
        deliveries: [delivered("2026-02-10")],
      },
    ),
    (
      "c",
      Notice {
        ..assessment(),
        charges: charges([("c", 500)]),
        review_requested_on: day("2025-03-12"),
      },
    ),
  ])

  record.fee_payments = paid
  record.payments = Map.of_pairs([("a", paid), ("b", paid)])
  for change in changes {
    match change {
      :cite(id) => challenges.push(citing(id))
      :cite_part(id, debt, sum) =>
        challenges.push(Challenge { ..citing(id), disputes: charges([(debt.name, money(sum))]) })
      :cite_without_grounds(id) => challenges.push(Challenge { notice: id.name })
      :issue(id, when) => change_notice(edit record, id, notice => notice.issued_on = when.date())
      :deliver(id, when, way) => change_notice(
        edit record,
        id,
        notice => notice.deliveries.push(delivered("{when.date()}", way.name)),
      )
      :deny(id) => change_notice(edit record, id, notice => notice.is_receipt_denied = true)
      :set_kind(id, kind) => change_notice(edit record, id, notice => notice.kind = kind.name)
      :request_review(id, when) =>
        change_notice(edit record, id, notice => notice.review_requested_on = when.date())
      :supersede(id, later) =>
        change_notice(edit record, id, notice => notice.replaced_by.push_unique(later.name))
      :restate(id, original) =>
        change_notice(edit record, id, notice => notice.restates = original.name)
      :readdress(id) => change_notice(edit record, id, notice => notice.addressees = ["Bob"])
      :charge(id, debt, sum) =>
        change_notice(edit record, id, notice => notice.charges[debt.name] = money(sum))
      :withhold_fee => record.fee_payments = []
    }
  }

  Filing { record, challenges }
}

fn past_weekend(date: Date) -> Date {
  if date.weekday() >= 6 { plus(date, 8 - date.weekday()) } else { date }
}

// Returns none if the links can't be followed.
fn decision_for(record: Record, cited: Notice) -> Notice? {
  var notice = cited
  for _ in 0..10 {
    if notice.issued_on > record.filed_on { return none }
    if not notice.replaced_by.all(id => record.notices.has(id)) { return none }
    if notice.replaced_by.any(id => record.notices[id].issued_on <= record.filed_on) {
      next = record.notices[notice.replaced_by[0]]
      if notice.replaced_by.size > 1 or next.issued_on < notice.issued_on { return none }
      notice = next
    } else {
      original = try record.notices.get(notice.restates else return notice)
      if original.issued_on > notice.issued_on { return none }
      notice = original
    }
  }

  none
}

fn disputed_sum(challenge: Challenge, cited: Notice, decision: Notice, debt: Str) -> Amount {
  charged = decision.charges.get(debt) else return 0
  if challenge.disputes.is_empty() {
    return if cited.charges.has(debt) { charged } else { 0 }
  }

  min(challenge.disputes.get(debt) else 0, charged)
}

// Tests the route to the tribunal and the time limits.
fn timing(record: Record, notice: Notice) -> Recommendation {
  var acted_on = record.filed_on
  if notice.kind == "assessment" {
    acted_on = notice.review_requested_on else return :refer
    answer_by = past_weekend(acted_on.plus_months(6) else panic("it's near 2026"))
    if acted_on < notice.issued_on or record.filed_on <= answer_by { return :refer }
  } else if notice.kind != "penalty" {
    return :refer
  }

  for delivery in notice.deliveries {
    if delivery.method == "pigeon" or not notice.issued_on <= delivery.on <= record.screened_on {
      return :refer
    }

    if acted_on > past_weekend(plus(delivery.on, if delivery.method == "post" { 33 } else { 30 })) {
      return :refer
    }
  }

  if notice.deliveries.size > 0 or acted_on <= past_weekend(plus(notice.issued_on, 30)) {
    return :register
  }

  if notice.is_receipt_denied { :refer } else { :correct }
}

fn expected(record: Record, challenge: Challenge) -> Recommendation {
  cited = record.notices.get(challenge.notice else return :correct) else return :correct
  decision = decision_for(record, cited) else return :refer
  debts =
    Id.all.map(id => id.name).filter(debt => disputed_sum(challenge, cited, decision, debt) > 0)
  is_misnamed = challenge.disputes.any(
    (debt, _) => not cited.charges.has(debt) and not decision.charges.has(debt)
  )
  if decision.replaced_by.size > 0 or decision.addressees != ["Ann"] { return :refer }
  if timing(record, decision) is :refer or (debts.is_empty() and not is_misnamed) { return :refer }

  is_unpaid = record.fee_payments.is_empty()
    or (decision.kind == "penalty"
      and debts.any(debt => not record.payments.has(debt) or decision.charges[debt] > 500))
  if is_unpaid or is_misnamed or challenge.papers.is_empty() {
    :correct
  } else {
    timing(record, decision)
  }
}

fn expected_total(appeal: Filing) -> filing.Money {
  var total: filing.Money = 0
  for debt in Id.all {
    sums = appeal.challenges.filter_map(challenge => {
      cited = try appeal.record.notices.get(try challenge.notice)
      disputed_sum(challenge, cited, try decision_for(appeal.record, cited), debt.name)
    })

    total += sums.max() else 0
  }

  total
}

fn expect_agreement(appeal: Filing) {
  result = screen(model_rules(), appeal)
  expect result.outcomes.map(outcome => outcome.recommendation)
    == appeal.challenges.map(challenge => expected(appeal.record, challenge))

  total = expected_total(appeal)
  expect result.assignment.total == total
  expect result.assignment.track == if total <= 1000 { "small" } else { "standard" }
}

test "the unchanged filing is valid" { expect screen(model_rules(), build([])).defects.is_empty() }

test "every stage of a changing filing agrees with the model" (changes: List<Change>) {
  for count in 0..=changes.size { expect_agreement(build(changes[..count])) }
}

test "challenging everything twice changes neither the track nor the defects" (
  changes: List<Change>,
) {
  appeal = build(changes)
  once = screen(model_rules(), appeal)
  twice = screen(model_rules(), Filing {
    ..appeal,
    challenges: appeal.challenges + appeal.challenges.reversed(),
  })

  expect twice.assignment == once.assignment
  expect twice.defects.map(item => item.defect) == once.defects.map(item => item.defect)
}
