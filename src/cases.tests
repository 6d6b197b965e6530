// Builds cases for generated tests. Each starts from a valid filing, and makes a few changes to it.
import time { Date }
import ./filing { Amount, Challenge, Filing, Notice, Paper, Payment, Record }
import ./rules { Fee, Prepayment, Requirement, Rules }
import ./samples { assessment, charges, day, delivered, penalty, record_of, sample_rules }

pub type Id = a | b | c | lost
pub type KindName = penalty | assessment | letter | fine
pub type Way = hand | post | pigeon
pub type Hundreds = Int where 0 <= it <= 9

// Each lies near a boundary, counted from the day of filing.
pub table When  | days: Int {
  long_ago      | -400
  half_year_ago | -182
  just_late     | -33
  just_in_time  | -32
  recently      | -10
  today         | 0
  tomorrow      | 1
  future        | 9
}

pub type Change =
  | cite(Id)
  | cite_part(Id, Id, Hundreds)
  | cite_without_grounds(Id)
  | issue(Id, When)
  | deliver(Id, When, Way)
  | deny(Id)
  | set_kind(Id, KindName)
  | request_review(Id, When)
  | supersede(Id, Id)
  | restate(Id, Id)
  | readdress(Id)
  | charge(Id, Id, Hundreds)
  | withhold_fee

pub fn model_rules() -> Rules {
  var registry = sample_rules()
  registry.challenge_papers = [Requirement { name: "grounds" }]
  registry.fee = Fee { amount: 50 }
  registry.kinds["penalty"].prepayment = Prepayment { percent: 10 }
  registry
}

fn plus(date: Date, days: Int) -> Date { date.plus_days(days) else panic("it's near 2026") }
fn When.date(self) -> Date { plus(day("2026-03-09"), @days) }
fn money(hundreds: Hundreds) -> Amount { filing.Money(hundreds * 100) }

fn citing(id: Id) -> Challenge {
  Challenge { notice: id.name, papers: [Paper { name: "grounds" }] }
}

fn change_notice(edit record: Record, id: Id, change: fn(edit Notice)) {
  if edit record.notices.get(id.name) is some(notice) { change(edit notice) }
}

pub fn build(changes: [Change]) -> Filing {
  paid: List<Payment> = [Payment { amount: 50, on: day("2026-03-09") }]
  var challenges: List<Challenge> = [citing(:a), citing(:b), citing(:c)]
  var record = record_of([
    ("a", Notice { ..penalty(), charges: charges([("a", 500)]) }),
    (
      "b",
      Notice {
        ..penalty(),
        charges: charges([("b", 500)]),
        issued_on: When.long_ago.date(),
        deliveries: [delivered("2026-02-10")],
      },
    ),
    (
      "c",
      Notice {
        ..assessment(),
        charges: charges([("c", 500)]),
        review_requested_on: day("2025-03-12"),
      },
    ),
  ])

  record.fee_payments = paid
  record.payments = Map.of_pairs([("a", paid), ("b", paid)])
  for change in changes {
    match change {
      :cite(id) => challenges.push(citing(id))
      :cite_part(id, debt, sum) =>
        challenges.push(Challenge { ..citing(id), disputes: charges([(debt.name, money(sum))]) })
      :cite_without_grounds(id) => challenges.push(Challenge { notice: id.name })
      :issue(id, when) => change_notice(edit record, id, notice => notice.issued_on = when.date())
      :deliver(id, when, way) => change_notice(
        edit record,
        id,
        notice => notice.deliveries.push(delivered("{when.date()}", way.name)),
      )
      :deny(id) => change_notice(edit record, id, notice => notice.is_receipt_denied = true)
      :set_kind(id, kind) => change_notice(edit record, id, notice => notice.kind = kind.name)
      :request_review(id, when) =>
        change_notice(edit record, id, notice => notice.review_requested_on = when.date())
      :supersede(id, later) =>
        change_notice(edit record, id, notice => notice.replaced_by.push_unique(later.name))
      :restate(id, original) =>
        change_notice(edit record, id, notice => notice.restates = original.name)
      :readdress(id) => change_notice(edit record, id, notice => notice.addressees = ["Bob"])
      :charge(id, debt, sum) =>
        change_notice(edit record, id, notice => notice.charges[debt.name] = money(sum))
      :withhold_fee => record.fee_payments = []
    }
  }

  Filing { record, challenges }
}
