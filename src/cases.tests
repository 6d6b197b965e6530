// Builds cases for generated tests. Each starts from a valid filing, and makes a few changes to it.
import time { Date }
import ./calendar { Period, Weekday }
import ./filing { Amount, Capacity, Challenge, Filing, History, Notice, Paper, Payment, Record }
import ./rules { Fee, Prepayment, Requirement, Review, Rules, Silence, Track }
import ./samples { assessment, charges, day, delivered, penalty, plus, record_of, sample_rules }

pub type Id = a | b | c | lost
pub type KindName = penalty | assessment | letter | fine
pub type MethodName = hand | post | pigeon
pub type Hundreds = Int where 0 <= it <= 9

// Each lies near a boundary, counted from the day of filing.
pub table When  | days: Int {
  long_ago      | -400
  half_year_ago | -182
  just_late     | -33
  just_in_time  | -32
  recently      | -10
  today         | 0
  tomorrow      | 1
  screening_day | 3
  day_after     | 4
  future        | 9
}

pub type Change =
  | cite(Id)
  | cite_part(Id, Id, Hundreds)
  | cite_without_grounds(Id)
  | issue(Id, When)
  | deliver(Id, When, MethodName)
  | deny(Id)
  | set_kind(Id, KindName)
  | request_review(Id, When)
  | supersede(Id, Id)
  | restate(Id, Id)
  | readdress(Id)
  | charge(Id, Id, Hundreds)
  | withhold_fee

pub fn model_rules() -> Rules {
  var registry = sample_rules()
  registry.challenge_papers = [Requirement { name: "grounds" }]
  registry.fee = Fee { amount: 50 }
  registry.kinds["penalty"].prepayment = Prepayment { percent: 10 }
  registry
}

fn When.date(self) -> Date { plus(day("2026-03-09"), @days) }
fn money(hundreds: Hundreds) -> Amount { filing.Money(hundreds * 100) }

fn challenge_to(id: Id) -> Challenge {
  Challenge { notice: id.name, papers: [Paper { name: "grounds" }] }
}

fn change_notice(edit record: Record, id: Id, change: fn(edit Notice)) {
  if edit record.notices.get(id.name) is some(notice) { change(edit notice) }
}

pub fn build(changes: [Change]) -> Filing {
  paid: List<Payment> = [Payment { amount: 50, on: day("2026-03-09") }]
  var challenges: List<Challenge> = [challenge_to(:a), challenge_to(:b), challenge_to(:c)]
  var record = record_of([
    ("a", Notice { ..penalty(), charges: charges([("a", 500)]) }),
    (
      "b",
      Notice {
        ..penalty(),
        charges: charges([("b", 500)]),
        issued_on: When.long_ago.date(),
        deliveries: [delivered("2026-02-10")],
      },
    ),
    (
      "c",
      Notice {
        ..assessment(),
        charges: charges([("c", 500)]),
        review_requested_on: day("2025-03-12"),
      },
    ),
  ])

  record.fee_payments = paid
  record.payments = Map.of_pairs([("a", paid), ("b", paid)])
  for change in changes {
    match change {
      :cite(id) => challenges.push(challenge_to(id))
      :cite_part(id, debt, sum) => challenges.push(Challenge {
        ..challenge_to(id),
        disputes: charges([(debt.name, money(sum))]),
      })
      :cite_without_grounds(id) => challenges.push(Challenge { notice: id.name })
      :issue(id, when) => change_notice(edit record, id, notice => notice.issued_on = when.date())
      :deliver(id, when, method) => change_notice(
        edit record,
        id,
        notice => notice.deliveries.push(delivered("{when.date()}", method.name)),
      )
      :deny(id) => change_notice(edit record, id, notice => notice.is_receipt_denied = true)
      :set_kind(id, kind) => change_notice(edit record, id, notice => notice.kind = kind.name)
      :request_review(id, when) =>
        change_notice(edit record, id, notice => notice.review_requested_on = when.date())
      :supersede(id, later) =>
        change_notice(edit record, id, notice => notice.replaced_by.push_unique(later.name))
      :restate(id, original) =>
        change_notice(edit record, id, notice => notice.restates = original.name)
      :readdress(id) => change_notice(edit record, id, notice => notice.addressees = ["Bob"])
      :charge(id, debt, sum) =>
        change_notice(edit record, id, notice => notice.charges[debt.name] = money(sum))
      :withhold_fee => record.fee_payments = []
    }
  }

  Filing { record, challenges }
}

pub type Tie = replaced | reminder | replaced_reminder

// Notices 0, 1 and so on, each with a challenge, and each tied to the next. All charge the debt a.
pub fn chain_of(ties: [Tie]) -> Filing {
  valid = build([])
  var record = Record { ..valid.record, notices: Map() }
  for at in 0..=ties.size {
    var notice = valid.record.notices["a"]
    if ties.get(at) is some(:replaced | :replaced_reminder) { notice.replaced_by = ["{at + 1}"] }
    if ties.get(at) == :reminder { notice.restates = "{at + 1}" }
    if ties.get(at) == :replaced_reminder { notice.restates = "{ties.size}" }
    record.notices["{at}"] = notice
  }

  Filing {
    record,
    challenges: record.notices.map((id, _) => Challenge { ..challenge_to(:a), notice: id }),
  }
}

pub type PaperName = form | grounds | waiver
pub type Role = heir | guardian | friend
pub type Person = bob | cy
pub type Place = filing | representative | challenge | penalty | assessment | heir | guardian
pub type Offset = Int where 0 <= it <= 4

pub table Length | period: Period {
  no_time        | :days(0)
  nine_days      | :days(9)
  thirty_days    | :days(30)
  one_month      | :months(1)
  six_months     | :months(6)
}

pub data Lodged { name: PaperName, is_signed: Bool, on: When? }

// These vary the rules, and the parts of a filing that only matter under some rules.
pub type Variation =
  | close_on(Weekday)
  | open_all_week
  | holidays(When, Offset)
  | deem(MethodName, Offset)
  | appeal_within(Length)
  | need_review(KindName, Length, silence: (Length, Length?)?)
  | correct_within(Length)
  | add_track(Hundreds)
  | set_fee(Hundreds)
  | set_track_fee(Offset, Hundreds)
  | prepay(KindName, rules.Percent)
  | allow_waivers
  | need(Place, PaperName, needs_signature: Bool, is_curable: Bool)
  | lodge(Lodged)
  | lodge_for_challenge(Id, Lodged)
  | lodge_for_notice(Id, Lodged)
  | represent
  | act_for(Id, Role, Person, Lodged?)
  | pay(Id?, Hundreds, When)
  | clear_charges(Id)
  | cite_nothing
  | cite_blank(Offset)

pub data Case { rules: Rules, filing: Filing }

pub fn varied(changes: [Change], variations: [Variation]) -> Case {
  var case = Case { rules: model_rules(), filing: build(changes) }
  for variation in variations {
    vary_rules(edit case.rules, variation)
    vary_filing(edit case.filing, variation)
  }

  case
}

fn vary_rules(edit registry: Rules, variation: Variation) {
  match variation {
    :close_on(weekday) => if weekday is not :thursday {
      registry.calendar = calendar.Calendar {
        ..registry.calendar,
        closed_weekdays: registry.calendar.closed_weekdays + [weekday],
      }
    }
    :open_all_week => registry.calendar = calendar.Calendar {
      ..registry.calendar,
      closed_weekdays: [],
    }
    // A run of them, that ends on or just before the day.
    :holidays(when, count) => for back in 0..=count {
      registry.calendar.holidays.add(plus(when.date(), -back))
    }
    :deem(method, days) => registry.deemed_delivery_days[method.name] = days
    :appeal_within(length) => registry.kinds["penalty"].appeal = :within(length.period)
    :need_review(name, length, limits) => if edit registry.kinds.get(name.name) is some(kind) {
      silence = limits.map(((after, within)) => Silence {
        after: after.period,
        appeal_within: within?.period,
      })

      kind.appeal = :after_review(Review { request_within: length.period, silence })
    }
    :correct_within(length) => registry.correct_within = length.period
    :add_track(limit) => registry.tracks.limited.push(Track {
      name: "up to {limit * 300}",
      up_to: filing.Money(limit * 300),
    })
    :set_fee(sum) => registry.fee.amount = money(sum)
    :set_track_fee(at, sum) => {
      name = registry.tracks.limited.get(at)?.name else registry.tracks.otherwise
      registry.fee.by_track[name] = money(sum)
    }
    :prepay(name, percent) => if edit registry.kinds.get(name.name) is some(kind) {
      kind.prepayment = Prepayment { percent, waiver_paper: registry.fee.waiver_paper }
    }
    :allow_waivers => {
      registry.fee.waiver_paper = "waiver"
      if edit registry.kinds["penalty"].prepayment is some(rule) { rule.waiver_paper = "waiver" }
    }
    :need(place, paper, needs_signature, is_curable) => {
      needed = Requirement { name: paper.name, needs_signature, is_curable }
      match place {
        :filing => registry.filing_papers.push(needed)
        :representative => registry.representative_papers.push(needed)
        :challenge => registry.challenge_papers.push(needed)
        :penalty | :assessment => registry.kinds[place.name].papers.push(needed)
        :heir | :guardian => registry.capacities.get_or_insert(place.name, []).push(needed)
      }
    }
    // The rules know an heir and a guardian, but not a friend.
    :act_for(_, role, _, _) => if role is not :friend {
      _ = registry.capacities.get_or_insert(role.name, [
        Requirement { name: "form", is_curable: role is :heir },
      ])
    }
    else => {}
  }
}

fn Lodged.paper(self) -> Paper {
  Paper { name: @name.name, is_signed: @is_signed, lodged_on: @on.map(when => when.date()) }
}

fn vary_filing(edit appeal: Filing, variation: Variation) {
  edit record = appeal.record
  match variation {
    :lodge(lodged) => record.papers.push(lodged.paper())
    :lodge_for_challenge(id, lodged) =>
      appeal.challenges[Int(id) % appeal.challenges.size].papers.push(lodged.paper())
    :lodge_for_notice(id, lodged) =>
      change_notice(edit record, id, notice => notice.papers.push(lodged.paper()))
    :represent => record.representative = "Ada Counsel"
    :act_for(id, role, person, lodged) => {
      change_notice(edit record, id, notice => notice.addressees = ["bob"])
      papers: List<Paper> = if lodged is some(one) { [one.paper()] } else { [] }
      record.capacities.push(Capacity { name: role.name, person: person.name, papers })
    }
    :pay(debt, sum, when) => {
      payment = Payment { amount: money(sum), on: when.date() }
      if debt is some(id) {
        record.payments.get_or_insert(id.name, []).push(payment)
      } else {
        record.fee_payments.push(payment)
      }
    }
    :clear_charges(id) => change_notice(edit record, id, notice => notice.charges = Map())
    :cite_nothing => appeal.challenges.push(Challenge {})
    :cite_blank(spaces) => appeal.challenges.push(Challenge { notice: " ".repeat(spaces) })
    else => {}
  }
}

pub type Entry = replaced_by(Id) | restates(Id) | review_requested(When) | emptied | removed

// These give a notice's debts their own entries, and have a challenge name several debts.
pub type Division =
  | enter(notice: Id, debt: Id, Hundreds, Entry)
  | dispute(challenge: Id, debt: Id, Hundreds)

pub fn divided(take case: Case, divisions: [Division]) -> Case {
  edit appeal = case.filing
  for division in divisions {
    match division {
      :enter(id, debt, sum, entry) => change_notice(edit appeal.record, id, notice => {
        notice = with_entry(notice, debt.name, money(sum), entry)
      })
      :dispute(id, debt, sum) =>
        appeal.challenges[Int(id) % appeal.challenges.size].disputes[debt.name] = money(sum)
    }
  }

  case
}

// The notice's other debts keep what it said of them.
pub fn with_entry(notice: Notice, debt: Str, sum: Amount, entry: Entry) -> Notice {
  var by_debt = notice.by_debt, sums = notice.charges
  whole = History {
    replaced_by: notice.replaced_by,
    restates: notice.restates,
    review_requested_on: notice.review_requested_on,
  }

  if whole != History {} {
    for listed, _ in sums { by_debt[listed] = whole }
  }

  sums[debt] = sum
  edit own = by_debt.get_or_insert(debt, History {})
  match entry {
    :replaced_by(id) => own.replaced_by.push(id.name)
    :restates(id) => own.restates = id.name
    :review_requested(when) => own.review_requested_on = when.date()
    :emptied => own = History {}
    :removed => { by_debt.swap_remove(debt) }
  }

  Notice {
    ..notice,
    charges: sums,
    by_debt,
    replaced_by: [],
    restates: none,
    review_requested_on: none,
  }
}
