// A slow, plain account of the rules in SPEC.md and NOTES.md, which agreement.tests compares with
// the library. It shares only types with the library, so that one slip can't change both.
import time { Date }
import ./calendar { Period }
import ./cases { model_rules }
import ./defects {
  Act, Dated, Defect, LeftOut, Link, Method, Missing, NamedCharge, Overdue, Owed, Subject, Wanted,
}
import ./filing {
  Amount, Challenge, Charges, Filing, History, Money, Name, Notice, Paper, Payment, Record,
}
import ./labels { Label }
import ./linking { Target }
import ./rules { Requirement, Review, Rules }
import ./samples { plus }
import ./screening { Outcome, Recommendation }
import ./timeliness { Reading }

// Collects what's found about one challenge or part. Its record has no `by_debt`.
data Model {
  rules: Rules,
  record: Record,
  debts: List<Text>,
  found: List<Defect> = [],
  readings: List<Reading> = [],
}

const weekdays: List<Text> = [
  "monday", "tuesday", "wednesday", "thursday", "friday", "saturday", "sunday",
]

pub fn last_day(registry: Rules, event: Date, period: Period) -> Date {
  var last = match period {
    :days(count) => plus(event, count)
    :months(count) => event.plus_months(count) else panic("it's near 2026")
  }

  while registry.calendar.holidays.has(last)
      or registry.calendar.closed_weekdays.any(day => day.name == weekdays[last.weekday() - 1]) {
    last = plus(last, 1)
  }

  last
}

pub fn is_for_appellant(defect: Defect) -> Bool {
  match defect {
    :missing_paper(missing) => missing.is_curable
    :unsigned_paper(wanted) => wanted.is_curable
    :no_notice_cited | :unknown_notice(_) | :unknown_charge(_) => true
    :delivery_unproved(_) | :unpaid(_) => true
    else => false
  }
}

// Adds the notices on the way to `seen`.
fn target_of(record: Record, cited: Str, edit seen: Set<Text>) -> Target {
  if not record.notices.has(cited) { return :unlinked(:unknown_notice(cited)) }

  var id: Text = cited
  while not seen.has(id) {
    seen.add(id)
    notice = record.notices[id]
    if notice.issued_on > record.filed_on {
      return :unlinked(:issued_after_filing(Dated { notice: id, on: notice.issued_on }))
    }

    replacements = notice.replaced_by.filter(
      later => not record.notices.has(later) or record.notices[later].issued_on <= record.filed_on
    )
    to: Text = replacements.first() else (notice.restates else return :decision(id))
    link = Link { from: id, to }
    next = record.notices.get(to) else return :unlinked(:missing_link(link))
    if replacements.is_empty() {
      if next.issued_on > notice.issued_on { return :unlinked(:restates_later(link)) }
    } else {
      if next.issued_on < notice.issued_on { return :unlinked(:replaced_by_earlier(link)) }
      if Set.of(notice.replaced_by).size > 1 { return :unlinked(:split_decision(id)) }
    }

    id = to
  }

  :unlinked(:circular_links(cited))
}

fn lacks(
  record: Record,
  required: [Requirement],
  lodged: [Paper],
  subject: Subject,
) -> List<Defect> {
  to_sign = required.filter(needed => needed.needs_signature).map(needed => needed.name)
  var found = List<Defect>()
  for needed in required {
    var is_lodged = false, is_signed = false
    for paper in lodged {
      if paper.name != needed.name { continue }
      if paper.lodged_on is some(on) {
        if on > record.screened_on or (on > record.filed_on and not needed.is_curable) { continue }
      }

      is_lodged = true
      is_signed = is_signed or paper.is_signed
    }

    wanted = Wanted { paper: needed.name, subject, is_curable: needed.is_curable }
    missing = Missing {
      paper: needed.name,
      subject,
      is_curable: needed.is_curable,
      needs_signature: to_sign.has(needed.name),
    }

    if not is_lodged { found.push(:missing_paper(missing)) }
    if is_lodged and needed.needs_signature and not is_signed {
      found.push(:unsigned_paper(wanted))
    }
  }

  found
}

fn Model.need_papers(edit self, required: [Requirement], lodged: [Paper], subject: Subject) {
  @found += lacks(@record, required, lodged, subject)
}

fn Model.need_money(
  edit self,
  charge: Text?,
  cents: Int,
  made: [Payment],
  waiver: Name?,
  lodged: [Paper],
  track: Text? = none,
) {
  paid =
    made.filter(payment => payment.on <= @record.screened_on).sum(payment => payment.amount.units)
  if paid >= cents { return }

  owed = Owed { charge, amount: Money.units(cents - paid), track }
  is_asked =
    waiver is some(name) and lacks(@record, [Requirement { name }], lodged, :filing).is_empty()
  @found.push(if is_asked { :waiver_requested(owed) } else { :unpaid(owed) })
}

fn Model.need_standing(edit self, id: Str, decision: Notice) {
  if decision.addressees.has(@record.appellant) { return }

  var options = List<List<Defect>>()
  for claimed in @record.capacities {
    required = @rules.capacities.get(claimed.name) else continue
    if decision.addressees.has(claimed.person) {
      options.push(lacks(@record, required, claimed.papers, :person(claimed.person)))
    }
  }

  options.sort_by(option => Set.of(option).size)
  curable = options.filter(option => option.all(defect => is_for_appellant(defect)))
  @found += (curable + options).first() else [:no_standing(id)]
}

fn Model.need_in_time(
  edit self,
  id: Str,
  decision: Notice,
  act: Act,
  acted_on: Date,
  period: Period,
) {
  var missed = List<Date>()
  found_before = @found.size
  for delivery in decision.deliveries {
    if not decision.issued_on <= delivery.on <= @record.screened_on {
      @found.push(:impossible_delivery(Dated { notice: id, on: delivery.on }))
    }

    if @rules.deemed_delivery_days.get(delivery.method) is some(days) {
      deadline = last_day(@rules, plus(delivery.on, days), period)
      @readings.push(Reading {
        act,
        source: delivery.source,
        deadline,
        is_in_time: acted_on <= deadline,
      })

      if acted_on > deadline { missed.push(deadline) }
    } else {
      @found.push(:unknown_delivery_method(Method { notice: id, method: delivery.method }))
    }
  }

  if missed.sorted().last() is some(due) {
    overdue = Overdue { notice: id, act, acted_on, due }
    if missed.size < @readings.size {
      @found.push(:lateness_disputed(overdue))
    } else if decision.is_receipt_denied {
      @found.push(:receipt_denied(id))
    } else {
      @found.push(if @found.size > found_before { :lateness_unclear(id) } else { :late(overdue) })
    }
  }

  if decision.deliveries.is_empty() and acted_on > last_day(@rules, decision.issued_on, period) {
    @found.push(
      if decision.is_receipt_denied { :receipt_denied(id) } else { :delivery_unproved(id) }
    )
  }
}

fn Model.need_review(edit self, id: Str, decision: Notice, review: Review) {
  requested = decision.review_requested_on else return @found.push(:review_not_requested(id))
  @need_in_time(id, decision, :review_request, requested, review.request_within)
  if requested < decision.issued_on {
    return @found.push(:review_before_notice(Dated { notice: id, on: requested }))
  }

  silence = review.silence else return @found.push(:review_pending(id))
  answer_by = last_day(@rules, requested, silence.after)
  if @record.filed_on <= answer_by { return @found.push(:review_pending(id)) }

  due = last_day(@rules, answer_by, silence.appeal_within else return)
  if @record.filed_on > due {
    @found.push(:late(Overdue { notice: id, act: :appeal, acted_on: @record.filed_on, due }))
  }
}

// The cited notice leads to a decision, so each notice on the way has one successor.
fn stops_from(record: Record, cited: Str) -> List<Stop> {
  var stops = List<Stop>(), id: Text = cited
  loop {
    notice = record.notices[id]
    later = notice.replaced_by.first_where(to => record.notices[to].issued_on <= record.filed_on)
    stops.push(Stop { id, notice, is_replaced: later is not none })
    id = later else (notice.restates else return stops)
  }
}

data Stop { id: Text, notice: Notice, is_replaced: Bool }

fn Model.need_decided(edit self, challenge: Challenge, asking: Str, cited: Str, decision: Str) {
  stops = stops_from(@record, cited)
  for charge, demanded in @record.notices[asking].charges {
    if not @debts.has(charge) { continue }
    is_left_out = left_out(@record, challenge, cited, decision, charge) is not none
    deciding =
      stops.filter(stop => stop.notice.restates is none or (is_left_out and stop.is_replaced))
    decided = deciding.filter_map(stop => stop.notice.charges.get(charge)).max() else 0
    wanted = if challenge.disputes.is_empty() {
      demanded
    } else {
      challenge.disputes.get(charge) else 0
    }

    var latest = demanded
    for stop in stops_from(@record, asking) {
      latest = stop.notice.charges.get(charge) else latest
      if not stop.is_replaced { break }
    }

    if demanded > decided and wanted > decided and latest > decided {
      @found.push(:undecided_demand(NamedCharge { notice: cited, charge }))
    }
  }
}

fn left_out(
  record: Record,
  challenge: Challenge,
  cited: Str,
  decision: Str,
  charge: Str,
) -> LeftOut? {
  deciding = stops_from(record, cited).filter(stop => stop.is_replaced or stop.id == decision)
  last = try deciding.last_where(stop => stop.notice.charges.has(charge))
  if not last.is_replaced or last.notice.charges[charge] == 0 { return none }
  if (challenge.disputes.get(charge) else 1) == 0 { return none }
  LeftOut { notice: decision, earlier: last.id, charge }
}

fn is_unknown(
  record: Record,
  challenge: Challenge,
  cited: Str,
  decision: Str,
  charge: Str,
) -> Bool {
  challenge.disputes.has(charge)
    and [cited, decision].all(id => not record.notices[id].charges.has(charge))
    and left_out(record, challenge, cited, decision, charge) is none
}

// Returns what the challenge disputes.
fn Model.test_decision(edit self, challenge: Challenge, cited_id: Str, id: Str) -> Charges {
  decision = @record.notices[id]
  for to in decision.replaced_by { @found.push(:replaced_after_filing(Link { from: id, to })) }
  @need_standing(id, decision)

  var wanted: Charges = Map()
  for debt in @debts {
    wanted[debt] = challenge.disputes.get(debt) else (decision.charges.get(debt) else 0)
  }

  var disputed: Charges = Map(), is_misnamed = false
  for charge, sum in wanted {
    amount: Amount = min(sum, decision.charges.get(charge) else 0)
    if amount > 0 { disputed[charge] = amount }
    if left_out(@record, challenge, cited_id, id, charge) is some(left) {
      @found.push(:debt_left_out(left))
    } else if is_unknown(@record, challenge, cited_id, id, charge) {
      is_misnamed = true
      @found.push(:unknown_charge(NamedCharge { notice: id, charge }))
    }
  }

  if disputed.is_empty() and not is_misnamed { @found.push(:nothing_in_dispute(id)) }

  kind = @rules.kinds.get(decision.kind) else {
    @found.push(:unknown_kind(decision.kind))
    return disputed
  }

  match kind.appeal {
    :within(period) => @need_in_time(id, decision, :appeal, @record.filed_on, period)
    :after_review(review) => @need_review(id, decision, review)
    :not_allowed => @found.push(:not_appealable(id))
  }

  @need_papers(kind.papers, decision.papers, :notice(id))
  rule = kind.prepayment else return disputed
  if decision.replaced_by.size > 0 or @found.has(:no_standing(id)) { return disputed }

  on_the_way = stops_from(@record, cited_id).flat_map(stop => stop.notice.papers)
  lodged = @record.papers + challenge.papers + on_the_way
  for debt, _ in disputed {
    cents = (decision.charges[debt].units * rule.percent).ceil_div(100)
    @need_money(debt, cents, @record.payments.get(debt) else [], rule.waiver_paper, lodged)
  }

  disputed
}

// The record as one debt sees it: each of its entries has become the notice's own.
fn seen_by(record: Record, debt: Str) -> Record {
  var view = record
  for id, notice in record.notices {
    if notice.by_debt.is_empty() { continue }
    own: History = notice.by_debt.get(debt) else History {}
    view.notices[id] = Notice {
      ..notice,
      by_debt: Map(),
      replaced_by: own.replaced_by,
      restates: own.restates,
      review_requested_on: own.review_requested_on,
    }
  }

  view
}

// Where one debt is led, and the notices on its way.
data Journey { debt: Text, target: Target, way: List<Text>, is_stray: Bool }

fn journey_of(record: Record, challenge: Challenge, debt: Str) -> Journey {
  view = seen_by(record, debt)
  cited = challenge.notice else ""
  var seen = Set<Text>()
  target = if cited.trim() == "" {
    Target.unlinked(:no_notice_cited)
  } else {
    target_of(view, cited, edit seen)
  }

  is_stray = target is :decision(id)
    and record.notices[id].by_debt.size > 0
    and is_unknown(view, challenge, cited, id, debt)
  Journey { debt, target, way: seen.keys(), is_stray }
}

// No test's notice lists this debt, so none has an entry for it.
const unlisted_debt: Str = "unlisted debt"

// The stretch of the way that all debts have in common. A debt with no entry goes just that far,
// since it stops at the first notice with `by_debt`.
fn common_journey(record: Record, challenge: Challenge) -> Journey {
  journey_of(record, challenge, unlisted_debt)
}

fn share_a_part(record: Record, a: Journey, b: Journey) -> Bool {
  a.is_stray == b.is_stray and a.way.all(id => {
    of_a: History = record.notices[id].by_debt.get(a.debt) else History {}
    of_b: History = record.notices[id].by_debt.get(b.debt) else History {}
    Set.of(of_a.replaced_by) == Set.of(of_b.replaced_by)
      and of_a.restates == of_b.restates
      and of_a.review_requested_on == of_b.review_requested_on
  })
}

// Returns the notice whose debts a challenge with no `disputes` takes.
fn listing_notice(record: Record, challenge: Challenge) -> Text? {
  way = common_journey(record, challenge).way
  cited = try way.first()
  if record.notices[cited].charges.size > 0 { cited } else { way[way.size - 1] }
}

fn left_out_on_the_way(record: Record, challenge: Challenge) -> List<Text> {
  journey = common_journey(record, challenge)
  :decision(end) = journey.target else return []
  if record.notices[journey.way[0]].charges.size > 0 { return [] }

  var debts = List<Text>()
  for id in journey.way {
    for debt, _ in record.notices[id].charges {
      if left_out(record, challenge, journey.way[0], end, debt) is not none {
        debts.push_unique(debt)
      }
    }
  }

  debts
}

fn is_won(record: Record, challenge: Challenge, outcome: Outcome) -> Bool {
  if not outcome.defects.any(defect => defect is :nothing_in_dispute(_)) { return false }
  if outcome.defects.any(defect => defect is :debt_left_out(_)) { return false }

  debts: List<Text> = outcome.debts else []
  asking = listing_notice(record, challenge) else panic("the part is linked")
  var model = Model {
    rules: model_rules(),
    record: seen_by(record, debts.first() else unlisted_debt),
    debts,
  }

  model.need_decided(challenge, asking, outcome.cited else "", outcome.decision else "")
  model.found.is_empty()
}

fn expected_debts(record: Record, challenge: Challenge) -> List<Text> {
  var debts = challenge.disputes.keys()
  if debts.is_empty() and listing_notice(record, challenge) is some(id) {
    debts = record.notices[id].charges.keys() + left_out_on_the_way(record, challenge)
  }

  debts
}

// These include the parts that will be dropped.
fn all_parts(registry: Rules, record: Record, challenge: Challenge) -> List<Outcome> {
  debts = expected_debts(record, challenge)
  var groups = List<List<Journey>>()
  for debt in debts {
    journey = journey_of(record, challenge, debt)
    if groups.find_where(group => share_a_part(record, group[0], journey)) is some(at) {
      groups[at].push(journey)
    } else {
      groups.push([journey])
    }
  }

  var outcomes = groups.map(group => {
    expected_outcome(registry, record, challenge, group.map(each => each.debt), group[0])
  })

  if debts.is_empty() {
    outcomes = [
      expected_outcome(registry, record, challenge, [], common_journey(record, challenge)),
    ]
  }

  outcomes
}

pub fn expected_outcomes(
  registry: Rules,
  record: Record,
  challenge: Challenge,
  number: Int,
) -> List<Outcome> {
  var outcomes = all_parts(registry, record, challenge)
  if not outcomes.all(outcome => is_won(record, challenge, outcome)) {
    outcomes.retain(outcome => {
      not is_won(record, challenge, outcome)
        or outcome.defects.any(
          defect => defect is :lateness_disputed(_) | :replaced_after_filing(_)
        )
    })
  }

  is_lone = outcomes.size == 1
  for at, edit outcome in outcomes {
    outcome.label = Label { challenge: number, part: if is_lone { none } else { at + 1 } }
    if is_lone { outcome.debts = none }
  }

  outcomes
}

fn expected_outcome(
  registry: Rules,
  record: Record,
  challenge: Challenge,
  debts: List<Text>,
  journey: Journey,
) -> Outcome {
  var model = Model { rules: registry, record: seen_by(record, journey.debt), debts }
  extra = if record.representative is none { [] } else { registry.representative_papers }
  model.need_papers(registry.filing_papers + extra, record.papers, :filing)
  model.need_papers(registry.challenge_papers, challenge.papers, :challenge)

  var decision: Text? = none, disputed: Charges = Map()
  citation = if (challenge.notice else "").trim() == "" { none } else { challenge.notice }
  if citation is some(cited) {
    match journey.target {
      :unlinked(defect) => model.found.push(defect)
      :decision(id) if journey.is_stray => for charge in debts {
        model.found.push(:unknown_charge(NamedCharge { notice: id, charge }))
      }
      :decision(id) => {
        decision = id
        disputed = model.test_decision(challenge, cited, id)
        model.need_decided(challenge, cited, cited, id)
      }
    }
  } else {
    model.found.push(:no_notice_cited)
  }

  Outcome {
    debts,
    cited: citation,
    decision,
    readings: model.readings,
    disputed,
    defects: model.found,
    recommendation: advice_on(model.found),
  }
}

fn advice_on(found: [Defect]) -> Recommendation {
  var recommendation = Recommendation.register
  if found.size > 0 { recommendation = :correct }
  if not found.all(defect => is_for_appellant(defect)) { recommendation = :refer }
  recommendation
}

pub fn expected_total(outcomes: [Outcome]) -> Money {
  var total: Money = 0
  for debt in Set.of(outcomes.flat_map(outcome => outcome.disputed.keys())) {
    total += outcomes.filter_map(outcome => outcome.disputed.get(debt)).max() else 0
  }

  total
}

pub fn expected_track(registry: Rules, outcomes: [Outcome]) -> Text {
  for track in registry.tracks.limited.sorted_by(track => track.up_to) {
    if expected_total(outcomes) <= track.up_to { return track.name }
  }

  registry.tracks.otherwise
}

// What's wrong with the fee, in a filing of just these.
fn fee_defects(registry: Rules, record: Record, outcomes: [Outcome]) -> List<Defect> {
  fee = registry.fee
  track = expected_track(registry, outcomes)
  var due = fee.amount, named: Text? = none
  for name, entry in fee.by_track {
    if name == track {
      due = entry
      named = name
    }
  }

  var model = Model { rules: registry, record, debts: [] }
  model.need_money(none, due.units, record.fee_payments, fee.waiver_paper, record.papers, named)
  model.found
}

pub fn with_fee(registry: Rules, record: Record, outcomes: [Outcome]) -> List<Outcome> {
  valid = outcomes.filter(outcome => outcome.defects.is_empty())
  outcomes.map(outcome => {
    if valid.has(outcome) and fee_defects(registry, record, valid).is_empty() { return outcome }
    found = outcome.defects + fee_defects(registry, record, outcomes)
    Outcome { ..outcome, defects: found, recommendation: advice_on(found) }
  })
}

pub fn expected_warnings(registry: Rules, appeal: Filing) -> List<Text> {
  record = appeal.record
  var lines = List<Text>()
  for outcome in appeal.challenges.flat_map(challenge => all_parts(registry, record, challenge)) {
    id = outcome.decision else continue
    cited = outcome.cited else panic("the part is linked")
    for debt, sum in record.notices[id].charges {
      if sum == 0 or record.notices[cited].charges.has(debt) { continue }
      if journey_of(record, Challenge { notice: id }, debt).target != :decision(id) { continue }
      if appeal.challenges.any(other => expected_debts(record, other).has(debt)) { continue }
      lines.push_unique(
        "Notice {id} also charges {sum.text().with_commas()} of {debt}, "
          + "which this appeal doesn't dispute."
      )
    }
  }

  lines
}
