// Tests the share of a charge that has to be paid before it can be appealed.
import ./amounts
import ./defects { Defect, Listed, Owed, any_about_fee, any_about_prepayment, any_needs_judge }
import ./filing { Amount, Charges, Money, Notice, Record }
import ./linking
import ./parts { LinkedPart, lead }
import ./payments { paid_by }
import ./referral
import ./rules { Percent, Prepayment, Rules }
import ./soundness
import ./standing

// The percentage is of the whole charge, however little of it is disputed.
pub spec fn is_share_paid(rule: Prepayment, record: Record, notice: Notice, charge: Str) -> Bool {
  paid = if record.payments.get(charge) is some(made) {
    paid_by(made, record.screened_on)
  } else {
    0
  }

  paid * 100 >= amounts.cents(notice.charges, charge) * rule.percent
}

// `disputed` is what the part disputes of its decision.
pub fn check(rules: Rules, record: Record, linked: LinkedPart, disputed: Charges) -> List<Defect> {
  proved require every charge: Text {
    disputed.has(charge)
      == (amounts.disputed_cents(linked.challenge.disputes, linked.debts, linked.decision, charge)
        > 0)
  }

  spec is_owed = linked.decision.replacements(lead(linked.debts)).size == 0
    and not standing.is_stranger(rules, record, linked.decision)
    and not soundness.is_prepaid(rules, record, linked.challenge, linked.debts, linked.decision)
  spec is_for_judge = referral.asks_to_waive_prepayment(
    rules,
    record,
    linked.challenge,
    linked.cited_id,
    linked.decision,
    lead(linked.debts),
  )

  claim result.is_empty() == not is_owed
  claim not any_about_fee(result)
  claim any_about_prepayment(result) == is_owed
  claim any_needs_judge(result) == (is_owed and is_for_judge)

  decision = linked.decision
  kind = rules.kinds.get(decision.kind) else return []
  rule = kind.prepayment else return []

  // Either of these sends the challenge to a judge, and the appellant may not owe the debt at all.
  if not decision.replacements(lead(linked.debts)).is_empty() { return [] }
  if standing.is_stranger(rules, record, decision) { return [] }

  check_shares(rule, record, decision, disputed, asks_to_waive(rule, record, linked))
}

fn asks_to_waive(rule: Prepayment, record: Record, linked: LinkedPart) -> Bool {
  payments.asks_waiver(record, rule.waiver_paper, record.papers)
    or payments.asks_waiver(record, rule.waiver_paper, linked.challenge.papers)
    or linking.way_from(record, linked.cited_id, lead(linked.debts)).any(id => {
      record.notices.get(id) is some(notice)
        and payments.asks_waiver(record, rule.waiver_paper, notice.papers)
    })
}

// Only the charges that this challenge disputes matter, so arrears on another never hold it up.
fn check_shares(
  rule: Prepayment,
  record: Record,
  notice: Notice,
  disputed: Charges,
  is_waiver_asked: Bool,
) -> List<Defect> {
  claim result.is_empty()
    == every charge, _ in disputed { is_share_paid(rule, record, notice, charge) }
  claim any_needs_judge(result) == (result.size > 0 and is_waiver_asked)
  claim not any_about_fee(result)
  claim any_about_prepayment(result) == (result.size > 0)

  disputed.keys().filter_map(charge => {
    charged = notice.charges.get(charge) else panic("only what a decision charges is disputed")
    amount = payments.shortfall(
      share(charged, rule.percent),
      record.payments.get(charge) else [],
      record.screened_on,
    )
    payments.unpaid(Owed { charge, amount }, is_waiver_asked)
  })
}

// What a line of the list tells the appellant to prepay on this debt, if anything.
pub spec fn asked_for(item: Listed, debt: Str) -> Amount? {
  if item.defect is :unpaid(owed) and owed.charge == debt { owed.amount } else { none }
}

// For each debt on which the list asks for several prepayments, returns the sum that meets them
// all.
pub fn covering_sums(items: [Listed]) -> Charges {
  claim every debt: Text {
    result.has(debt) == (items.count(item => asked_for(item, debt) is not none) > 1)
  }

  claim every debt, sum in result {
    (any item in items { asked_for(item, debt) == sum }) and every item in items {
      if asked_for(item, debt) is some(asked) { asked <= sum }
    }
  }

  var largest: Charges = Map(), repeated = Set<Text>()
  for at, item in items {
    invariant every debt: Text {
      largest.has(debt) == (items[..at].count(done => asked_for(done, debt) is not none) > 0)
        and repeated.has(debt) == (items[..at].count(done => asked_for(done, debt) is not none) > 1)
    }

    invariant every debt, sum in largest {
      (any done in items[..at] { asked_for(done, debt) == sum }) and every done in items[..at] {
        if asked_for(done, debt) is some(asked) { asked <= sum }
      }
    }

    :unpaid(owed) = item.defect else continue
    debt = owed.charge else continue
    if largest.has(debt) { repeated.add(debt) }
    edit sum = largest.get_or_insert(debt, owed.amount)
    if owed.amount > sum { sum = owed.amount }
  }

  largest.retain((debt, _) => repeated.has(debt))
  largest
}

// Rounds up, since a payment of less than the percentage wouldn't meet the rule.
fn share(charged: Amount, percent: Percent) -> Amount {
  claim 0 <= result.units * 100 - charged.units * percent < 100

  whole: Money = charged
  whole.mul_div(percent, 100, :up) else panic("a share is no more than the whole")
}
