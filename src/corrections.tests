// Does just what the printed letter says, as an appellant would, and screens the filing again.
import ./cases { Case, Change, Hundreds, Id, Variation, varied }
import ./filing { Money, Payment }
import ./report
import ./screening { screen }

fn letter(case: Case) -> Text { report.defect_list(screen(case.rules, case.filing)) }

fn between(line: Str, start: Str, end: Str) -> Str? { (try line.cut_text(start).1).cut_text(end).0 }

fn cents_in(sum: Str) -> Int {
  sum.replace(",", "").replace(".", "").to_int() else panic("the letter prints a sum here")
}

// Returns the cents to send for each debt, and for the fee under none.
fn payments_asked(draft: Str) -> Map<Text?, Int> {
  var asked = Map<Text?, Int>()
  for line in draft.lines() {
    sum = between(line, ". Pay the ", " ") else continue
    debt: Text? = between(line, "the prepayment on ", ".")
    if between(line, "One payment of ", " ") is some(enough) {
      asked[debt] = cents_in(enough)
    } else {
      asked.get_or_insert(debt, 0) += cents_in(sum)
    }
  }

  asked
}

fn after_paying(take case: Case, payments: Map<Text?, Int>) -> Case {
  for debt, cents in payments {
    payment = Payment { amount: Money.units(cents), on: case.filing.record.screened_on }
    if debt is some(id) {
      case.filing.record.payments.get_or_insert(id, []).push(payment)
    } else {
      case.filing.record.fee_payments.push(payment)
    }
  }

  case
}

test "the payments that the letter asks for are enough, and a cent less never is" (
  charged: List<(Id, Id, Hundreds)>,
  variations: List<Variation>,
) {
  changes = charged.map(((id, debt, sum)) => Change.charge(id, debt, sum))
  case = varied(changes, [Variation.prepay(:assessment, 20)] + variations)
  asked = payments_asked(letter(case))
  expect payments_asked(letter(after_paying(case, asked))).is_empty()

  for debt, cents in asked {
    short = after_paying(case, Map.of_pairs([(debt, cents - 1)]))
    expect payments_asked(letter(short)).get(debt) == 1
  }
}
