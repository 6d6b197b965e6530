// Does just what the printed letter says, as an appellant would, and screens the filing again.
import ./cases {
  Case, Change, Division, Hundreds, Id, Lodged, Offset, PaperName, Place, Variation, divided,
  varied,
}
import ./filing { Money, Paper, Payment }
import ./report
import ./screening { screen }

fn letter(case: Case) -> Text { report.defect_list(screen(case.rules, case.filing)) }

fn between(line: Str, start: Str, end: Str) -> Str? { (try line.cut_text(start).1).cut_text(end).0 }

fn cents_in(sum: Str) -> Int {
  sum.replace(",", "").replace(".", "").to_int() else panic("the letter prints a sum here")
}

// Returns the cents to send for each debt, and for the fee under none.
fn payments_asked(draft: Str) -> Map<Text?, Int> {
  var asked = Map<Text?, Int>()
  for line in draft.lines() {
    sum = between(line, ". Pay the ", " ") else continue
    debt: Text? = between(line, "the prepayment on ", ".")
    if between(line, "One payment of ", " ") is some(enough) {
      asked[debt] = cents_in(enough)
    } else {
      asked.get_or_insert(debt, 0) += cents_in(sum)
    }
  }

  asked
}

fn after_paying(take case: Case, payments: Map<Text?, Int>) -> Case {
  for debt, cents in payments {
    payment = Payment { amount: Money.units(cents), on: case.filing.record.screened_on }
    if debt is some(id) {
      case.filing.record.payments.get_or_insert(id, []).push(payment)
    } else {
      case.filing.record.fee_payments.push(payment)
    }
  }

  case
}

test "the payments that the letter asks for are enough, and a cent less never is" (
  charged: List<(Id, Id, Hundreds)>,
  fees: List<(Offset, Hundreds)>,
  variations: List<Variation>,
  divisions: List<Division>,
) {
  changes = charged.map(((id, debt, sum)) => Change.charge(id, debt, sum))
  by_track = fees.map(((at, sum)) => Variation.set_track_fee(at, sum))
  whole = varied(changes, [Variation.prepay(:assessment, 20)] + variations + by_track)
  expect_payments_to_fit(whole)
  expect_payments_to_fit(divided(whole, divisions))
}

fn expect_payments_to_fit(case: Case) {
  asked = payments_asked(letter(case))
  expect payments_asked(letter(after_paying(case, asked))).is_empty()

  for debt, cents in asked {
    short = after_paying(case, Map.of_pairs([(debt, cents - 1)]))
    expect payments_asked(letter(short)).get(debt) == 1
  }
}

fn paper_requests(draft: Str) -> List<Text> {
  draft.lines()
    .filter(line => line.contains(". Supply the ") or line.contains(". Sign the "))
    .map(line => Text(line))
}

// The appellant signs a paper only if told to.
fn send_paper(edit case: Case, line: Str) {
  words = between(line, " the ", ".") else panic("a request names a paper")
  what = words.trim_suffix(", signed")
  paper = Paper {
    name: what.cut(' ').0,
    is_signed: what != words or line.contains(". Sign "),
    lodged_on: case.filing.record.screened_on,
  }

  edit record = case.filing.record
  if what.ends_with(" for the filing as a whole") {
    record.papers.push(paper)
  } else if what.cut_text(" to act for ").1 is some(person) {
    for edit claimed in record.capacities {
      if claimed.person == person { claimed.papers.push(paper) }
    }
  } else if what.cut_text(" for ").1 is some(id) {
    record.notices[id].papers.push(paper)
  } else {
    named = between(line, "(challenge", ")") else panic("a request names its challenges")
    for word in named.replace(",", "").words() {
      if word.cut('.').0.to_int() is some(number) {
        case.filing.challenges[number - 1].papers.push(paper)
      }
    }
  }
}

test "whoever sends the papers as the letter asks for them is never asked for a paper again" (
  needed: List<(Place, PaperName, Bool)>,
  variations: List<Variation>,
  divisions: List<Division>,
) {
  needs = needed.map(((place, name, is_signed)) => Variation.need(place, name, is_signed, true))
  whole = varied([], needs + variations + [Variation.represent, :act_for(:a, :heir, :bob, none)])
  expect_one_list_of_papers(whole)
  expect_one_list_of_papers(divided(whole, divisions))
}

fn expect_one_list_of_papers(take case: Case) {
  requests = paper_requests(letter(case))
  for line in requests { send_paper(edit case, line) }
  expect paper_requests(letter(case)) == []

  // No paper is asked for twice, once with a signature and once without.
  expect Set.of(
    requests.map(line => between(line.replace(", signed", ""), ". ", ".").map(Text))
  ).size == requests.size
}

test "sending a paper that a capacity lists twice doesn't bring a request about another" {
  var case = varied(
    [],
    [
      :act_for(:a, :heir, :bob, Lodged { name: :grounds, is_signed: false, on: none }),
      :act_for(:a, :guardian, :bob, none),
      :need(:heir, :form, false, true),
      :need(:heir, :grounds, true, true),
      :need(:heir, :waiver, false, false),
      :need(:guardian, :form, false, false),
      :need(:guardian, :form, false, true),
    ],
  )

  for line in paper_requests(letter(case)) { send_paper(edit case, line) }
  expect paper_requests(letter(case)) == []
}

test "sending a paper that two capacities each list twice doesn't bring a request for another" {
  var case = varied(
    [],
    [
      :act_for(:lost, :heir, :bob, none),
      :act_for(:a, :guardian, :cy, none),
      :need(:heir, :grounds, false, false),
      :need(:guardian, :form, false, false),
      :need(:heir, :grounds, false, true),
      :need(:guardian, :form, false, true),
      :act_for(:b, :guardian, :bob, none),
      :need(:heir, :form, false, true),
    ],
  )

  for line in paper_requests(letter(case)) { send_paper(edit case, line) }
  expect paper_requests(letter(case)) == []
}
