// The other tests take these words as given, so each defect's are written out here.
import ./defects { Dated, LeftOut, Link, Method, Missing, NamedCharge, Wanted }
import ./samples { day }

fn link() -> Link { Link { from: "A", to: "B" } }
fn dated() -> Dated { Dated { notice: "A", on: day("2026-03-10") } }

fn overdue(act: Act) -> Overdue {
  Overdue { notice: "A", act, acted_on: day("2026-03-09"), due: day("2026-03-06") }
}

fn form(subject: Subject, is_curable: Bool) -> Wanted {
  Wanted { paper: "form", subject, is_curable }
}

fn missing_form(subject: Subject, is_curable: Bool, needs_signature: Bool) -> Defect {
  :missing_paper(Missing { paper: "form", subject, is_curable, needs_signature })
}

test "a curable defect tells the appellant what to do" {
  expect describe(:no_notice_cited) == "Identify the decision that you challenge."
  expect describe(:unknown_notice("A"))
    == "No notice A is on file. Correct the reference, or supply the notice."
  expect describe(:delivery_unproved("A")) == "Supply evidence of when you received A."
  expect describe(missing_form(:notice("A"), true, false)) == "Supply the form for A."
  expect describe(missing_form(:notice("A"), true, true)) == "Supply the form for A, signed."
  expect describe(:unsigned_paper(form(:person("Bob"), true))) == "Sign the form to act for Bob."
  expect describe(:unknown_charge(NamedCharge { notice: "A", charge: "tax" }))
    == `Notice A has no charge "tax". Say which one you dispute.`
  expect describe(:unpaid(Owed { charge: "tax", amount: 1200.5 }))
    == "Pay the 1,200.50 that is outstanding of the prepayment on tax."
}

test "a defect in the links names each notice in its place" {
  expect describe(:missing_link(link())) == "Notice A refers to B, which isn't on file."
  expect describe(:circular_links("A")) == "The links from notice A run in a circle."
  expect describe(:replaced_by_earlier(link()))
    == "Notice A is said to be replaced by the earlier B."
  expect describe(:restates_later(link())) == "Notice A is said to repeat the later B."
  expect describe(:split_decision("A"))
    == "Several notices replace A, and it's unclear which is challenged."
  expect describe(:issued_after_filing(dated()))
    == "Notice A was issued on 2026-03-10, after the appeal was filed."
  expect describe(:replaced_after_filing(link()))
    == "Notice A was replaced by B after the appeal was filed."
}

test "a defect of time or review names each date in its place" {
  expect describe(:late(overdue(:appeal)))
    == "The appeal against A was lodged on 2026-03-09, after the last day, 2026-03-06."
  expect describe(:lateness_disputed(overdue(:review_request)))
    == "The request for review against A was lodged on 2026-03-09. The delivery dates conflict: "
      + "by one the last day was 2026-03-06, and by another it was in time."
  expect describe(:lateness_unclear("A"))
    == "The evidence of delivery of A can't all be relied on, and timeliness depends on it."
  expect describe(:receipt_denied("A")) == "Delivery of A is denied, and timeliness depends on it."
  expect describe(:impossible_delivery(dated()))
    == "Notice A can't have been sent or received on 2026-03-10."
  expect describe(:unknown_delivery_method(Method { notice: "A", method: "fax" }))
    == `The rules don't provide for delivery of A by "fax".`
  expect describe(:review_not_requested("A"))
    == "Notice A has to be reviewed first, and no review was requested."
  expect describe(:review_pending("A"))
    == "The appeal came before the review of A had run its course."
  expect describe(:review_before_notice(dated()))
    == "The request for review of A is dated 2026-03-10, before the notice."
}

test "any other defect for a judge is a finding, and asks nothing of the appellant" {
  expect describe(:unknown_kind("fine"))
    == `The rules don't say how a notice of the kind "fine" is appealed.`
  expect describe(:not_appealable("A")) == "The rules allow no appeal against a notice such as A."
  expect describe(missing_form(:challenge, false, each(false, true)))
    == "The appeal lacks the form, which can't be supplied later."
  expect describe(:unsigned_paper(form(:filing, false)))
    == "Nobody signed the form for the filing as a whole, which can't be signed later."
  expect describe(:no_standing("A"))
    == "Notice A isn't addressed to the appellant, or to anyone they may act for."
  expect describe(:nothing_in_dispute("A"))
    == "Notice A charges nothing that the appellant disputes."
  expect describe(:undecided_demand(NamedCharge { notice: "A", charge: "tax" }))
    == `Notice A demands more for "tax" than the decision that it repeats.`
  expect describe(:debt_left_out(LeftOut { notice: "B", earlier: "A", charge: "tax" }))
    == `Notice B doesn't say what became of "tax", which A charged.`
  expect describe(:waiver_requested(Owed { charge: none, amount: 50 }))
    == "The appellant asks to be excused from paying the 50.00 that is outstanding of the filing fee."
}
