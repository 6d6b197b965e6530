// Words each defect. A curable one is an instruction to the appellant, and any other a finding.
import ./defects { Act, Defect, Overdue, Owed, Subject }
import ./filing { Amount }
import ./undisputed { Undisputed }

pub fn describe(defect: Defect) -> Text {
  match defect {
    :no_notice_cited => "Identify the decision that you challenge."
    :unknown_notice(id) => "No notice {id} is on file. Correct the reference, or supply the notice."
    :missing_link(link) => "Notice {link.from} refers to {link.to}, which isn't on file."
    :circular_links(id) => "The links from notice {id} run in a circle."
    :replaced_by_earlier(link) =>
      "Notice {link.from} is said to be replaced by the earlier {link.to}."
    :restates_later(link) => "Notice {link.from} is said to repeat the later {link.to}."
    :split_decision(id) => "Several notices replace {id}, and it's unclear which is challenged."
    :issued_after_filing(dated) =>
      "Notice {dated.notice} was issued on {dated.on}, after the appeal was filed."
    :replaced_after_filing(link) =>
      "Notice {link.from} was replaced by {link.to} after the appeal was filed."
    :unknown_kind(kind) => "The rules don't say how a notice of the kind \"{kind}\" is appealed."
    :not_appealable(id) => "The rules allow no appeal against a notice such as {id}."
    :late(overdue) => "{lodged(overdue)}, after the last day, {overdue.due}."
    :lateness_disputed(overdue) =>
      "{lodged(overdue)}. The delivery dates conflict: by one the last day was "
        + "{overdue.due}, and by another it was in time."
    :lateness_unclear(id) =>
      "The evidence of delivery of {id} can't all be relied on, and timeliness depends on it."
    :receipt_denied(id) => "Delivery of {id} is denied, and timeliness depends on it."
    :delivery_unproved(id) => "Supply evidence of when you received {id}."
    :impossible_delivery(dated) =>
      "Notice {dated.notice} can't have been sent or received on {dated.on}."
    :unknown_delivery_method(sent) =>
      "The rules don't provide for delivery of {sent.notice} by \"{sent.method}\"."
    :review_not_requested(id) =>
      "Notice {id} has to be reviewed first, and no review was requested."
    :review_pending(id) => "The appeal came before the review of {id} had run its course."
    :review_before_notice(dated) =>
      "The request for review of {dated.notice} is dated {dated.on}, before the notice."
    :missing_paper(missing) if missing.is_curable and missing.needs_signature =>
      "Supply {paper(missing.paper, missing.subject)}, signed."
    :missing_paper(missing) if missing.is_curable =>
      "Supply {paper(missing.paper, missing.subject)}."
    :missing_paper(missing) =>
      "The appeal lacks {paper(missing.paper, missing.subject)}, which can't be supplied later."
    :unsigned_paper(wanted) if wanted.is_curable => "Sign {paper(wanted.paper, wanted.subject)}."
    :unsigned_paper(wanted) =>
      "Nobody signed {paper(wanted.paper, wanted.subject)}, which can't be signed later."
    :no_standing(id) =>
      "Notice {id} isn't addressed to the appellant, or to anyone they may act for."
    :unknown_charge(named) =>
      "Notice {named.notice} has no charge \"{named.charge}\". Say which one you dispute."
    :nothing_in_dispute(id) => "Notice {id} charges nothing that the appellant disputes."
    :undecided_demand(named) =>
      "Notice {named.notice} demands more for \"{named.charge}\" than the decision that it repeats."
    :debt_left_out(left) => "Notice {left.notice} doesn't say what became of \"{left.charge}\", "
      + "which {left.earlier} charged."
    :unpaid(owed) => "Pay {debt(owed)}."
    :waiver_requested(owed) => "The appellant asks to be excused from paying {debt(owed)}."
  }
}

// Follows a request for a prepayment, if the list has several for that debt.
pub fn one_payment(charge: Str, sum: Amount) -> Text {
  "One payment of {sum.text().with_commas()} meets every request for {charge}."
}

pub fn warning(item: Undisputed) -> Text {
  "Notice {item.notice} also charges {item.amount.text().with_commas()} of {item.charge}, "
    + "which this appeal doesn't dispute."
}

pub table act_name(act: Act) -> Str {
  :appeal         => "appeal"
  :review_request => "request for review"
}

fn lodged(overdue: Overdue) -> Text {
  "The {act_name(overdue.act)} against {overdue.notice} was lodged on {overdue.acted_on}"
}

fn paper(name: Str, subject: Subject) -> Text {
  match subject {
    :filing => "the {name} for the filing as a whole"
    :challenge => "the {name}"
    :notice(id) => "the {name} for {id}"
    :person(person) => "the {name} to act for {person}"
  }
}

fn debt(owed: Owed) -> Text {
  purpose = owed.charge.map(charge => "the prepayment on {charge}") else "the filing fee"
  reason = owed.track.map(name => " for the {name} track") else ""
  "the {owed.amount.text().with_commas()} that is outstanding of {purpose}{reason}"
}
