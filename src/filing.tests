import ./samples { charges, day, penalty }

test "a debt has its own history, or none if it has no entry" {
  own = History { replaced_by: ["R"], restates: "O", review_requested_on: day("2026-03-01") }
  notice = Notice {
    ..penalty(),
    charges: charges([("a", 1), ("b", 1)]),
    by_debt: Map.of_pairs([("a", own)]),
  }

  expect notice.replacements("a") == own.replaced_by and notice.original("a") == "O"
  expect notice.review_request("a") == own.review_requested_on

  other = each<Str?>("b", "unlisted", none)
  expect notice.replacements(other).is_empty() and notice.original(other) is none
  expect notice.review_request(other) is none
}
