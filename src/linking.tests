import ./filing { History }
import ./results { advice, items, printed, screened }
import ./samples { charges, citing, day, filed, penalty, recent, record_of }

fn issued(on: Str, take replaced_by: List<filing.Name> = []) -> Notice {
  Notice { ..penalty(), issued_on: day(on), replaced_by }
}

test "every notice in a chain links to the one in force" {
  record = record_of([
    ("original", issued("2025-01-10", ["amended"])),
    ("other year", issued("2025-01-10", ["review", "review"])),
    ("amended", issued("2025-06-10", ["review"])),
    ("review", issued("2026-03-09")),
    ("reminder", Notice { ..issued("2025-03-01"), restates: "original" }),
  ])

  expect link(record, each("original", "other year", "amended", "review", "reminder"), all_debts)
    == :decision("review")
}

test "a replacement that came after the filing isn't followed" {
  original = issued("2026-02-10", ["amended"])
  record = record_of([("original", original), ("amended", issued("2026-03-10"))])
  expect link(record, "original", all_debts) == :decision("original")
  expect later_replacements("original", original, all_debts)
    == [:replaced_after_filing(Link { from: "original", to: "amended" })]
  expect link(record, "amended", all_debts)
    == :unlinked(:issued_after_filing(Dated { notice: "amended", on: day("2026-03-10") }))
}

test "a broken chain is reported and never guessed at" {
  record = record_of([
    ("dangling", issued("2026-01-10", ["lost"])),
    ("reminder", Notice { ..penalty(), restates: "lost" }),
    ("loop 1", issued("2026-01-10", ["loop 2"])),
    ("loop 2", issued("2026-01-10", ["loop 1"])),
    ("backward", issued("2026-02-11", ["sound"])),
    ("split", issued("2026-01-10", ["sound", "sound too"])),
    ("sound", penalty()),
    ("sound too", penalty()),
  ])

  expect link(record, "lost", all_debts) == :unlinked(:unknown_notice("lost"))
  expect link(record, "dangling", all_debts)
    == :unlinked(:missing_link(Link { from: "dangling", to: "lost" }))
  expect link(record, "reminder", all_debts)
    == :unlinked(:missing_link(Link { from: "reminder", to: "lost" }))
  expect link(record, "loop 1", all_debts) == :unlinked(:circular_links("loop 1"))
  expect link(record, "backward", all_debts)
    == :unlinked(:replaced_by_earlier(Link { from: "backward", to: "sound" }))
  expect link(record, "split", all_debts) == :unlinked(:split_decision("split"))
  expect link(record, "sound", all_debts) == :decision("sound")
}

test "a reminder can't be older than the decision that it repeats" {
  record = record_of([
    ("P", issued("2026-02-10")),
    ("same day", Notice { ..issued("2026-02-10"), restates: "P" }),
    ("older", Notice { ..issued("2026-02-09"), restates: "P" }),
  ])

  expect link(record, "same day", all_debts) == :decision("P")
  expect link(record, "older", all_debts)
    == :unlinked(:restates_later(Link { from: "older", to: "P" }))
}

test "each debt is followed by its own entries" {
  entries: List<(Text, History)> = [
    ("reviewed", History { replaced_by: ["R"] }),
    ("repeated", History { restates: "O" }),
    ("lost", History { replaced_by: ["X"] }),
  ]

  divided = Notice {
    ..issued("2026-01-10"),
    charges: charges([("reviewed", 1), ("repeated", 1), ("lost", 1), ("other", 1)]),
    by_debt: Map.of_pairs(entries),
  }

  record = record_of([
    ("first", issued("2025-01-10", ["A"])),
    ("A", divided),
    ("O", issued("2025-06-10")),
    ("R", issued("2026-02-10")),
  ])

  expect way_from(record, "first", "reviewed") == ["first", "A", "R"]
  expect link(record, "first", "reviewed") == :decision("R")
  expect link(record, "first", "repeated") == :decision("O")
  expect link(record, "first", "lost") == :unlinked(:missing_link(Link { from: "A", to: "X" }))
  expect link(record, "first", each<Str?>("other", all_debts)) == :decision("A")
}

test "a blank citation is the same as none" {
  appeal = filed(
    [("R", recent("review decision", [("tax", 900)]))],
    [citing(""), citing("  "), citing(none), citing("R")],
  )

  expect advice(appeal) == [:correct, :correct, :correct, :register]
  expect items(screened(appeal))
    == ["1. Identify the decision that you challenge. (challenges 1, 2, 3)"]
  expect printed(appeal).count("ask for correction\n  Cites no notice\n") == 3
}
