// Values that several tests share.
import json
import time { Date }
import ./calendar { Calendar }
import ./filing {
  Amount, Challenge, Challenges, Charges, Delivery, Filing, History, Name, Notice, Paper, Payment,
  Record,
}
import ./rules { Kind, Review, Rules, Silence, Track, Tracks }

pub fn day(text: Str) -> Date { Date.parse(text) else panic("a test names a real date") }

pub fn plus(date: Date, days: Int) -> Date { date.plus_days(days) else panic("it's near 2026") }

pub fn sample_rules() -> Rules {
  review = Review { request_within: :days(30), silence: Silence { after: :months(6) } }
  Rules {
    calendar: Calendar { closed_weekdays: [:saturday, :sunday] },
    correct_within: :days(16),
    deemed_delivery_days: Map.of_pairs([("hand", 0), ("post", 3)]),
    tracks: Tracks {
      limited: [Track { name: "small", up_to: 1000 }, Track { name: "standard", up_to: 5000 }],
      otherwise: "complex",
    },
    kinds: Map.of_pairs([
      ("penalty", Kind { appeal: :within(:days(30)) }),
      ("assessment", Kind { appeal: :after_review(review) }),
      ("review decision", Kind { appeal: :within(:days(30)) }),
      ("letter", Kind { appeal: :not_allowed }),
    ]),
  }
}

pub fn delivered(on: Str, take method: Name = "hand") -> Delivery {
  Delivery { source: "the receipt", method, on: day(on) }
}

pub fn paid(amount: Amount, on: Str = "2026-03-09") -> Payment { Payment { amount, on: day(on) } }

pub fn charges(pairs: [(Text, Amount)]) -> Charges { Map.of_pairs(pairs) }

// A penalty that the appellant can still challenge.
pub fn penalty() -> Notice {
  Notice {
    kind: "penalty",
    issued_on: day("2026-02-10"),
    addressees: ["Ann"],
    charges: charges([("penalty 23", 500)]),
  }
}

// An assessment from a year before the filing, which has to be reviewed first.
pub fn assessment() -> Notice {
  Notice {
    ..penalty(),
    kind: "assessment",
    issued_on: day("2025-02-10"),
    deliveries: [delivered("2025-02-10")],
  }
}

// A filing made on Monday 2026-03-09.
pub fn record_of(notices: [(Text, Notice)]) -> Record {
  Record {
    reference: "T",
    filed_on: day("2026-03-09"),
    screened_on: day("2026-03-12"),
    appellant: "Ann",
    notices: Map.of_pairs(notices),
  }
}

// The rest builds whole filings, for the example's rules.

const rules_json: [u8] = embed "../example/rules.json"

pub fn example_rules() -> Rules {
  json.decode_strict<Rules>(rules_json) catch _ { panic("the example's rules can be read") }
}

// A decision that's in time, and has its papers.
pub fn recent(take kind: Name, sums: [(Text, Amount)]) -> Notice {
  Notice {
    kind,
    issued_on: day("2026-02-20"),
    addressees: ["Ann"],
    charges: charges(sums),
    deliveries: [delivered("2026-02-20", "post")],
    papers: [Paper { name: "copy of the notice" }],
  }
}

pub fn posted(take kind: Name, on: Str, sums: [(Text, Amount)]) -> Notice {
  Notice { ..recent(kind, sums), issued_on: day(on), deliveries: [delivered(on, "post")] }
}

pub fn replaced(take kind: Name, issued_on: Str, sums: [(Text, Amount)], take by: Name) -> Notice {
  Notice {
    kind,
    issued_on: day(issued_on),
    addressees: ["Ann"],
    charges: charges(sums),
    replaced_by: [by],
  }
}

pub fn reminder(on: Str, take original: Name, sums: [(Text, Amount)]) -> Notice {
  Notice { ..posted("reminder", on, sums), restates: original }
}

pub fn citing(id: Text?, disputes: [(Text, Amount)] = []) -> Challenge {
  Challenge {
    notice: id,
    disputes: charges(disputes),
    papers: [Paper { name: "statement of grounds" }],
  }
}

// The fee is paid, and the form is signed.
pub fn filed(notices: [(Text, Notice)], take challenges: Challenges) -> Filing {
  record = Record {
    ..record_of(notices),
    screened_on: day("2026-03-13"),
    papers: [Paper { name: "appeal form", is_signed: true }],
    fee_payments: [Payment { amount: 50, on: day("2026-03-09") }],
  }

  Filing { record, challenges }
}

pub const both_years: List<(Text, Amount)> = [("tax21", 8000), ("tax22", 7000)]
pub const first_year: List<(Text, Amount)> = [("tax21", 8000)]

// A charges both years, and its review decision R lists these sums.
pub fn reviewed(listed: [(Text, Amount)]) -> Filing {
  filed(
    [
      ("A", replaced("assessment", "2025-06-02", both_years, "R")),
      ("R", recent("review decision", listed)),
    ],
    [citing("A", both_years), citing("A"), citing("A", first_year), citing("R")],
  )
}

// The one challenge cites A, whose two years are reviewed separately, in R and S.
pub fn year_by_year(second_sum: Amount = 6000) -> Filing {
  divided = Notice {
    ..posted("assessment", "2025-06-02", both_years),
    by_debt: Map.of_pairs([("tax21", by("R")), ("tax22", by("S"))]),
  }

  filed(
    [
      ("A", divided),
      ("R", recent("review decision", first_year)),
      ("S", recent("review decision", [("tax22", second_sum)])),
    ],
    [citing("A")],
  )
}

pub fn second_year_won() -> Filing { year_by_year(0) }

pub fn by(take id: Name) -> History { History { replaced_by: [id] } }

// The one challenge cites M, a reminder that lists nothing.
pub fn through_bare_reminder(
  take appeal: Filing,
  take original: Name,
  on: Str = "2026-03-02",
) -> Filing {
  appeal.record.notices["M"] = reminder(on, original, [])
  appeal.challenges = [citing("M")]
  appeal
}
