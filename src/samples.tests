// Values that several tests share.
import time { Date }
import ./calendar { Calendar }
import ./filing { Amount, Challenge, Charges, Delivery, Name, Notice, Record }
import ./rules { Kind, Review, Rules, Silence, Track, Tracks }
import ./screening { Outcome, screen_challenge }

pub fn day(text: Str) -> Date { Date.parse(text) else panic("a test names a real date") }

pub fn sample_rules() -> Rules {
  review = Review { request_within: :days(30), silence: Silence { after: :months(6) } }
  Rules {
    calendar: Calendar { closed_weekdays: [:saturday, :sunday] },
    correct_within: :days(16),
    deemed_delivery_days: Map.of_pairs([("hand", 0), ("post", 3)]),
    tracks: Tracks {
      limited: [Track { name: "small", up_to: 1000 }, Track { name: "standard", up_to: 5000 }],
      otherwise: "complex",
    },
    kinds: Map.of_pairs([
      ("penalty", Kind { appeal: :within(:days(30)) }),
      ("assessment", Kind { appeal: :after_review(review) }),
      ("review decision", Kind { appeal: :within(:days(30)) }),
      ("letter", Kind { appeal: :not_allowed }),
    ]),
  }
}

pub fn delivered(on: Str, take method: Name = "hand") -> Delivery {
  Delivery { source: "the receipt", method, on: day(on) }
}

pub fn charges(pairs: [(Text, Amount)]) -> Charges { Map.of_pairs(pairs) }

// A penalty that the appellant can still challenge.
pub fn penalty() -> Notice {
  Notice {
    kind: "penalty",
    issued_on: day("2026-02-10"),
    addressees: ["Ann"],
    charges: charges([("penalty 23", 500)]),
  }
}

// An assessment from a year before the filing, which has to be reviewed first.
pub fn assessment() -> Notice {
  Notice {
    ..penalty(),
    kind: "assessment",
    issued_on: day("2025-02-10"),
    deliveries: [delivered("2025-02-10")],
  }
}

// A filing made on Monday 2026-03-09.
pub fn record_of(notices: [(Text, Notice)]) -> Record {
  Record {
    reference: "TA-1",
    filed_on: day("2026-03-09"),
    screened_on: day("2026-03-12"),
    appellant: "Ann",
    notices: Map.of_pairs(notices),
  }
}

pub fn screen_whole(registry: Rules, record: Record, challenge: Challenge) -> Outcome {
  [only] = screen_challenge(registry, record, challenge) else panic("the challenge has one part")
  only
}
