// The number by which a challenge, or a part of one, is named.

pub module

pub data Label { challenge: Int, part: Int? = none }

pub spec fn Label.precedes(self, other: Label) -> Bool {
  @challenge < other.challenge
    or (@challenge == other.challenge and (@part else 0) < (other.part else 0))
}

// They're in order, so none is repeated.
pub spec fn are_rising(named: [Label]) -> Bool {
  every at in 1..named.size { named[at - 1].precedes(named[at]) }
}

pub Label is Shown {
  fn text(self) -> Text {
    if @part is some(part) { "{@challenge}.{part}" } else { "{@challenge}" }
  }
}

pub Label is FromText {
  fn read(text: Str) -> Label? {
    (challenge, rest) = text.cut('.')
    part: Int? = if rest is some(digits) { try digits.to_int() } else { none }
    Label { challenge: try challenge.to_int(), part }
  }
}
