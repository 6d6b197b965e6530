// The procedural rules that the registry supplies.

pub module

import json { Json }
import ./calendar { Calendar, Count, Period }
import ./filing { Amount, Name }

pub data Rules {
  calendar: Calendar,
  correct_within: Period,                  // counted from the day of screening
  deemed_delivery_days: Map<Text, Count>,  // by method: calendar days to add to the evidence's date
  kinds: Map<Text, Kind>,                  // by name, such as "assessment"
  // The capacities in which one may appeal for another, each with the papers that show it.
  capacities: Map<Text, List<Requirement>> = Map(),
  filing_papers: List<Requirement> = [],
  // needed too if the appellant has a representative
  representative_papers: List<Requirement> = [],
  challenge_papers: List<Requirement> = [],
  fee: Fee = Fee { amount: 0 },
  tracks: Tracks,
}
  where every name, _ in fee.by_track { tracks.has(name) },
    "fee.by_track names a track that the rules don't have"

// The rules for one kind of notice.
pub data Kind { appeal: Route, papers: List<Requirement> = [], prepayment: Prepayment? = none }

pub type Route = within(Period) | after_review(Review) | not_allowed

// The taxpayer first has to ask the authority to review the decision.
pub data Review { request_within: Period, silence: Silence? = none }

// If the authority doesn't answer the request, the decision itself may be appealed.
pub data Silence { after: Period, appeal_within: Period? = none }

pub data Requirement { name: Name, needs_signature: Bool = false, is_curable: Bool = true }

// An appellant who lodges the `waiver_paper` asks a judge to excuse the payment.
pub data Fee {
  amount: Amount,                       // for a track with no entry
  by_track: Map<Text, Amount> = Map(),  // by the name of the track
  waiver_paper: Name? = none,
}

pub data Prepayment { percent: Percent, waiver_paper: Name? = none }
pub type Percent = Int where 0 <= it <= 100

pub data Tracks { limited: List<Track>, otherwise: Name }
pub data Track { name: Name, up_to: Amount }

pub fn Tracks.has(self, name: Str) -> Bool {
  name == @otherwise or @limited.any(track => track.name == name)
}

pub Rules is Json
