// The procedural rules that the registry supplies.
import json { Json }
import ./calendar { Calendar, Count, Period }

pub data Rules {
  calendar: Calendar,
  correct_within: Period,                  // counted from the day of screening
  deemed_delivery_days: Map<Text, Count>,  // by method: calendar days to add to the evidence's date
  kinds: Map<Text, Kind>,                  // by name, such as "assessment"
}

// The rules for one kind of notice.
pub data Kind { appeal: Route }

pub type Route = within(Period) | after_review(Review) | not_allowed

// The taxpayer first has to ask the authority to review the decision.
pub data Review { request_within: Period, silence: Silence? = none }

// If the authority doesn't answer the request, the decision itself may be appealed.
pub data Silence { after: Period, appeal_within: Period? = none }

pub Rules is Json
