// The procedural rules that the registry supplies.
import json { Json }
import ./calendar { Calendar, Period }

pub data Rules {
  calendar: Calendar,
  correct_within: Period,  // counted from the day of screening
}

pub Rules is Json
