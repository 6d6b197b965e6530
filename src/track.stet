// Adds up what a filing disputes, and assigns its case track.

pub module

import json { Json }
import ./filing { Amount, Charges }
import ./rules { Tracks }

pub data Assignment {
  counted: Charges,
  total: Amount?,  // none if it's too large to be an Amount, and so above every threshold
  track: Text,
}

pub Assignment is Json

// The total has each disputed charge once, at the largest sum that any challenge disputes.
pub spec fn counts_once(counted: Charges, disputes: [Charges]) -> Bool {
  (every dispute in disputes {
    every charge, amount in dispute { counted.get(charge) is some(sum) and amount <= sum }
  })
    and every charge, sum in counted {
      any dispute in disputes { dispute.get(charge) == sum }
    }
}

// `disputes` has what each challenge disputes.
pub fn assign(tracks: Tracks, disputes: [Charges]) -> Assignment {
  spec exact = result.counted.values().sum(amount => amount.units)

  claim counts_once(result.counted, disputes)
  claim if result.total is some(total) { total.units == exact } else { exact > Int.max_value() }
  claim result.track == choose(tracks, result.total)

  counted = count_once(disputes)
  total = add_up(counted.values())
  Assignment { counted, total, track: choose(tracks, total) }
}

// So the track doesn't depend on the order of the challenges, or on any that are repeated.
internal proof fn same_disputes_same_track(tracks: Tracks, a: [Charges], b: [Charges]) {
  require every dispute in a {
    any same in b { identical(same, dispute) }
  }

  require every dispute in b {
    any same in a { identical(same, dispute) }
  }

  claim if assign(tracks, a) returns of_a {
    if assign(tracks, b) returns of_b { of_a.track == of_b.track }
  }

  if assign(tracks, a) returns of_a {
    if assign(tracks, b) returns of_b {
      prove every charge: Text { of_a.counted.get(charge) == of_b.counted.get(charge) }
      permutation_of_equal_maps(of_a.counted, of_b.counted)
    }
  }
}

fn count_once(disputes: [Charges]) -> Charges {
  claim counts_once(result, disputes)

  var counted: Charges = Map()
  for dispute in disputes {
    for charge, amount in dispute {
      edit sum = counted.get_or_insert(charge, amount)
      if amount > sum { sum = amount }
    }
  }

  counted
}

fn add_up(amounts: [Amount]) -> Amount? {
  spec exact = amounts.sum(amount => amount.units)
  claim if result is some(total) { total.units == exact } else { exact > Int.max_value() }

  var total: filing.Money = 0
  for amount in amounts { total = try total.checked_add(amount) }
  total
}

pub fn choose(tracks: Tracks, total: Amount?) -> Text {
  // It's the track with the lowest threshold that the total doesn't exceed.
  claim if total is some(sum) and tracks.limited.any(track => sum <= track.up_to) {
    any track in tracks.limited {
      result == track.name
        and sum <= track.up_to
        and every other in tracks.limited { other.up_to < sum or track.up_to <= other.up_to }
    }
  } else {
    result == tracks.otherwise
  }

  sum = total else return tracks.otherwise
  fitting = tracks.limited.filter(track => sum <= track.up_to)
  fitting.min_by(track => track.up_to)?.name else tracks.otherwise
}
