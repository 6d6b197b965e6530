import ./samples { charges, sample_rules }

test "a threshold belongs to its track, in whatever order the tracks are listed" {
  var tracks = sample_rules().tracks
  if each(false, true) { tracks.limited.reverse() }
  expect choose(tracks, each<Amount>(0, 1000)) == "small"
  expect choose(tracks, each<Amount>(1000.01, 5000)) == "standard"
  expect choose(tracks, 5000.01) == "complex"
}

test "a charge counts once, and equal sums of different charges both count" {
  result = assign(sample_rules().tracks, [
    charges([("tax 21", 300)]),
    charges([("tax 21", 500), ("tax 22", 500)]),
    charges([("tax 21", 400), ("tax 22", 500)]),
  ])

  expect result == Assignment {
    counted: charges([("tax 21", 500), ("tax 22", 500)]),
    total: 1000,
    track: "small",
  }
}

test "a total that's too large to state takes the top track" {
  most: Amount = filing.Money.units(Int.max_value())
  result = assign(sample_rules().tracks, [charges([("a", most), ("b", 0.01)])])
  expect result.total is none and result.track == "complex"
}
