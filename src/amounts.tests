import ./samples { charges, penalty }

fn charging(pairs: [(Text, Amount)]) -> Notice { Notice { ..penalty(), charges: charges(pairs) } }

fn original() -> Notice { charging([("tax 21", 900), ("interest 21", 50)]) }

// It lowers the tax for 2021, drops the interest, and deals with another year too.
fn review() -> Notice { charging([("tax 21", 600), ("tax 22", 700)]) }

test "by default, a challenge disputes what is left of the notice that it cites" {
  expect disputed(Map(), original(), review()) == charges([("tax 21", 600)])
  expect disputed(Map(), each(review(), charging([])), review()) == review().charges
}

test "a challenge may dispute a part, but never more than is charged" {
  wanted = charges([("tax 21", 900), ("interest 21", 50), ("tax 22", 0.01)])
  expect disputed(wanted, original(), review()) == charges([("tax 21", 600), ("tax 22", 0.01)])
  expect check(wanted, original(), "R", review()).is_empty()
}

test "a charge that neither notice has can be corrected" {
  expect check(charges([("tax 12", 900)]), original(), "R", review())
    == [:unknown_charge(NamedCharge { notice: "R", charge: "tax 12" })]
}

test "an appellant who has already won goes to a judge" {
  expect check(Map(), original(), "R", charging([("tax 21", 0), ("tax 22", 700)]))
    == [:nothing_in_dispute("R")]
}
