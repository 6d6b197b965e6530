import ./filing { Challenge }
import ./results { screen_whole }
import ./samples { charges, penalty, record_of, sample_rules }
import ./screening { Outcome }

fn charging(pairs: [(Text, Amount)]) -> Notice { Notice { ..penalty(), charges: charges(pairs) } }

fn original() -> Notice { charging([("tax 21", 900), ("interest 21", 50)]) }

// It lowers the tax for 2021, drops the interest, and deals with another year too.
fn review() -> Notice { charging([("tax 21", 600), ("tax 22", 700)]) }

// The challenge cites O, which R replaced.
fn outcome_for(wanted: Charges, cited: Notice, decision: Notice) -> Outcome {
  record = record_of([("O", Notice { ..cited, replaced_by: ["R"] }), ("R", decision)])
  screen_whole(sample_rules(), record, Challenge { notice: "O", disputes: wanted })
}

test "by default, a challenge disputes what is left of the notice that it cites" {
  expect outcome_for(Map(), original(), review()).disputed == charges([("tax 21", 600)])
  expect outcome_for(Map(), each(review(), charging([])), review()).disputed == review().charges
}

test "a challenge may dispute a part, but never more than is charged" {
  wanted = charges([("tax 21", 900), ("interest 21", 50), ("tax 22", 0.01)])
  outcome = outcome_for(wanted, original(), review())
  expect outcome.disputed == charges([("tax 21", 600), ("tax 22", 0.01)])
  expect outcome.defects is [:debt_left_out(_)]
}

test "a charge that neither notice has can be corrected" {
  expect outcome_for(charges([("tax 12", 900)]), original(), review()).defects
    == [:unknown_charge(NamedCharge { notice: "R", charge: "tax 12" })]
}

test "an appellant who has already won goes to a judge" {
  won = charging([("tax 21", 0), ("interest 21", 0), ("tax 22", 700)])
  expect outcome_for(Map(), original(), won).defects == [:nothing_in_dispute("R")]
}

test "sums come in the decision's order, and left-out debts in the cited notice's" {
  wanted = charges([("tax 22", 1), ("interest 21", 1), ("tax 21", 1)])
  expect outcome_for(wanted, original(), review()).disputed.keys() == ["tax 21", "tax 22"]
  expect outcome_for(wanted, original(), charging([("tax 22", 700)])).defects
      is [:debt_left_out(first), :debt_left_out(_)]
    and first.charge == "tax 21"
}
