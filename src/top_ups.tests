import ./limits { Limits }
import ./money { one_cent }
import ./cover_helpers { Few }

fn units_to_add(
  lots: [Lot],
  issuer_limits: Limits,
  owed: Cents,
  step: Step = 1,
) -> List<(Text, Int)> {
  find(lots, cover_helpers.assess(lots, issuer_limits), owed, step)
    .map(each => (each.lot.security, each.units))
}

test "each top-up is the first number of units that covers" (
  drawn: List<(Few, Few)>,
  drawn_limits: [u8; 3],
  extra_owed: Few,
) {
  (lots, issuer_limits) =
    (cover_helpers.lots_from(drawn.first_items(8)), cover_helpers.limits_from(drawn_limits))
  owed = cover_helpers.eligible(lots, issuer_limits) + 1 + extra_owed * extra_owed
  var expected = List<(Text, Int)>()
  for security, own in lots.group_by(each => each.security) {
    // A unit is worth at least a cent, so the last of these fills any limit.
    for quantity in 1..=255 {
      if cover_helpers.eligible(lots + [Lot { ..own[0], quantity }], issuer_limits) >= owed {
        expected.push((security, quantity))
        break
      }
    }
  }

  expect units_to_add(lots, issuer_limits, owed) == expected
}

test "each round top-up is the first multiple that covers" (
  drawn: List<(Few, Few)>,
  drawn_limits: [u8; 3],
  extra_owed: Few,
  drawn_step: Few,
) {
  (lots, issuer_limits) =
    (cover_helpers.lots_from(drawn.first_items(8)), cover_helpers.limits_from(drawn_limits))
  (owed, step) =
    (cover_helpers.eligible(lots, issuer_limits) + 1 + extra_owed * extra_owed, drawn_step + 2)
  var expected = List<(Text, Int)>()
  for security, own in lots.group_by(each => each.security) {
    for steps in 1..=255.ceil_div(step) {
      if cover_helpers.eligible(lots + [Lot { ..own[0], quantity: steps * step }], issuer_limits)
          >= owed {
        expected.push((security, steps * step))
        break
      }
    }
  }

  expect units_to_add(lots, issuer_limits, owed, step) == expected
}

test "a security is left out if the total market value would be too large to count" {
  most = Int.max_value()
  issuer_limits: Limits = Map.of_pairs([("Acme", most), ("Bolt", 0)])
  bond = Lot { security: "A", issuer: "Acme", quantity: 1, price: one_cent * 3 / 2, haircut: 0 }
  excess = Lot { ..bond, security: "B", issuer: "Bolt", quantity: most - 11, price: one_cent }

  // There's room for 10 cents more, which is what 7 units are rounded down to.
  expect units_to_add([bond, excess], issuer_limits, 11) == [("A", 7)]
  expect units_to_add([bond, excess], issuer_limits, 12) == []

  // 5 units would cover this, but it's the rounded number that has to be counted.
  expect units_to_add([bond, excess], issuer_limits, 8, step: 7) == [("A", 7)]
  expect units_to_add([bond, excess], issuer_limits, 8, step: 4) == []
}

test "the most that can be owed may still be covered" {
  most = Int.max_value()
  bond = Lot { security: "A", issuer: "Acme", quantity: 1, price: one_cent, haircut: 0 }
  expect units_to_add([bond], Map.of_pairs([("Acme", most)]), most) == [("A", most - 1)]
}

test "a top-up may be rounded up to the most that can be counted, and no further" {
  most = Int.max_value()
  bond = Lot { security: "A", issuer: "Acme", quantity: 1, price: one_cent, haircut: 0 }
  issuer_limits: Limits = Map.of_pairs([("Acme", most)])
  expect units_to_add([bond], issuer_limits, each(2, most), step: most - 1) == [("A", most - 1)]
  expect units_to_add([bond], issuer_limits, 2, step: most) == []
  expect units_to_add([bond], issuer_limits, most, step: 100) == []
}
