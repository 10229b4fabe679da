import ./limits { Limits }
import ./money { one_cent }
import ./cover_helpers { Few }

fn returns_from(lots: [Lot], issuer_limits: Limits, owed: Cents, step: Step = 1) -> Returns {
  find(lots, cover_helpers.assess(lots, issuer_limits), owed, step)
}

fn one_fewer(lots: [Lot], at: Int) -> List<Lot> {
  var fewer = copy lots
  fewer[at].quantity -= 1
  fewer
}

test "the returns are those of taking out a unit at a time" (
  drawn: List<(Few, Few)>,
  drawn_limits: [u8; 3],
  surplus: Few,
) {
  (lots, issuer_limits) =
    (cover_helpers.lots_from(drawn.first_items(12)), cover_helpers.limits_from(drawn_limits))
  owed = max(cover_helpers.eligible(lots, issuer_limits) - surplus * surplus, 0)
  var left = lots.sorted_by(each => whole - each.haircut)
  for at in 0..left.size {
    while left[at].quantity > 0
        and cover_helpers.eligible(one_fewer(left, at), issuer_limits) >= owed {
      left[at].quantity -= 1
    }
  }

  found = returns_from(lots, issuer_limits, owed)
  expect found.lines.map(line => Lot { ..line.lot, quantity: line.kept }) == left
  expect found.eligible_after == cover_helpers.eligible(left, issuer_limits)
}

test "each round return is the whole line, or else the largest multiple that leaves cover" (
  drawn: List<(Few, Few)>,
  drawn_limits: [u8; 3],
  surplus: Few,
  drawn_step: Few,
) {
  (lots, issuer_limits) =
    (cover_helpers.lots_from(drawn.first_items(12)), cover_helpers.limits_from(drawn_limits))
  (owed, step) =
    (max(cover_helpers.eligible(lots, issuer_limits) - surplus * surplus, 0), drawn_step + 2)
  var left = lots.sorted_by(each => whole - each.haircut)
  for at in 0..left.size {
    pledged = left[at].quantity
    for returned in reverse 0..=pledged {
      if returned < pledged and returned % step != 0 { continue }
      left[at].quantity = pledged - returned
      if cover_helpers.eligible(left, issuer_limits) >= owed { break }
    }
  }

  found = returns_from(lots, issuer_limits, owed, step)
  expect found.lines.map(line => Lot { ..line.lot, quantity: line.kept }) == left
  expect found.eligible_after == cover_helpers.eligible(left, issuer_limits)
}

test "the excess of a line that had to stay takes the place of a later line's units" {
  dear = Lot { security: "A", issuer: "Acme", quantity: 1, price: 1000 * one_cent, haircut: 2000 }
  cheap = Lot { ..dear, security: "B", quantity: 500, price: one_cent, haircut: 1000 }

  // 850 is eligible. Each of the cheap units that goes costs only a tenth of a cent.
  found = returns_from([cheap, dear], Map.of_pairs([("Acme", 1000)]), 820)
  expect found.lines == [Return { lot: dear, kept: 1 }, Return { lot: cheap, kept: 200 }]
  expect found.eligible_after == 820
}

test "the largest line is split exactly" {
  most = Int.max_value()
  bond = Lot { security: "A", issuer: "Acme", quantity: most, price: one_cent, haircut: 0 }
  owed = each(0, 1, most - 1, most)
  expect returns_from([bond], Map.of_pairs([("Acme", most)]), owed)
    == Returns { lines: [Return { lot: bond, kept: owed }], eligible_after: owed }
}

test "the largest line is rounded exactly, even by the largest step" {
  most = Int.max_value()
  bond = Lot { security: "A", issuer: "Acme", quantity: most, price: one_cent, haircut: 0 }
  (owed, step, kept) =
    each((1, 100, 7), (8, 100, 107), (1, most - 1, 1), (1, most, most), (0, most, 0))
  expect returns_from([bond], Map.of_pairs([("Acme", most)]), owed, step)
    == Returns { lines: [Return { lot: bond, kept }], eligible_after: kept }
}
