fn holding(market_value: Cents, haircut: BasisPoints) -> Holding {
  Holding { market_value, haircut }
}

fn ladder_of(holdings: [Holding]) -> Ladder {
  var ladder = Ladder.new()
  for each in holdings.sorted_by(each => -each.haircut) { ladder.push(each) }
  ladder
}

test "at the limit, only a lower haircut gains, and just the difference" {
  ladder = ladder_of([holding(800, 2500), holding(200, 500)])
  before = 800 * 7500 + 200 * 9500
  expect ladder.exact_eligible_with(holding(100, each(2500, 3000)), 1000) == before
  expect ladder.exact_eligible_with(holding(100, 500), 1000) == before + 100 * 2000
  expect ladder.exact_eligible_with(holding(5000, 500), 1000) == 1000 * 9500
}

test "the largest amounts are exact" {
  most = Int.max_value()
  expect ladder_of([holding(most, 2)]).exact_eligible_with(holding(most - 1, 1), most)
    == i128(most - 1) * 9999 + 9998
}

type Small = Int where 0 <= it <= 40
type HaircutIndex = Int where 0 <= it <= 4

// There are few haircuts, so that they often tie.
test "it agrees with valuing all the holdings afresh" (
  drawn: List<(Small, HaircutIndex)>,
  extra: (Small, HaircutIndex),
  limit: u8,
) {
  haircuts: [BasisPoints; 5] = [0, 1, 3333, 9999, whole]
  holdings = drawn.map(((value, index)) => holding(value, haircuts[index]))
  added = holding(extra.0, haircuts[extra.1])
  expect ladder_of(holdings).exact_eligible_with(added, limit) / whole
    == valuation.value(holdings + [added], limit).eligible
}
