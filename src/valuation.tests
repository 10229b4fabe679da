fn holding(market_value: Cents, haircut: BasisPoints) -> Holding {
  Holding { market_value, haircut }
}

fn eligible(holdings: [Holding], limit: Cents) -> Cents { value(holdings, limit).eligible }

test "under the limit, only the haircut comes off" {
  expect value([holding(1000, 1000)], 5000)
    == Valuation { market_value: 1000, excess: 0, haircut: 100, eligible: 900 }
}

test "exactly at the limit, nothing is set aside" {
  expect value([holding(1000, 1000)], 1000)
    == Valuation { market_value: 1000, excess: 0, haircut: 100, eligible: 900 }
}

test "the excess isn't haircut as well" {
  // Taking both the excess and a haircut on the whole 1,500 would leave 850.
  expect value([holding(1500, 1000)], 1000)
    == Valuation { market_value: 1500, excess: 500, haircut: 100, eligible: 900 }
}

test "the excess comes from the highest haircut, in any order" {
  expect eligible([holding(3000, 0), holding(1000, 4000)], 2000) == 2000
  expect eligible([holding(1000, 4000), holding(3000, 0)], 2000) == 2000
}

test "it makes no difference which of two equal haircuts is set aside" {
  expect eligible([holding(700, 1000), holding(100, 0), holding(300, 1000)], 600) == 100 + 450
  expect eligible([holding(300, 1000), holding(100, 0), holding(700, 1000)], 600) == 100 + 450
}

test "shares that are added to a full limit of bonds take nothing from them" {
  bonds = holding(100_000_000, 500)
  expect eligible([bonds], 100_000_000) == 95_000_000

  // Whether or not the shares' value was rounded down.
  shares = holding(each(98_300_000, 98_000_000), 2500)
  expect eligible([bonds, shares], 100_000_000) == 95_000_000
}

test "a part of a cent is never eligible" {
  expect eligible([holding(9999, 1)], 9999) == 9998  // 9,998.0001
  expect eligible([holding(1, 1)], 1) == 0           // 0.9999
}

test "there is only one rounding" {
  // Rounding the haircut value of 900.9 and then scaling it to the limit would give 899.
  expect eligible([holding(1001, 1000)], 1000) == 900
  expect eligible([holding(1, 5000), holding(1, 5000)], 2) == 1
}

test "no holdings, a limit of nothing and a full haircut leave nothing" {
  expect value([], 100) == Valuation { market_value: 0, excess: 0, haircut: 0, eligible: 0 }
  expect value([holding(70, 100)], 0)
    == Valuation { market_value: 70, excess: 70, haircut: 0, eligible: 0 }
  expect value([holding(70, whole)], 100)
    == Valuation { market_value: 70, excess: 0, haircut: 70, eligible: 0 }
}

test "the largest market value is exact, and one cent more fails" {
  most = Int.max_value()
  expect eligible([holding(most, 0)], most) == most
  expect eligible([holding(most, 1)], most - 1) == 9_222_449_699_651_090_328
  expect value([holding(most, 0), holding(1, 0)], most) fails TooLarge {}
}
