import grants
import time
import ./schedule { Category }

const band = Band { low: 400, high: 600 }

const bond = Position {
  security: "PLAIN",
  issuer: "Acme",
  asset_class: "corporate",
  rating: "A",
  quantity: 10,
}

// Uses the real Python module, in whose files PLAIN has a price of 99.519 and a haircut of 500.
fn verdict(position: Position) -> Verdict {
  bands = Map.of_pairs([
    (Category { asset_class: "corporate", rating: "A" }, band),
    (Category { asset_class: "corporate", rating: "B" }, Band { low: 501, high: 900 }),
  ])
  day = time.Date.of(2027, 1, 7) else panic("that's a date")
  book = Pricing.open_book(grants.readable("testdata/odd-prices"), day)
  screen(position, bands, limits.parse("issuer,limit\nAcme,1\n"), book)
}

test "a position counts at its quantity times its price, rounded down to a cent" {
  expect verdict(bond) == :counted(Holding { market_value: 99_519, haircut: 500 }, 99_5190_0000)
  expect verdict(Position { ..bond, quantity: 1 })
    == :counted(Holding { market_value: 9951, haircut: 500 }, 99_5190_0000)
}

test "the band is the one for the position's own class and rating" {
  expect verdict(Position { ..bond, rating: "B" })
    == :rejected(:out_of_band(500, Band { low: 501, high: 900 }))
  expect verdict(Position { ..bond, rating: each("AA", "a", "") }) == :rejected(:no_band)
  expect verdict(Position { ..bond, asset_class: "equity" }) == :rejected(:no_band)
}

test "an issuer that isn't in the limits is rejected, however it's spelled" {
  expect verdict(Position { ..bond, issuer: each("Bolt", "ACME") }) == :rejected(:no_limit)
}

test "a position needs a price of at least a cent" {
  expect verdict(Position { ..bond, security: "ONE-CENT" })
    == :counted(Holding { market_value: 10, haircut: 500 }, one_cent)
  expect verdict(Position { ..bond, security: each("ALMOST-A-CENT", "FREE", "NEGATIVE-PRICE") })
    == :rejected(:price_under_a_cent)
  expect verdict(Position { ..bond, security: "UNKNOWN" }) is :rejected(:unpriced(_))
}

test "a market value that can't be held is rejected" {
  expect verdict(Position { ..bond, quantity: Int.max_value() }) == :rejected(:too_large)

  largest = Position { ..bond, security: "LARGEST-PRICE", quantity: 1 }
  price: Price = 92_233_720_368_547_758_0799_9999
  expect verdict(largest)
    == :counted(Holding { market_value: Int.max_value(), haircut: 500 }, price)
  expect verdict(Position { ..largest, quantity: each(2, Int.max_value()) })
    == :rejected(:too_large)
}

test "a haircut outside its band is the reason, whatever else is wrong" {
  expect verdict(Position { ..bond, security: "FREE", issuer: "Bolt", rating: "B" })
    is :rejected(:out_of_band(500, _))
}

test "a difference from the price files is the reason, ahead of the band and the limit" {
  labelled = Position { ..bond, security: "LABELLED", rating: each("A", "B") }
  expect verdict(labelled) == :rejected(:mislabelled(:rating("")))
  expect verdict(Position { ..labelled, issuer: "ACME" })
    == :rejected(:mislabelled(:issuer("Acme")))
}

test "a position that isn't priced is rejected for that, whatever its labels" {
  expect verdict(Position { ..bond, security: "HUGE-LABELLED" })
    == :rejected(:unpriced("the price has too many digits"))
}

test "a name is compared whole, and shown to 40 characters" {
  start = each("x", "é", "😀").repeat(40)
  position = Position { ..bond, issuer: "{start}a" }
  expect first_difference(position, Labels { issuer: "{start}a" }) is none
  expect first_difference(position, Labels { issuer: "{start}b" }) == some(:issuer("{start}..."))
  expect first_difference(position, Labels { issuer: start }) == some(:issuer(start))
}
