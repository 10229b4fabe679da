// These tests call the real Python module.

fn quote_on(day: Str, security: Str, band: Band) -> Quote {
  date = time.Date.read(day) else panic("the test gives a date")
  Pricing.open_book(grants.readable("testdata/odd-prices"), date).quote(security, band)
}

fn quote(security: Str, low: Int, high: Int) -> Quote {
  quote_on("2027-01-07", security, Band { low, high })
}

test "both ends of a band are inside it" {
  expect quote("PLAIN", 500, 600) == :in_band(9_951_900_000, 500, Labels {})
  expect quote("PLAIN", 400, 500) == :in_band(9_951_900_000, 500, Labels {})
  expect quote("PLAIN", 501, 600) == :out_of_band(500, Labels {})
  expect quote("PLAIN", 400, 499) == :out_of_band(500, Labels {})
}

test "a haircut is out of its band whatever the price" {
  expect quote(each("FREE", "NEGATIVE-PRICE", "HUGE-PRICE"), 0, 499) == :out_of_band(500, Labels {})
}

test "a negative haircut is outside the widest band" {
  expect quote("NEGATIVE-HAIRCUT", 0, 10_000) == :out_of_band(-500, Labels {})
}

test "a security that can't be priced comes back with the reason" {
  expect quote("UNKNOWN", 0, 500) == :unpriced("it isn't in the price files for 2027-01-07")
  expect quote(each("HUGE-PRICE", "HUGE-NEGATIVE-PRICE"), 0, 500)
    == :unpriced("the price has too many digits")
  expect quote(each("HUGE-HAIRCUT", "HUGE-NEGATIVE-HAIRCUT"), 0, 500)
    == :unpriced("the haircut has too many digits")
}

test "the largest price comes back whole" {
  expect quote("LARGEST-PRICE", 0, 500)
    == :in_band(i128(Int.max_value()) * 1_000_000 + 999_999, 500, Labels {})
}

test "what the files say of a security comes back, whether or not its haircut is in the band" {
  labels = Labels { issuer: "Acme", rating: "" }
  expect quote("LABELLED", 0, 500) == :in_band(100_000_000, 500, labels)
  expect quote("LABELLED", 0, 499) == :out_of_band(500, labels)
}

test "a day with no files fails" {
  expect quote_on("2027-01-08", "PLAIN", Band { low: 0, high: 500 }) fails UnusablePrices {
    message: "there are no price files for 2027-01-08",
  }
}
