import ./pledge { Position }
import ./screening { Verdict }

fn screened(issuer: Str, take verdict: Verdict) -> Screened {
  position = Position { security: "S", issuer, asset_class: "equity", rating: "", quantity: 1 }
  Screened { position, verdict }
}

fn counted(issuer: Str, market_value: Cents) -> Screened {
  screened(issuer, :counted(Holding { market_value, haircut: 1000 }, market_value * money.one_cent))
}

fn rejected(issuer: Str) -> Screened { screened(issuer, :rejected(:no_band)) }

const some_limits: Limits = Map.of_pairs([("Acme", 1000), ("Bolt", 5000), ("Cobalt", 5000)])

test "an issuer's positions share one limit, wherever they are in the pledge" {
  assessment =
    assess([counted("Acme", 700), counted("Bolt", 2000), counted("Acme", 800)], some_limits)
  expect assessment.issuers.keys() == ["Acme", "Bolt"]
  expect assessment.issuers.values() == [
    Exposure {
      limit: 1000,
      valuation: Valuation { market_value: 1500, excess: 500, haircut: 100, eligible: 900 },
    },
    Exposure {
      limit: 5000,
      valuation: Valuation { market_value: 2000, excess: 0, haircut: 200, eligible: 1800 },
    },
  ]
  expect assessment.total
    == Valuation { market_value: 3500, excess: 500, haircut: 300, eligible: 2700 }
}

test "rejected positions change nothing" {
  expect assess(
    [rejected("Acme"), counted("Acme", 1000), rejected("Cobalt"), rejected("Dune")],
    some_limits,
  ) == assess([counted("Acme", 1000)], some_limits)
}

test "an empty pledge is worth nothing" {
  expect assess([], some_limits).total
    == Valuation { market_value: 0, excess: 0, haircut: 0, eligible: 0 }
}

test "a total that can't be held fails" {
  expect assess(
    [counted("Acme", Int.max_value()), counted("Bolt", 1)],
    some_limits,
  ) fails TooLarge {}
}
