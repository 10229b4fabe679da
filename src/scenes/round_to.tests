// Returns and top-ups in round numbers.
import server/scenarios
import /src/main { check, expect_cover, mixed_pledge, with_sample }

test "a return is rounded, but a whole line goes back with its odd units" with scenarios {
  expect_cover(
    mixed_pledge,
    "2500000.00",
    0,
    """
      Owed: 2,500,000.00
      Surplus: 403,904.59

      All of these can be returned:
      Security   Issuer  Pledged  Return
      ACME       Acme      6,000   6,000
      BOLT       Bolt        333     333
      ACME-2030  Acme      1,200     600
      Eligible after returns: 2,520,506.25
      """,
    round_to: "100",
  )
}

test "a later line uses the surplus that rounding left" with scenarios {
  expect_cover(
    ["ACME,Acme,equity,,1000", "BOLT,Bolt,equity,,5000"],
    "83600.00",
    0,
    """
      Owed: 83,600.00
      Surplus: 4,926.25

      All of these can be returned:
      Security  Issuer  Pledged  Return
      ACME      Acme      1,000     100
      BOLT      Bolt      5,000     100
      Eligible after returns: 83,755.72
      """,
    round_to: "100",
  )
}

test "a return that rounds to 0 has no row" with scenarios {
  expect_cover(
    ["T-2031,Treasury,government,AAA,2000"],
    "1920000.00",
    0,
    """
      Owed: 1,920,000.00
      Surplus: 30,506.25

      Nothing can be returned.
      """,
    round_to: "100",
  )
}

// 674 bonds could go, and the nearest hundred would leave a shortfall of 24,493.75.
test "a return is never rounded up" with scenarios {
  expect_cover(
    mixed_pledge,
    "2450000.00",
    0,
    """
      Owed: 2,450,000.00
      Surplus: 453,904.59

      All of these can be returned:
      Security   Issuer  Pledged  Return
      ACME       Acme      6,000   6,000
      BOLT       Bolt        333     333
      ACME-2030  Acme      1,200     600
      Eligible after returns: 2,520,506.25
      """,
    round_to: "100",
  )
}

test "top-ups are rounded" with scenarios {
  expect_cover(
    mixed_pledge,
    "3000500.00",
    1,
    """
      Owed: 3,000,500.00
      Shortfall: 96,595.41

      Any one of these would cover it:
      Security  Issuer      Add
      T-2031    Treasury    100
      BOLT      Bolt      9,500
      """,
    round_to: "100",
  )
}

test "a top-up is at least one step" with scenarios {
  expect_cover(
    mixed_pledge,
    "2904000.00",
    1,
    """
      Owed: 2,904,000.00
      Shortfall: 95.41

      Any one of these would cover it:
      Security  Issuer    Add
      T-2031    Treasury   25
      BOLT      Bolt       25
      """,
    round_to: "25",
  )
}

// 9,417 shares would cover, and the nearest hundred would leave a shortfall of 166.06.
test "a top-up is never rounded down" with scenarios {
  expect_cover(
    mixed_pledge,
    "3000000.00",
    1,
    """
      Owed: 3,000,000.00
      Shortfall: 96,095.41

      Any one of these would cover it:
      Security  Issuer      Add
      T-2031    Treasury    100
      BOLT      Bolt      9,500
      """,
    round_to: "100",
  )
}

test "rounding to 1 changes nothing" with scenarios {
  with_sample(() => {
    for amount in ["2500000.00", "3000000.00"] {
      expect check(owed: amount, round_to: "1") == check(owed: amount)
    }
  })
}
