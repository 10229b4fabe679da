// What to call for when the pledge doesn't cover what's owed.
import server/scenarios { CommandResult, write_file }
import /src/main { check, expect_cover, mixed_pledge, with_sample }

test "a shortfall of a cent exits with 1" with scenarios {
  expect_cover(mixed_pledge, "2903904.60", 1, """
    Owed: 2,903,904.60
    Shortfall: 0.01

    Any one of these would cover it:
    Security  Issuer    Add
    T-2031    Treasury    1
    BOLT      Bolt        1
    """)
}

test "an issuer at its limit gains from a lower haircut, and lots are listed once" with scenarios {
  rows = [
    "ACME,Acme,equity,,20000", "ACME-2030,Acme,corporate,A,100",
    "T-2031,Treasury,government,AAA,30", "ACME-2030,Acme,corporate,A,100",
  ]
  expect_cover(rows, "900000.00", 1, """
    Owed: 900,000.00
    Shortfall: 80,742.42

    Any one of these would cover it:
    Security   Issuer    Add
    ACME-2030  Acme      404
    T-2031     Treasury   83
    """)
}

test "neither a full limit nor a rejected position can cure a shortfall" with scenarios {
  rows = [
    "ACME-2030,Acme,corporate,A,1200", "ACME,Acme,equity,,6000", "BOLT-2029,Bolt,corporate,BBB,100",
  ]
  expect_cover(rows, "950000.01", 1, """
    Owed: 950,000.01
    Shortfall: 0.01

    No pledged security would cover it alone.
    """)
}

test "a security's place among the top-ups is that of its first counted line" with scenarios {
  // The first line is too large to count.
  rows = ["BOLT,Bolt,equity,,{Int.max_value()}", "ACME,Acme,equity,,1", "BOLT,Bolt,equity,,1"]
  expect_cover(rows, "20000", 1, """
    Owed: 20,000.00
    Shortfall: 19,952.30

    Any one of these would cover it:
    Security  Issuer    Add
    ACME      Acme      533
    BOLT      Bolt    1,956
    """)
}

test "an empty pledge falls short of a cent" with scenarios {
  with_sample(() => {
    write_file("pledge", "security,issuer,asset_class,rating,quantity\n")
    expect check(owed: "0.01") == CommandResult {
      exit_code: 1,
      stdout: """
        Collateral at the prices of 2027-01-07

        Issuer  Limit  Market value  Excess  Haircut  Eligible
        Total                  0.00    0.00     0.00      0.00

        Rejected: 0 of 0 positions

        Owed: 0.01
        Shortfall: 0.01

        No pledged security would cover it alone.

        """,
    }
  })
}
