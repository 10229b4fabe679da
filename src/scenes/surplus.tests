// What can be returned when the pledge covers what's owed.
import server/scenarios
import /src/main { expect_cover, mixed_pledge }

test "the highest haircuts are returned first" with scenarios {
  expect_cover(mixed_pledge, "2500000.00", 0, """
    Owed: 2,500,000.00
    Surplus: 403,904.59

    All of these can be returned:
    Security   Issuer  Pledged  Return
    ACME       Acme      6,000   6,000
    BOLT       Bolt        333     333
    ACME-2030  Acme      1,200     621
    Eligible after returns: 2,500,556.25
    """)
}

test "an eligible total of just what's owed is a surplus, and excess can go back" with scenarios {
  expect_cover(mixed_pledge, "2903904.59", 0, """
    Owed: 2,903,904.59
    Surplus: 0.00

    All of these can be returned:
    Security   Issuer  Pledged  Return
    ACME       Acme      6,000   6,000
    ACME-2030  Acme      1,200     200
    Eligible after returns: 2,903,904.59
    """)
}

test "equal haircuts go in the pledge's order, and a cheaper unit may still fit" with scenarios {
  rows = [
    "ACME-2030,Acme,corporate,A,3", "BOLT-2028,Bolt,corporate,A,10", "ACME-2030,Acme,corporate,A,4",
    "T-STRIP,Treasury,government,AAA,1000",
  ]
  expect_cover(
    rows,
    "9500.00",
    0,
    """
      Owed: 9,500.00
      Surplus: 4,777.77

      All of these can be returned:
      Security   Issuer    Pledged  Return
      ACME-2030  Acme            3       3
      BOLT-2028  Bolt           10       2
      T-STRIP    Treasury    1,000     611
      Eligible after returns: 9,500.34
      """,
    prices: "strips",
  )
}

test "a surplus of less than a unit returns nothing" with scenarios {
  expect_cover(["T-2031,Treasury,government,AAA,2000"], "1950500.00", 0, """
    Owed: 1,950,500.00
    Surplus: 6.25

    Nothing can be returned.
    """)
}

test "a rejected position isn't returned, even when nothing is owed" with scenarios {
  expect_cover(["BOLT-2029,Bolt,corporate,BBB,100", "BOLT,Bolt,equity,,333"], "0", 0, """
    Owed: 0.00
    Surplus: 3,398.34

    All of these can be returned:
    Security  Issuer  Pledged  Return
    BOLT      Bolt        333     333
    Eligible after returns: 0.00
    """)
}
