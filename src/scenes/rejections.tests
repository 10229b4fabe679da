// Positions that are rejected, while the rest are valued.
import server/scenarios
import /src/main { expect_report, wide_schedule }

const low_acme_limit = "issuer,limit\nTreasury,5000000.00\nAcme,50000.00\nBolt,250000.00\n"

test "quotes that differ by less than a cent disagree" with scenarios {
  rows = ["ACME-2030,Acme,corporate,A,10", "ACME-2035,Acme,corporate,A,10"]
  expect_report("close-quotes", rows, """
    Issuer         Limit  Market value  Excess  Haircut  Eligible
    Acme    1,000,000.00      9,901.25    0.00   495.07  9,406.18
    Total                     9,901.25    0.00   495.07  9,406.18

    Rejected: 1 of 2 positions
    Security   Issuer  Quantity  Reason
    ACME-2030  Acme          10  not priced: the price files disagree about it
    """)
}

test "a bond can't be put under another issuer's limit" with scenarios {
  rows = [
    "T-2031,Treasury,government,AAA,100", "ACME-2031,Treasury,corporate,BB,1000",
    "ACME-2033,Acme,corporate,BB,1000",
  ]
  expect_report(
    "issuers",
    rows,
    """
      Issuer           Limit  Market value      Excess    Haircut    Eligible
      Treasury  5,000,000.00     99,515.62        0.00   1,990.32   97,525.30
      Acme         50,000.00  1,000,000.00  950,000.00  10,000.00   40,000.00
      Total                   1,099,515.62  950,000.00  11,990.32  137,525.30

      Rejected: 1 of 3 positions
      Security   Issuer    Quantity  Reason
      ACME-2031  Treasury     1,000  the price files give its issuer as Acme
      """,
    files: [("schedule", wide_schedule), ("limits", low_acme_limit)],
  )
}

test "the first difference from the price files is given, ahead of the haircut" with scenarios {
  rows = [
    "B1,Bolt,corporate,A,10", "B2,Bolt,corporate,A,10", "B3,Bolt,corporate,A,10",
    "B4,Bolt,corporate,A,10", "B5,Bolt,corporate,B,10", "B6,Bolt,corporate,A,10",
    "BOLT,Bolt,equity,,100",
  ]
  expect_report(
    "labels",
    rows,
    """
      Issuer       Limit  Market value  Excess  Haircut  Eligible
      Bolt    250,000.00      1,237.00    0.00   216.48  1,020.52
      Total                   1,237.00    0.00   216.48  1,020.52

      Rejected: 6 of 7 positions
      Security  Issuer  Quantity  Reason
      B1        Bolt          10  the price files give its rating as BB
      B2        Bolt          10  the price files give its asset class as equity
      B3        Bolt          10  the price files give it no rating
      B4        Bolt          10  the price files give its issuer as Acme
      B5        Bolt          10  the schedule has no band for corporate rated B
      B6        Bolt          10  its haircut of 1001 bp is outside the band of 100 to 1000 bp
      """,
    files: [("schedule", wide_schedule)],
  )
}

test "a missing column or a blank issuer says nothing, and two issuers disagree" with scenarios {
  rows = [
    "B1,Bolt,corporate,A,10", "B2,Bolt,corporate,A,20", "B3,Bolt,corporate,A,30",
    "B4,Bolt,corporate,A,40",
  ]
  expect_report(
    "some-labels",
    rows,
    """
      Issuer       Limit  Market value  Excess   Haircut   Eligible
      Bolt    250,000.00     36,000.00    0.00  1,800.00  34,200.00
      Total                  36,000.00    0.00  1,800.00  34,200.00

      Rejected: 2 of 4 positions
      Security  Issuer  Quantity  Reason
      B2        Bolt          20  the price files give its issuer as Acme
      B4        Bolt          40  not priced: the price files disagree about it
      """,
    files: [("schedule", wide_schedule)],
  )
}

test "a price that its file dates to another day doesn't count" with scenarios {
  rows = [
    "B1,Acme,corporate,A,1000", "B2,Acme,corporate,A,1000", "B3,Acme,corporate,A,1000",
    "B4,Acme,corporate,A,1000", "B5,Acme,corporate,A,1000", "B6,Acme,corporate,A,1000",
  ]
  expect_report("dates", rows, """
    Issuer         Limit  Market value  Excess    Haircut    Eligible
    Acme    1,000,000.00    300,750.00    0.00  15,020.00  285,730.00
    Total                   300,750.00    0.00  15,020.00  285,730.00

    Rejected: 3 of 6 positions
    Security  Issuer  Quantity  Reason
    B1        Acme       1,000  not priced: the price files date it 2026-12-01
    B4        Acme       1,000  not priced: the price files date it 07/01/2027
    B5        Acme       1,000  not priced: the price files date it 2027-01-06
    """)
}

test "each rejection has its own reason, and a limit of 0 still counts" with scenarios {
  rows = [
    "COBALT,Cobalt,equity,,500",
    "ACME,ACME,equity,,100",
    "BOLT-X,Bolt,corporate,,10",
    "BOLT,Bolt,equity,,{Int.max_value()}",
    "DUNE,Dune,equity,,40",
    "BOLT,Bolt,equity,,333",
    "OLD,Bolt,equity,,7",
  ]
  limits_file = "issuer,limit\nTreasury,5000000.00\nAcme,1000000.00\nBolt,250000.00\nDune,0.00\n"
  expect_report(
    "yesterday-too",
    rows,
    """
      Issuer       Limit  Market value    Excess  Haircut  Eligible
      Bolt    250,000.00      4,119.21      0.00   720.87  3,398.34
      Dune          0.00      1,000.00  1,000.00     0.00      0.00
      Total                   5,119.21  1,000.00   720.87  3,398.34

      Rejected: 5 of 7 positions
      Security  Issuer                   Quantity  Reason
      COBALT    Cobalt                        500  its issuer has no concentration limit
      ACME      ACME                          100  its issuer has no concentration limit
      BOLT-X    Bolt                           10  the schedule has no band for unrated corporate
      BOLT      Bolt    9,223,372,036,854,775,807  its market value is too large to count
      OLD       Bolt                            7  not priced: it isn't in the price files for 2027-01-07
      """,
    files: [("limits", limits_file)],
  )
}

test "a bad price or haircut is shown in the reason, up to 40 characters" with scenarios {
  rows = [
    "B1,Acme,corporate,A,10", "B2,Acme,corporate,A,10", "B3,Acme,corporate,A,10",
    "B4,Acme,corporate,A,10", "B5,Acme,corporate,A,10",
  ]
  expect_report("bad-numbers", rows, """
    Issuer         Limit  Market value  Excess  Haircut  Eligible
    Acme    1,000,000.00      1,000.00    0.00    50.00    950.00
    Total                     1,000.00    0.00    50.00    950.00

    Rejected: 4 of 5 positions
    Security  Issuer  Quantity  Reason
    B1        Acme          10  not priced: the price 'N/A' isn't a number
    B2        Acme          10  not priced: the haircut '500.0' isn't a whole number
    B3        Acme          10  not priced: the price 'xxxxxxxxxxxxxxxxxxxxxxxxxxxxxxxxxxxxxxxx...' isn't a number
    B5        Acme          10  not priced: the price '1,250.00' isn't a number
    """)
}
