// What each issuer's counted positions come to.
import server/scenarios
import /src/main { expect_report }

test "the excess comes from the highest haircut, which may be set aside in part" with scenarios {
  rows = [
    "ACME,Acme,equity,,10000", "ACME-2035,Acme,corporate,A,300", "ACME-2030,Acme,corporate,A,500",
  ]
  expect_report("three-haircuts", rows, """
    Issuer         Limit  Market value      Excess     Haircut    Eligible
    Acme    1,000,000.00  1,300,000.00  300,000.00  102,000.00  898,000.00
    Total                 1,300,000.00  300,000.00  102,000.00  898,000.00

    Rejected: 0 of 3 positions
    """)
}

test "the rest of the excess comes from the next highest haircut" with scenarios {
  rows = [
    "ACME-2030,Acme,corporate,A,700", "ACME,Acme,equity,,1000", "ACME-2035,Acme,corporate,A,600",
  ]
  expect_report("three-haircuts", rows, """
    Issuer         Limit  Market value      Excess    Haircut    Eligible
    Acme    1,000,000.00  1,350,000.00  350,000.00  62,000.00  938,000.00
    Total                 1,350,000.00  350,000.00  62,000.00  938,000.00

    Rejected: 0 of 3 positions
    """)
}

test "none of the excess comes from a rejected position" with scenarios {
  rows = [
    "ACME-2030,Acme,corporate,A,900", "ACME-2035,Acme,corporate,A,500",
    "ACME-W,Acme,equity,,1000000", "ACME,Acme,equity,,4000",
  ]
  expect_report("two-rejected", rows, """
    Issuer         Limit  Market value      Excess    Haircut    Eligible
    Acme    1,000,000.00  1,100,000.00  100,000.00  70,000.00  930,000.00
    Total                 1,100,000.00  100,000.00  70,000.00  930,000.00

    Rejected: 2 of 4 positions
    Security   Issuer   Quantity  Reason
    ACME-2035  Acme          500  its haircut of 399 bp is outside the band of 400 to 1000 bp
    ACME-W     Acme    1,000,000  its price is less than a cent
    """)
}

test "a price needn't be whole cents" with scenarios {
  rows = ["T-2031,Treasury,government,AAA,2000"]
  expect_report("prices", rows, """
    Issuer           Limit  Market value  Excess    Haircut      Eligible
    Treasury  5,000,000.00  1,990,312.50    0.00  39,806.25  1,950,506.25
    Total                   1,990,312.50    0.00  39,806.25  1,950,506.25

    Rejected: 0 of 1 position
    """)
}

test "shares at a part of a cent are set aside at their true value" with scenarios {
  rows = ["ACME-2030,Acme,corporate,A,1000", "ACME,Acme,equity,,400000"]
  expect_report("part-of-a-cent", rows, """
    Issuer         Limit  Market value      Excess    Haircut    Eligible
    Acme    1,000,000.00  1,983,000.00  983,000.00  50,000.00  950,000.00
    Total                 1,983,000.00  983,000.00  50,000.00  950,000.00

    Rejected: 0 of 2 positions
    """)
}

test "a price counts to eight places, and each line is rounded down by itself" with scenarios {
  rows = ["ACME,Acme,equity,,3", "ACME,Acme,equity,,3", "ACME-B,Acme,equity,,10000000"]
  expect_report("nine-places", rows, """
    Issuer         Limit  Market value  Excess    Haircut    Eligible
    Acme    1,000,000.00    200,061.90    0.00  40,012.38  160,049.52
    Total                   200,061.90    0.00  40,012.38  160,049.52

    Rejected: 0 of 3 positions
    """)
}
