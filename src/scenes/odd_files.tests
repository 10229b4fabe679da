// Files that look odd, and are valued all the same.
import server/scenarios { CommandResult, write_file }
import /src/main { check, expect_report, wide_schedule, with_sample }

test "a name that ends in a no-break space in both files is priced" with scenarios {
  expect_report("padded-name", ["ACME\u{a0},Acme,equity,,10"], """
    Issuer         Limit  Market value  Excess  Haircut  Eligible
    Acme    1,000,000.00        500.00    0.00   125.00    375.00
    Total                       500.00    0.00   125.00    375.00

    Rejected: 0 of 1 position
    """)
}

test "an issuer or a rejection with a name of over 200 bytes still has its line" with scenarios {
  long = "N".repeat(201)
  limits_file = "issuer,limit\n{long},1000.00\nAcme,50000.00\n"
  (counted, gone) = ("LONG,{long},equity,,10", "GONE,{long},equity,,5")
  expect_report(
    "long-name",
    [counted, "ACME,Acme,equity,,100", gone, "LOST,Acme,equity,,7"],
    """
      Issuer      Limit  Market value  Excess  Haircut  Eligible
      {long}  1,000.00  200.00  0.00  40.00  160.00
      Acme    50,000.00      3,000.00    0.00   600.00  2,400.00
      Total                  3,200.00    0.00   640.00  2,560.00

      Rejected: 2 of 4 positions
      Security  Issuer  Quantity  Reason
      GONE  {long}  5  not priced: it isn't in the price files for 2027-01-07
      LOST      Acme           7  not priced: it isn't in the price files for 2027-01-07
      """,
    files: [("limits", limits_file)],
  )
}

test "the files that are typed by hand needn't end with a line end" with scenarios {
  with_sample(() => {
    write_file("schedule", wide_schedule)
    write_file("limits", "issuer,limit\nTotal,1000000.00\nAcme,50000.00")
    write_file(
      "pledge",
      "security,issuer,asset_class,rating,quantity\nTTE,Total,equity,,1000\nACME,Acme,equity,,1000",
    )

    // An issuer that's named Total has a limit, and the real total is the last row.
    expect check(prices: "crlf") == CommandResult {
      stdout: """
        Collateral at the prices of 2027-01-07

        Issuer         Limit  Market value  Excess    Haircut   Eligible
        Total   1,000,000.00     60,000.00    0.00  12,000.00  48,000.00
        Acme       50,000.00     30,000.00    0.00   6,000.00  24,000.00
        Total                    90,000.00    0.00  18,000.00  72,000.00

        Rejected: 0 of 2 positions

        """,
    }
  })
}

test "a spreadsheet's exports are read, and identical rows each count" with scenarios {
  with_sample(() => {
    write_file(
      "limits",
      "\u{feff}limit,issuer,note\r\n 500.5 ,\"Bolt, Inc.\",\"the \"\"B\"\" book\"\r\n"
        + ",,\r\n1000,Acme\u{a0},\r\n",
    )
    write_file(
      "pledge",
      "\u{feff}quantity,security,issuer,asset_class,rating\r\n50,BOLT,\"Bolt, Inc.\",equity,\r\n"
        + "\r\n8,B1,Acme,corporate,A\r\n8,B1,Acme,corporate,A\r\n",
    )
    expect check(prices: "spreadsheet", owed: "1000.5") == CommandResult {
      stdout: """
        Collateral at the prices of 2027-01-07

        Issuer         Limit  Market value  Excess  Haircut  Eligible
        Bolt, Inc.    500.50        618.50  118.00    87.59    412.91
        Acme        1,000.00      1,600.00  600.00    50.00    950.00
        Total                     2,218.50  718.00   137.59  1,362.91

        Rejected: 0 of 3 positions

        Owed: 1,000.50
        Surplus: 362.41

        All of these can be returned:
        Security  Issuer      Pledged  Return
        BOLT      Bolt, Inc.       50      45
        B1        Acme              8       6
        Eligible after returns: 1,001.02

        """,
    }
  })
}
