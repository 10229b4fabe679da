// These tests run the real main, and the real Python module, on a simulated machine.
import server/scenarios { CommandResult, run_command, write_file }

const sample_schedule: [u8] = embed "../testdata/schedule.csv"
const sample_limits: [u8] = embed "../testdata/limits.csv"
const sample_pledge: [u8] = embed "../testdata/pledge.csv"

fn write_pledge(rows: [Str]) {
  write_file("pledge", "security,issuer,asset_class,rating,quantity\n{rows.join("\n")}\n")
}

fn with_sample(scene: fn()) {
  scenarios.run(
    main,
    autostart: false,
    files: [("schedule", sample_schedule), ("limits", sample_limits), ("pledge", sample_pledge)],
    scene,
  )
}

fn check(
  pledge_file: Str = "pledge",
  day: Str = "2027-01-07",
  prices: Str = "prices",
  owed: Str? = none,
  round_to: Str? = none,
) -> CommandResult {
  files = "--prices testdata/{prices} --schedule schedule --limits limits {pledge_file}"
  option = if owed is some(amount) { "--owed {amount} " } else { "" }
  rounding = if round_to is some(step) { "--round-to {step} " } else { "" }
  run_command("--date {day} {option}{rounding}{files}")
}

// Expects this report, below its title, for a pledge that's valued by a folder in testdata/.
fn expect_report(prices: Str, rows: [Str], tables: Str, files: [(Str, Str)] = []) {
  with_sample(() => {
    for (name, text) in files { write_file(name, text) }
    write_pledge(rows)
    expect check(prices: prices)
      == CommandResult { stdout: "Collateral at the prices of 2027-01-07\n\n{tables}\n" }
  })
}

// Its bands overlap, so that a wrong haircut or rating can still be inside one.
const wide_schedule = """
  asset_class,rating,min_bp,max_bp
  government,AAA,0,400
  corporate,A,100,1000
  corporate,BB,100,2500
  equity,,1500,3000
  """

const low_acme_limit = "issuer,limit\nTreasury,5000000.00\nAcme,50000.00\nBolt,250000.00\n"

fn refusal(message: Str) -> CommandResult {
  CommandResult { exit_code: 2, stderr: "haircut-check: {message}\n" }
}

test "the sample pledge is valued" with scenarios {
  with_sample(() => {
    expect check() == CommandResult {
      stdout: """
        Collateral at the prices of 2027-01-07

        Issuer           Limit  Market value      Excess    Haircut      Eligible
        Treasury  5,000,000.00  1,990,312.50        0.00  39,806.25  1,950,506.25
        Acme      1,000,000.00  1,500,000.00  500,000.00  50,000.00    950,000.00
        Bolt        250,000.00      4,119.21        0.00     720.87      3,398.34
        Total                   3,494,431.71  500,000.00  90,527.12  2,903,904.59

        Rejected: 3 of 7 positions
        Security   Issuer  Quantity  Reason
        BOLT-2029  Bolt         100  its haircut of 300 bp is outside the band of 800 to 1500 bp
        BOLT-2035  Bolt          50  the schedule has no band for corporate rated BB
        COBALT     Cobalt       500  its issuer has no concentration limit

        """,
    }
  })
}

test "the excess comes from the highest haircut, which may be set aside in part" with scenarios {
  rows = [
    "ACME,Acme,equity,,10000", "ACME-2035,Acme,corporate,A,300", "ACME-2030,Acme,corporate,A,500",
  ]
  expect_report("three-haircuts", rows, """
    Issuer         Limit  Market value      Excess     Haircut    Eligible
    Acme    1,000,000.00  1,300,000.00  300,000.00  102,000.00  898,000.00
    Total                 1,300,000.00  300,000.00  102,000.00  898,000.00

    Rejected: 0 of 3 positions
    """)
}

test "the rest of the excess comes from the next highest haircut" with scenarios {
  rows = [
    "ACME-2030,Acme,corporate,A,700", "ACME,Acme,equity,,1000", "ACME-2035,Acme,corporate,A,600",
  ]
  expect_report("three-haircuts", rows, """
    Issuer         Limit  Market value      Excess    Haircut    Eligible
    Acme    1,000,000.00  1,350,000.00  350,000.00  62,000.00  938,000.00
    Total                 1,350,000.00  350,000.00  62,000.00  938,000.00

    Rejected: 0 of 3 positions
    """)
}

test "none of the excess comes from a rejected position" with scenarios {
  rows = [
    "ACME-2030,Acme,corporate,A,900", "ACME-2035,Acme,corporate,A,500",
    "ACME-W,Acme,equity,,1000000", "ACME,Acme,equity,,4000",
  ]
  expect_report("two-rejected", rows, """
    Issuer         Limit  Market value      Excess    Haircut    Eligible
    Acme    1,000,000.00  1,100,000.00  100,000.00  70,000.00  930,000.00
    Total                 1,100,000.00  100,000.00  70,000.00  930,000.00

    Rejected: 2 of 4 positions
    Security   Issuer   Quantity  Reason
    ACME-2035  Acme          500  its haircut of 399 bp is outside the band of 400 to 1000 bp
    ACME-W     Acme    1,000,000  its price is less than a cent
    """)
}

test "a price needn't be whole cents" with scenarios {
  rows = ["T-2031,Treasury,government,AAA,2000"]
  expect_report("prices", rows, """
    Issuer           Limit  Market value  Excess    Haircut      Eligible
    Treasury  5,000,000.00  1,990,312.50    0.00  39,806.25  1,950,506.25
    Total                   1,990,312.50    0.00  39,806.25  1,950,506.25

    Rejected: 0 of 1 position
    """)
}

test "shares at a part of a cent are set aside at their true value" with scenarios {
  rows = ["ACME-2030,Acme,corporate,A,1000", "ACME,Acme,equity,,400000"]
  expect_report("part-of-a-cent", rows, """
    Issuer         Limit  Market value      Excess    Haircut    Eligible
    Acme    1,000,000.00  1,983,000.00  983,000.00  50,000.00  950,000.00
    Total                 1,983,000.00  983,000.00  50,000.00  950,000.00

    Rejected: 0 of 2 positions
    """)
}

test "a price counts to eight places, and each line is rounded down by itself" with scenarios {
  rows = ["ACME,Acme,equity,,3", "ACME,Acme,equity,,3", "ACME-B,Acme,equity,,10000000"]
  expect_report("nine-places", rows, """
    Issuer         Limit  Market value  Excess    Haircut    Eligible
    Acme    1,000,000.00    200,061.90    0.00  40,012.38  160,049.52
    Total                   200,061.90    0.00  40,012.38  160,049.52

    Rejected: 0 of 3 positions
    """)
}

test "quotes that differ by less than a cent disagree" with scenarios {
  rows = ["ACME-2030,Acme,corporate,A,10", "ACME-2035,Acme,corporate,A,10"]
  expect_report("close-quotes", rows, """
    Issuer         Limit  Market value  Excess  Haircut  Eligible
    Acme    1,000,000.00      9,901.25    0.00   495.07  9,406.18
    Total                     9,901.25    0.00   495.07  9,406.18

    Rejected: 1 of 2 positions
    Security   Issuer  Quantity  Reason
    ACME-2030  Acme          10  not priced: the price files disagree about it
    """)
}

test "a name that ends in a no-break space in both files is priced" with scenarios {
  expect_report("padded-name", ["ACME\u{a0},Acme,equity,,10"], """
    Issuer         Limit  Market value  Excess  Haircut  Eligible
    Acme    1,000,000.00        500.00    0.00   125.00    375.00
    Total                       500.00    0.00   125.00    375.00

    Rejected: 0 of 1 position
    """)
}

test "a bond can't be put under another issuer's limit" with scenarios {
  rows = [
    "T-2031,Treasury,government,AAA,100", "ACME-2031,Treasury,corporate,BB,1000",
    "ACME-2033,Acme,corporate,BB,1000",
  ]
  expect_report(
    "issuers",
    rows,
    """
      Issuer           Limit  Market value      Excess    Haircut    Eligible
      Treasury  5,000,000.00     99,515.62        0.00   1,990.32   97,525.30
      Acme         50,000.00  1,000,000.00  950,000.00  10,000.00   40,000.00
      Total                   1,099,515.62  950,000.00  11,990.32  137,525.30

      Rejected: 1 of 3 positions
      Security   Issuer    Quantity  Reason
      ACME-2031  Treasury     1,000  the price files give its issuer as Acme
      """,
    files: [("schedule", wide_schedule), ("limits", low_acme_limit)],
  )
}

test "the first difference from the price files is given, ahead of the haircut" with scenarios {
  rows = [
    "B1,Bolt,corporate,A,10", "B2,Bolt,corporate,A,10", "B3,Bolt,corporate,A,10",
    "B4,Bolt,corporate,A,10", "B5,Bolt,corporate,B,10", "B6,Bolt,corporate,A,10",
    "BOLT,Bolt,equity,,100",
  ]
  expect_report(
    "labels",
    rows,
    """
      Issuer       Limit  Market value  Excess  Haircut  Eligible
      Bolt    250,000.00      1,237.00    0.00   216.48  1,020.52
      Total                   1,237.00    0.00   216.48  1,020.52

      Rejected: 6 of 7 positions
      Security  Issuer  Quantity  Reason
      B1        Bolt          10  the price files give its rating as BB
      B2        Bolt          10  the price files give its asset class as equity
      B3        Bolt          10  the price files give it no rating
      B4        Bolt          10  the price files give its issuer as Acme
      B5        Bolt          10  the schedule has no band for corporate rated B
      B6        Bolt          10  its haircut of 1001 bp is outside the band of 100 to 1000 bp
      """,
    files: [("schedule", wide_schedule)],
  )
}

test "a missing column or a blank issuer says nothing, and two issuers disagree" with scenarios {
  rows = [
    "B1,Bolt,corporate,A,10", "B2,Bolt,corporate,A,20", "B3,Bolt,corporate,A,30",
    "B4,Bolt,corporate,A,40",
  ]
  expect_report(
    "some-labels",
    rows,
    """
      Issuer       Limit  Market value  Excess   Haircut   Eligible
      Bolt    250,000.00     36,000.00    0.00  1,800.00  34,200.00
      Total                  36,000.00    0.00  1,800.00  34,200.00

      Rejected: 2 of 4 positions
      Security  Issuer  Quantity  Reason
      B2        Bolt          20  the price files give its issuer as Acme
      B4        Bolt          40  not priced: the price files disagree about it
      """,
    files: [("schedule", wide_schedule)],
  )
}

test "a price that its file dates to another day doesn't count" with scenarios {
  rows = [
    "B1,Acme,corporate,A,1000", "B2,Acme,corporate,A,1000", "B3,Acme,corporate,A,1000",
    "B4,Acme,corporate,A,1000", "B5,Acme,corporate,A,1000", "B6,Acme,corporate,A,1000",
  ]
  expect_report("dates", rows, """
    Issuer         Limit  Market value  Excess    Haircut    Eligible
    Acme    1,000,000.00    300,750.00    0.00  15,020.00  285,730.00
    Total                   300,750.00    0.00  15,020.00  285,730.00

    Rejected: 3 of 6 positions
    Security  Issuer  Quantity  Reason
    B1        Acme       1,000  not priced: the price files date it 2026-12-01
    B4        Acme       1,000  not priced: the price files date it 07/01/2027
    B5        Acme       1,000  not priced: the price files date it 2027-01-06
    """)
}

test "a price file with two columns of ratings is refused" with scenarios {
  with_sample(() => {
    write_pledge(["B1,Bolt,corporate,A,10"])
    expect check(prices: "two-ratings")
      == refusal("testdata/two-ratings: '2027-01-07.csv': it has more than one column named rating")
  })
}

test "an issuer or a rejection with a name of over 200 bytes still has its line" with scenarios {
  long = "N".repeat(201)
  limits_file = "issuer,limit\n{long},1000.00\nAcme,50000.00\n"
  (counted, gone) = ("LONG,{long},equity,,10", "GONE,{long},equity,,5")
  expect_report(
    "long-name",
    [counted, "ACME,Acme,equity,,100", gone, "LOST,Acme,equity,,7"],
    """
      Issuer      Limit  Market value  Excess  Haircut  Eligible
      {long}  1,000.00  200.00  0.00  40.00  160.00
      Acme    50,000.00      3,000.00    0.00   600.00  2,400.00
      Total                  3,200.00    0.00   640.00  2,560.00

      Rejected: 2 of 4 positions
      Security  Issuer  Quantity  Reason
      GONE  {long}  5  not priced: it isn't in the price files for 2027-01-07
      LOST      Acme           7  not priced: it isn't in the price files for 2027-01-07
      """,
    files: [("limits", limits_file)],
  )
}

test "a no-break space doesn't give an issuer a second limit" with scenarios {
  with_sample(() => {
    write_file("limits", "issuer,limit\nAcme,1\nAcme\u{a0},2\n")
    expect check() == refusal("limits: Acme has two limits")
  })
}

test "a file that can't be used is named, and nothing is valued" with scenarios {
  with_sample(() => {
    expect check("missing") == refusal("missing: no such file or folder")
    write_file("limits", "issuer,limit\nAcme,1\nAcme,2\n")
    expect check() == refusal("limits: Acme has two limits")
    write_file("schedule", "asset_class,rating,min_bp,max_bp\nequity,,2,1\n")
    expect check() == refusal("schedule: min_bp is above max_bp, on line 2")
  })
}

test "a day with no prices isn't valued" with scenarios {
  with_sample(() => {
    expect check(day: "2027-01-08")
      == refusal("testdata/prices: there are no price files for 2027-01-08")
  })
}

test "a price file that's cut off inside its last haircut isn't believed" with scenarios {
  with_sample(() => {
    write_file("schedule", wide_schedule)
    write_pledge(["ACME-2031,Acme,corporate,BB,1000"])
    expect check(prices: "cut-off") == refusal(
      "testdata/cut-off: '2027-01-07-bonds.csv': "
        + "it doesn't end with a line end, so it may have been cut off"
    )
  })
}

test "ditto marks don't make a position vanish" with scenarios {
  with_sample(() => {
    write_file(
      "pledge",
      """
        security,issuer,asset_class,rating,quantity,note
        B1,Acme,corporate,A,1000,from Monday
        B1,Acme,corporate,A,2000,"
        B1,Acme,corporate,A,3000,"

        """,
    )
    expect check(owed: "400000.00") == refusal("pledge: a cell holds a line break, on line 3")
  })
}

test "ditto marks don't hide a quote that disagrees" with scenarios {
  with_sample(() => {
    write_pledge(["B1,Acme,corporate,A,1000"])
    expect check(prices: "ditto-marks") == refusal(
      "testdata/ditto-marks: '2027-01-07.csv': line 3 has a cell that holds a line break"
    )
  })
}

test "a feed that's joined to another isn't read by the other's columns" with scenarios {
  with_sample(() => {
    write_pledge(["B1,Acme,corporate,A,1000"])
    expect check(prices: "two-headers") == refusal(
      "testdata/two-headers: '2027-01-07.csv': it has a second header, on line 3, that differs from the first"
    )
  })
}

test "the files that are typed by hand needn't end with a line end" with scenarios {
  with_sample(() => {
    write_file("schedule", wide_schedule)
    write_file("limits", "issuer,limit\nTotal,1000000.00\nAcme,50000.00")
    write_file(
      "pledge",
      "security,issuer,asset_class,rating,quantity\nTTE,Total,equity,,1000\nACME,Acme,equity,,1000",
    )

    // An issuer that's named Total has a limit, and the real total is the last row.
    expect check(prices: "crlf") == CommandResult {
      stdout: """
        Collateral at the prices of 2027-01-07

        Issuer         Limit  Market value  Excess    Haircut   Eligible
        Total   1,000,000.00     60,000.00    0.00  12,000.00  48,000.00
        Acme       50,000.00     30,000.00    0.00   6,000.00  24,000.00
        Total                    90,000.00    0.00  18,000.00  72,000.00

        Rejected: 0 of 2 positions

        """,
    }
  })
}

test "a date that Python can't hold is a bad option" with scenarios {
  with_sample(() => {
    expect check(day: "0000-01-01")
      == refusal("--date: must be in the years 1 to 9999 (see --help)")
  })
}

test "a pledge that's too large to count isn't valued" with scenarios {
  with_sample(() => {
    lot = "ACME,Acme,equity,,1000000000000000\n"
    write_file("pledge", "security,issuer,asset_class,rating,quantity\n{lot}{lot}")
    expect check() == refusal("the pledge's market value is too large to count")
  })
}

// Expects the report that's printed without --owed, and then a blank line and this part.
fn expect_cover(
  rows: [Str],
  owed: Str,
  exit_code: u8,
  part: Str,
  prices: Str = "prices",
  round_to: Str? = none,
) {
  with_sample(() => {
    write_pledge(rows)
    report_alone = check(prices: prices)
    expect report_alone.exit_code == 0
    expect check(prices: prices, owed: owed, round_to: round_to)
      == CommandResult { exit_code, stdout: "{report_alone.stdout}\n{part}\n" }
  })
}

// Its eligible total is 2,903,904.59, and BOLT-2029 is rejected.
const mixed_pledge: List<Text> = [
  "T-2031,Treasury,government,AAA,2000", "ACME-2030,Acme,corporate,A,1200",
  "ACME,Acme,equity,,6000", "BOLT-2029,Bolt,corporate,BBB,100", "BOLT,Bolt,equity,,333",
]

test "the highest haircuts are returned first" with scenarios {
  expect_cover(mixed_pledge, "2500000.00", 0, """
    Owed: 2,500,000.00
    Surplus: 403,904.59

    All of these can be returned:
    Security   Issuer  Pledged  Return
    ACME       Acme      6,000   6,000
    BOLT       Bolt        333     333
    ACME-2030  Acme      1,200     621
    Eligible after returns: 2,500,556.25
    """)
}

test "an eligible total of just what's owed is a surplus, and excess can go back" with scenarios {
  expect_cover(mixed_pledge, "2903904.59", 0, """
    Owed: 2,903,904.59
    Surplus: 0.00

    All of these can be returned:
    Security   Issuer  Pledged  Return
    ACME       Acme      6,000   6,000
    ACME-2030  Acme      1,200     200
    Eligible after returns: 2,903,904.59
    """)
}

test "equal haircuts go in the pledge's order, and a cheaper unit may still fit" with scenarios {
  rows = [
    "ACME-2030,Acme,corporate,A,3", "BOLT-2028,Bolt,corporate,A,10", "ACME-2030,Acme,corporate,A,4",
    "T-STRIP,Treasury,government,AAA,1000",
  ]
  expect_cover(
    rows,
    "9500.00",
    0,
    """
      Owed: 9,500.00
      Surplus: 4,777.77

      All of these can be returned:
      Security   Issuer    Pledged  Return
      ACME-2030  Acme            3       3
      BOLT-2028  Bolt           10       2
      T-STRIP    Treasury    1,000     611
      Eligible after returns: 9,500.34
      """,
    prices: "strips",
  )
}

test "a surplus of less than a unit returns nothing" with scenarios {
  expect_cover(["T-2031,Treasury,government,AAA,2000"], "1950500.00", 0, """
    Owed: 1,950,500.00
    Surplus: 6.25

    Nothing can be returned.
    """)
}

test "a rejected position isn't returned, even when nothing is owed" with scenarios {
  expect_cover(["BOLT-2029,Bolt,corporate,BBB,100", "BOLT,Bolt,equity,,333"], "0", 0, """
    Owed: 0.00
    Surplus: 3,398.34

    All of these can be returned:
    Security  Issuer  Pledged  Return
    BOLT      Bolt        333     333
    Eligible after returns: 0.00
    """)
}

test "a shortfall of a cent exits with 1" with scenarios {
  expect_cover(mixed_pledge, "2903904.60", 1, """
    Owed: 2,903,904.60
    Shortfall: 0.01

    Any one of these would cover it:
    Security  Issuer    Add
    T-2031    Treasury    1
    BOLT      Bolt        1
    """)
}

test "an issuer at its limit gains from a lower haircut, and lots are listed once" with scenarios {
  rows = [
    "ACME,Acme,equity,,20000", "ACME-2030,Acme,corporate,A,100",
    "T-2031,Treasury,government,AAA,30", "ACME-2030,Acme,corporate,A,100",
  ]
  expect_cover(rows, "900000.00", 1, """
    Owed: 900,000.00
    Shortfall: 80,742.42

    Any one of these would cover it:
    Security   Issuer    Add
    ACME-2030  Acme      404
    T-2031     Treasury   83
    """)
}

test "neither a full limit nor a rejected position can cure a shortfall" with scenarios {
  rows = [
    "ACME-2030,Acme,corporate,A,1200", "ACME,Acme,equity,,6000", "BOLT-2029,Bolt,corporate,BBB,100",
  ]
  expect_cover(rows, "950000.01", 1, """
    Owed: 950,000.01
    Shortfall: 0.01

    No pledged security would cover it alone.
    """)
}

test "a security's place among the top-ups is that of its first counted line" with scenarios {
  // The first line is too large to count.
  rows = ["BOLT,Bolt,equity,,{Int.max_value()}", "ACME,Acme,equity,,1", "BOLT,Bolt,equity,,1"]
  expect_cover(rows, "20000", 1, """
    Owed: 20,000.00
    Shortfall: 19,952.30

    Any one of these would cover it:
    Security  Issuer    Add
    ACME      Acme      533
    BOLT      Bolt    1,956
    """)
}

test "a bad amount is refused by the option's name" with scenarios {
  with_sample(() => {
    for amount in ["1000.005", "-0.01", "much"] {
      expect check(owed: amount) == refusal(
        "--owed must be zero or more, with at most 2 decimal places, such as 1250.00 (see --help)"
      )
    }
  })
}

test "500.000 isn't taken for 500.00, as what's owed or as a limit" with scenarios {
  with_sample(() => {
    expect check(owed: "500.000") == refusal(
      "--owed must be zero or more, with at most 2 decimal places, such as 1250.00 (see --help)"
    )

    write_file("limits", "issuer,limit\nAcme,500.000\n")
    expect check()
      == refusal("limits: limit: must be a number with at most 2 decimal places, on line 2")
  })
}

test "a return is rounded, but a whole line goes back with its odd units" with scenarios {
  expect_cover(
    mixed_pledge,
    "2500000.00",
    0,
    """
      Owed: 2,500,000.00
      Surplus: 403,904.59

      All of these can be returned:
      Security   Issuer  Pledged  Return
      ACME       Acme      6,000   6,000
      BOLT       Bolt        333     333
      ACME-2030  Acme      1,200     600
      Eligible after returns: 2,520,506.25
      """,
    round_to: "100",
  )
}

test "a later line uses the surplus that rounding left" with scenarios {
  expect_cover(
    ["ACME,Acme,equity,,1000", "BOLT,Bolt,equity,,5000"],
    "83600.00",
    0,
    """
      Owed: 83,600.00
      Surplus: 4,926.25

      All of these can be returned:
      Security  Issuer  Pledged  Return
      ACME      Acme      1,000     100
      BOLT      Bolt      5,000     100
      Eligible after returns: 83,755.72
      """,
    round_to: "100",
  )
}

test "a return that rounds to 0 has no row" with scenarios {
  expect_cover(
    ["T-2031,Treasury,government,AAA,2000"],
    "1920000.00",
    0,
    """
      Owed: 1,920,000.00
      Surplus: 30,506.25

      Nothing can be returned.
      """,
    round_to: "100",
  )
}

// 674 bonds could go, and the nearest hundred would leave a shortfall of 24,493.75.
test "a return is never rounded up" with scenarios {
  expect_cover(
    mixed_pledge,
    "2450000.00",
    0,
    """
      Owed: 2,450,000.00
      Surplus: 453,904.59

      All of these can be returned:
      Security   Issuer  Pledged  Return
      ACME       Acme      6,000   6,000
      BOLT       Bolt        333     333
      ACME-2030  Acme      1,200     600
      Eligible after returns: 2,520,506.25
      """,
    round_to: "100",
  )
}

test "top-ups are rounded" with scenarios {
  expect_cover(
    mixed_pledge,
    "3000500.00",
    1,
    """
      Owed: 3,000,500.00
      Shortfall: 96,595.41

      Any one of these would cover it:
      Security  Issuer      Add
      T-2031    Treasury    100
      BOLT      Bolt      9,500
      """,
    round_to: "100",
  )
}

test "a top-up is at least one step" with scenarios {
  expect_cover(
    mixed_pledge,
    "2904000.00",
    1,
    """
      Owed: 2,904,000.00
      Shortfall: 95.41

      Any one of these would cover it:
      Security  Issuer    Add
      T-2031    Treasury   25
      BOLT      Bolt       25
      """,
    round_to: "25",
  )
}

// 9,417 shares would cover, and the nearest hundred would leave a shortfall of 166.06.
test "a top-up is never rounded down" with scenarios {
  expect_cover(
    mixed_pledge,
    "3000000.00",
    1,
    """
      Owed: 3,000,000.00
      Shortfall: 96,095.41

      Any one of these would cover it:
      Security  Issuer      Add
      T-2031    Treasury    100
      BOLT      Bolt      9,500
      """,
    round_to: "100",
  )
}

test "rounding to 1 changes nothing" with scenarios {
  with_sample(() => {
    for amount in ["2500000.00", "3000000.00"] {
      expect check(owed: amount, round_to: "1") == check(owed: amount)
    }
  })
}

test "a bad --round-to is refused by its name" with scenarios {
  with_sample(() => {
    for (step, problem) in [
      ("0", "must be at least 1"),
      ("-100", "must be at least 1"),
      ("2.5", "has to be an integer"),
      ("1e2", "has to be an integer"),
      ("1,000", "has to be an integer"),
      ("9223372036854775808", "is out of range"),
    ] {
      expect check(owed: "2500000.00", round_to: step)
        == refusal("--round-to {problem} (see --help)")
    }
  })
}

test "--round-to is refused without --owed, even if it's 1" with scenarios {
  with_sample(() => {
    for step in ["100", "1"] {
      expect check(round_to: step) == refusal("--round-to needs --owed (see --help)")
    }
  })
}

test "a second --owed doesn't replace the first" with scenarios {
  with_sample(() => {
    expect check(owed: "90000 --owed 20000") == refusal("--owed was given twice (see --help)")
  })
}

test "no option can be given twice, even with the same value" with scenarios {
  options = [
    ("--date", "2027-01-07"),
    ("--prices", "testdata/prices"),
    ("--schedule", "schedule"),
    ("--limits", "limits"),
    ("--owed", "90000"),
    ("--round-to", "100"),
  ]
  once = options.map(((name, value)) => "{name} {value}").join(" ")
  with_sample(() => {
    expect run_command("{once} pledge").exit_code == 0
    for (name, value) in options {
      for command in ["{name} {value} {once} pledge", "{once} pledge {name}={value}"] {
        expect run_command(command) == refusal("{name} was given twice (see --help)")
      }
    }
  })
}
