// Files that can't be used, so that nothing is valued.
import server/scenarios { write_file }
import /src/main { check, refusal, wide_schedule, with_sample, write_pledge }

test "a file that can't be used is named, and nothing is valued" with scenarios {
  with_sample(() => {
    expect check("missing") == refusal("missing: no such file or folder")
    write_file("limits", "issuer,limit\nAcme,1\nAcme,2\n")
    expect check() == refusal("limits: Acme has two limits")
    write_file("schedule", "asset_class,rating,min_bp,max_bp\nequity,,2,1\n")
    expect check() == refusal("schedule: min_bp is above max_bp, on line 2")
  })
}

test "a no-break space doesn't give an issuer a second limit" with scenarios {
  with_sample(() => {
    write_file("limits", "issuer,limit\nAcme,1\nAcme\u{a0},2\n")
    expect check() == refusal("limits: Acme has two limits")
  })
}

test "ditto marks don't make a position vanish" with scenarios {
  with_sample(() => {
    write_file(
      "pledge",
      """
        security,issuer,asset_class,rating,quantity,note
        B1,Acme,corporate,A,1000,from Monday
        B1,Acme,corporate,A,2000,"
        B1,Acme,corporate,A,3000,"

        """,
    )
    expect check(owed: "400000.00") == refusal("pledge: a cell holds a line break, on line 3")
  })
}

test "a pledge that's too large to count isn't valued" with scenarios {
  with_sample(() => {
    row = "ACME,Acme,equity,,1000000000000000\n"
    write_file("pledge", "security,issuer,asset_class,rating,quantity\n{row}{row}")
    expect check() == refusal("the pledge's market value is too large to count")
  })
}

test "a day with no prices isn't valued" with scenarios {
  with_sample(() => {
    expect check(day: "2027-01-08")
      == refusal("testdata/prices: there are no price files for 2027-01-08")
  })
}

test "a price file with two columns of ratings is refused" with scenarios {
  with_sample(() => {
    write_pledge(["B1,Bolt,corporate,A,10"])
    expect check(prices: "two-ratings")
      == refusal("testdata/two-ratings: '2027-01-07.csv': it has more than one column named rating")
  })
}

test "a price file that's cut off inside its last haircut isn't believed" with scenarios {
  with_sample(() => {
    write_file("schedule", wide_schedule)
    write_pledge(["ACME-2031,Acme,corporate,BB,1000"])
    expect check(prices: "cut-off") == refusal(
      "testdata/cut-off: '2027-01-07-bonds.csv': "
        + "it doesn't end with a line end, so it may have been cut off"
    )
  })
}

test "ditto marks don't hide a quote that disagrees" with scenarios {
  with_sample(() => {
    write_pledge(["B1,Acme,corporate,A,1000"])
    expect check(prices: "ditto-marks") == refusal(
      "testdata/ditto-marks: '2027-01-07.csv': line 3 has a cell that holds a line break"
    )
  })
}

test "a feed that's joined to another isn't read by the other's columns" with scenarios {
  with_sample(() => {
    write_pledge(["B1,Acme,corporate,A,1000"])
    expect check(prices: "two-headers") == refusal(
      "testdata/two-headers: '2027-01-07.csv': it has a second header, on line 3, that differs from the first"
    )
  })
}

test "a limit of 500.000 is refused by its line" with scenarios {
  with_sample(() => {
    write_file("limits", "issuer,limit\nBolt,250000.00\nAcme,500.000\n")
    expect check()
      == refusal("limits: limit: must be a number with at most 2 decimal places, on line 3")
  })
}

test "a security can't be pledged under two issuers" with scenarios {
  with_sample(() => {
    write_pledge(["B1,Acme,corporate,A,1000", "B1,Bolt,corporate,A,5"])
    expect check() == refusal("pledge: the lots of B1 differ in issuer, asset class or rating")
  })
}

test "the day before's prices don't stand in for a day that has none" with scenarios {
  with_sample(() => {
    write_pledge(["B1,Acme,corporate,A,1000"])
    expect check(prices: "yesterday-only")
      == refusal("testdata/yesterday-only: there are no price files for 2027-01-07")
  })
}
