// These tests run the real main, and the real Python module, on a simulated machine.
import server/scenarios { CommandResult, run_command, write_file }

const sample_schedule: [u8] = embed "../testdata/schedule.csv"
const sample_limits: [u8] = embed "../testdata/limits.csv"
const sample_pledge: [u8] = embed "../testdata/pledge.csv"

fn with_sample(scene: fn()) {
  scenarios.run(
    main,
    autostart: false,
    files: [("schedule", sample_schedule), ("limits", sample_limits), ("pledge", sample_pledge)],
    scene,
  )
}

fn check(pledge_file: Str = "pledge", day: Str = "2027-01-07") -> CommandResult {
  run_command(
    "--date {day} --prices testdata/prices --schedule schedule --limits limits {pledge_file}"
  )
}

fn refusal(message: Str) -> CommandResult {
  CommandResult { exit_code: 2, stderr: "haircut-check: {message}\n" }
}

test "the sample pledge is valued" with scenarios {
  with_sample(() => {
    expect check() == CommandResult {
      stdout: """
        Collateral at the prices of 2027-01-07

        Issuer           Limit  Market value      Excess     Haircut      Eligible
        Treasury  5,000,000.00  1,990,300.00        0.00   39,806.00  1,950,494.00
        Acme      1,000,000.00  1,500,000.00  500,000.00   90,000.00    910,000.00
        Bolt        250,000.00      4,119.21        0.00      720.87      3,398.34
        Total                   3,494,419.21  500,000.00  130,526.87  2,863,892.34

        Rejected: 3 of 7 positions
        Security   Issuer  Quantity  Reason
        BOLT-2029  Bolt         100  its haircut of 300 bp is outside the band of 800 to 1500 bp
        BOLT-2035  Bolt          50  the schedule has no band for corporate rated BB
        COBALT     Cobalt       500  its issuer has no concentration limit

        """,
    }
  })
}

test "a file that can't be used is named, and nothing is valued" with scenarios {
  with_sample(() => {
    expect check("missing") == refusal("missing: no such file or folder")
    write_file("limits", "issuer,limit\nAcme,1\nAcme,2\n")
    expect check() == refusal("limits: Acme has two limits")
    write_file("schedule", "asset_class,rating,min_bp,max_bp\nequity,,2,1\n")
    expect check() == refusal("schedule: min_bp is above max_bp, on line 2")
  })
}

test "a day with no prices isn't valued" with scenarios {
  with_sample(() => {
    expect check(day: "2027-01-08")
      == refusal("testdata/prices: PriceFileError: there are no price files for 2027-01-08")
  })
}

test "a pledge that's too large to count isn't valued" with scenarios {
  with_sample(() => {
    lot = "ACME,Acme,equity,,1000000000000000\n"
    write_file("pledge", "security,issuer,asset_class,rating,quantity\n{lot}{lot}")
    expect check() == refusal("the pledge's market value is too large to count")
  })
}
