// A scene runs the real main, and the real Python module, on a simulated machine. This file has
// the sample, and the helpers for the tests in scenes/, where each subject has a file.
import server/scenarios { CommandResult, run_command, write_file }

const sample_schedule: [u8] = embed "../testdata/schedule.csv"
const sample_limits: [u8] = embed "../testdata/limits.csv"
const sample_pledge: [u8] = embed "../testdata/pledge.csv"

pub fn write_pledge(rows: [Str]) {
  write_file("pledge", "security,issuer,asset_class,rating,quantity\n{rows.join("\n")}\n")
}

pub fn with_sample(scene: fn()) {
  scenarios.run(
    main,
    autostart: false,
    files: [("schedule", sample_schedule), ("limits", sample_limits), ("pledge", sample_pledge)],
    scene,
  )
}

pub fn check(
  pledge_file: Str = "pledge",
  day: Str = "2027-01-07",
  prices: Str = "prices",
  owed: Str? = none,
  round_to: Str? = none,
) -> CommandResult {
  files = "--prices testdata/{prices} --schedule schedule --limits limits {pledge_file}"
  option = if owed is some(amount) { "--owed {amount} " } else { "" }
  rounding = if round_to is some(step) { "--round-to {step} " } else { "" }
  run_command("--date {day} {option}{rounding}{files}")
}

// Expects this report, below its title, for a pledge that's valued by a folder in testdata/.
pub fn expect_report(prices: Str, rows: [Str], tables: Str, files: [(Str, Str)] = []) {
  with_sample(() => {
    for (name, text) in files { write_file(name, text) }
    write_pledge(rows)
    expect check(prices: prices)
      == CommandResult { stdout: "Collateral at the prices of 2027-01-07\n\n{tables}\n" }
  })
}

// Its bands overlap, so that a wrong haircut or rating can still be inside one.
pub const wide_schedule = """
  asset_class,rating,min_bp,max_bp
  government,AAA,0,400
  corporate,A,100,1000
  corporate,BB,100,2500
  equity,,1500,3000
  """

pub fn refusal(message: Str) -> CommandResult {
  CommandResult { exit_code: 2, stderr: "haircut-check: {message}\n" }
}

// Expects the report that's printed without --owed, and then a blank line and this part.
pub fn expect_cover(
  rows: [Str],
  owed: Str,
  exit_code: u8,
  part: Str,
  prices: Str = "prices",
  round_to: Str? = none,
) {
  with_sample(() => {
    write_pledge(rows)
    report_alone = check(prices: prices)
    expect report_alone.exit_code == 0
    expect check(prices: prices, owed: owed, round_to: round_to)
      == CommandResult { exit_code, stdout: "{report_alone.stdout}\n{part}\n" }
  })
}

// Its eligible total is 2,903,904.59, and BOLT-2029 is rejected.
pub const mixed_pledge: List<Text> = [
  "T-2031,Treasury,government,AAA,2000", "ACME-2030,Acme,corporate,A,1200",
  "ACME,Acme,equity,,6000", "BOLT-2029,Bolt,corporate,BBB,100", "BOLT,Bolt,equity,,333",
]

test "the sample pledge is valued" with scenarios {
  with_sample(() => {
    expect check() == CommandResult {
      stdout: """
        Collateral at the prices of 2027-01-07

        Issuer           Limit  Market value      Excess    Haircut      Eligible
        Treasury  5,000,000.00  1,990,312.50        0.00  39,806.25  1,950,506.25
        Acme      1,000,000.00  1,500,000.00  500,000.00  50,000.00    950,000.00
        Bolt        250,000.00      4,119.21        0.00     720.87      3,398.34
        Total                   3,494,431.71  500,000.00  90,527.12  2,903,904.59

        Rejected: 3 of 7 positions
        Security   Issuer  Quantity  Reason
        BOLT-2029  Bolt         100  its haircut of 300 bp is outside the band of 800 to 1500 bp
        BOLT-2035  Bolt          50  the schedule has no band for corporate rated BB
        COBALT     Cobalt       500  its issuer has no concentration limit

        """,
    }
  })
}
