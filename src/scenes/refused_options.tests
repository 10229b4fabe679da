// Command lines that can't be used, so that nothing is valued.
import server/scenarios { run_command, write_file }
import /src/main { check, refusal, with_sample }

test "a date that Python can't hold is a bad option" with scenarios {
  with_sample(() => {
    expect check(day: "0000-01-01")
      == refusal("--date: must be in the years 1 to 9999 (see --help)")
  })
}

test "a bad amount is refused by the option's name" with scenarios {
  with_sample(() => {
    for amount in ["1000.005", "-0.01", "2.5E+06", "much"] {
      expect check(owed: amount) == refusal(
        "--owed must be zero or more, with at most 2 decimal places, such as 1250.00 (see --help)"
      )
    }
  })
}

test "500.000 isn't taken for 500.00, as what's owed or as a limit" with scenarios {
  with_sample(() => {
    expect check(owed: "500.000") == refusal(
      "--owed must be zero or more, with at most 2 decimal places, such as 1250.00 (see --help)"
    )

    write_file("limits", "issuer,limit\nAcme,500.000\n")
    expect check()
      == refusal("limits: limit: must be a number with at most 2 decimal places, on line 2")
  })
}

test "a bad --round-to is refused by its name" with scenarios {
  with_sample(() => {
    for (step, problem) in [
      ("0", "must be at least 1"),
      ("-100", "must be at least 1"),
      ("2.5", "has to be an integer"),
      ("1e2", "has to be an integer"),
      ("1,000", "has to be an integer"),
      ("9223372036854775808", "is out of range"),
    ] {
      expect check(owed: "2500000.00", round_to: step)
        == refusal("--round-to {problem} (see --help)")
    }
  })
}

test "--round-to is refused without --owed, even if it's 1" with scenarios {
  with_sample(() => {
    for step in ["100", "1"] {
      expect check(round_to: step) == refusal("--round-to needs --owed (see --help)")
    }
  })
}

test "a second --owed doesn't replace the first" with scenarios {
  with_sample(() => {
    expect check(owed: "90000 --owed 20000") == refusal("--owed was given twice (see --help)")
  })
}

test "no option can be given twice, even with the same value" with scenarios {
  options = [
    ("--date", "2027-01-07"),
    ("--prices", "testdata/prices"),
    ("--schedule", "schedule"),
    ("--limits", "limits"),
    ("--owed", "90000"),
    ("--round-to", "100"),
  ]
  once = options.map(((name, value)) => "{name} {value}").join(" ")
  with_sample(() => {
    expect run_command("{once} pledge").exit_code == 0
    for (name, value) in options {
      for command in ["{name} {value} {once} pledge", "{once} pledge {name}={value}"] {
        expect run_command(command) == refusal("{name} was given twice (see --help)")
      }
    }
  })
}
