// haircut-check --date DATE --prices DIR --schedule FILE --limits FILE
//   [--owed AMOUNT [--round-to N]] PLEDGE
//
// Prints what a pledge is worth after concentration limits and haircuts, and what was rejected.
// With --owed, it also prints what can be returned, or what would cure a shortfall.
import cli
import glue
import grants
import io
import system
import ./assessment
import ./cover
import ./limits
import ./lot { Step }
import ./owed { Owed }
import ./pledge
import ./pricing { Pricing }
import ./records { InvalidFile }
import ./report
import ./schedule
import ./screening

const program = "haircut-check"

// Values pledged collateral after concentration limits and haircuts.
data Options {
  pledge: cli.File,
  date: pricing.Day,   // the day whose prices to use, as YYYY-MM-DD
  prices: cli.File,    // the folder of daily price files
  schedule: cli.File,  // the haircut bands, by asset class and rating
  limits: cli.File,    // the concentration limits, by issuer
  owed: Owed?,         // the cash that's owed, to compare with the eligible total
  round_to: Step?,     // round returns down, and top-ups up, to a multiple of N units
}

// The folder has to stay an option. Granting an operand would let Python read every file that the
// command line names.
Options is cli.Cli {
  pledge as "PLEDGE",
  prices as "--prices DIR",
  schedule as "--schedule FILE",
  limits as "--limits FILE",
  owed as "--owed AMOUNT",
  round_to as "--round-to N"
}

type Outcome { text: Text, is_short: Bool }
type Failure { message: Text }

fn load<T: Owned>(file: cli.File, parse: fn(Str) -> T fails InvalidFile) -> T {
  text = io.read_text(file.path()) catch e { fail Failure { message: e.unquoted() } }
  parse(text) catch e { fail Failure { message: "{file}: {e.message}" } }
}

spec fn was_read(file: cli.File, text: Str) -> Bool {
  any io.read_text(path, _) returned contents { path == file.path() and contents == text }
}

fn run(options: Options) -> Outcome {
  // Each step gets what the earlier ones made from the files that were named, with nothing changed.
  claim before screening.screen_all(positions: used) {
    any pledge.parse(text) returned parsed { was_read(options.pledge, text) and parsed == used }
  }

  claim before screening.screen_all(bands: used) {
    any schedule.parse(text) returned parsed {
      was_read(options.schedule, text) and identical(parsed, used)
    }
  }

  claim before screening.screen_all(issuer_limits: used) {
    any limits.parse(text) returned parsed {
      was_read(options.limits, text) and identical(parsed, used)
    }
  }

  claim before assessment.assess(positions, issuer_limits) {
    any screening.screen_all(_, _, same_limits, _) returned screened {
      screened == positions and identical(same_limits, issuer_limits)
    }
  }

  claim before report.render(day, assessed, positions) {
    day == options.date and any assessment.assess(same_positions, _) returned answer {
      same_positions == positions and identical(answer, assessed)
    }
  }

  claim before cover.compare(step: used) { used == (options.round_to else 1) }
  claim before cover.compare(cents, assessed, positions, _) {
    options.owed?.cents == cents and any assessment.assess(same_positions, _) returned answer {
      same_positions == positions and identical(answer, assessed)
    }
  }

  claim before report.render_cover(cents, compared) {
    any cover.compare(same_cents, _, _, _) returned answer {
      same_cents == cents and answer == compared
    }
  }

  claim if succeeds and options.owed is none {
    not result.is_short and any report.render returned text { text == result.text }
  }

  // What's owed only adds a part at the end.
  claim if succeeds and options.owed is not none {
    any report.render returned text {
      any report.render_cover(_, compared) returned ending {
        result.text == text + ending and result.is_short == (compared is :shortfall(_, _))
      }
    }
  }

  // A pledge is refused only if one of the steps failed.
  claim if fails {
    io.read_text failed _
      or schedule.parse failed _
      or limits.parse failed _
      or pledge.parse failed _
      or Pricing.open_book failed _
      or assessment.assess failed _
  }

  // Every price comes from one book, for the day that was named.
  claim before Pricing.open_book(_, day) { day == options.date and Pricing.open_book never called }

  bands = load(options.schedule, schedule.parse)
  issuer_limits = load(options.limits, limits.parse)
  positions = load(options.pledge, pledge.parse)
  book = Pricing.open_book(grants.readable(options.prices.path()), options.date) catch e {
    message = match e {
      pricing.UnusablePrices(unusable) => unusable.message
      glue.LibraryError(unexpected) => unexpected.message
    }

    fail Failure { message: "{options.prices}: {message}" }
  }

  screened = screening.screen_all(positions, bands, issuer_limits, book)
  assessed = assessment.assess(screened, issuer_limits) catch _ {
    fail Failure { message: "the pledge's market value is too large to count" }
  }

  text = report.render(options.date, assessed, screened)
  cents = options.owed?.cents else return Outcome { text, is_short: false }
  compared = cover.compare(cents, assessed, screened, options.round_to else 1)
  Outcome {
    text: text + report.render_cover(cents, compared),
    is_short: compared is :shortfall(_, _),
  }
}

fn main() -> u8 {
  // It exits with 0 or 1 only once it has printed the report for these options, and prints no
  // other.
  claim if result <= 1 {
    any run returned outcome {
      io.printed() == outcome.text.bytes and (result == 1) == outcome.is_short
    }
  }

  claim before run(options) {
    any cli.read<Options>(_, _, _, _, _) returned given { given == options }
  }

  claim before io.write_stdout(output) {
    any run returned outcome { output == outcome.text.bytes }
  }

  claim never uses Stdout except [io.write_stdout, cli.read, cli.report]

  // It has no reason of its own to exit with anything else.
  claim result <= 1
    or cli.read failed _
    or run failed _
    or io.write_stdout failed _
    or any cli.read<Options>(_, _, _, _, _) returned given {
      given.round_to is not none and given.owed is none
    }

  options = cli.read<Options>(program, reject_repeats: true) catch e { return cli.report(e) }

  // With this as a `where` on Options, check can't match its files to the limits in package.stet.
  if options.round_to is not none and options.owed is none {
    return cli.report(cli.invalid(program, "--round-to needs --owed"))
  }

  outcome = run(options) catch e {
    return io.report(2, system.unquoted_line("{program}: {e.message}"))
  }

  io.write_stdout(outcome.text) catch e {
    return io.report(3, system.unquoted_line("{program}: the report is incomplete: {e.unquoted()}"))
  }

  if outcome.is_short { 1 } else { 0 }
}
