// haircut-check --date DATE --prices DIR --schedule FILE --limits FILE PLEDGE
//
// Prints what a pledge is worth after concentration limits and haircuts, and what was rejected.
import cli
import grants
import io
import system
import time
import ./assessment
import ./limits
import ./pledge
import ./pricing { Pricing }
import ./records { InvalidFile }
import ./report
import ./schedule
import ./screening

const program = "haircut-check"

// Values pledged collateral after concentration limits and haircuts.
data Options {
  pledge: cli.File,
  date: time.Date,     // the day whose prices to use, as YYYY-MM-DD
  prices: cli.File,    // the folder of daily price files
  schedule: cli.File,  // the haircut bands, by asset class and rating
  limits: cli.File,    // the concentration limits, by issuer
}

// The folder has to stay an option. Granting an operand would let Python read every file that the
// command line names.
Options is cli.Cli {
  pledge as "PLEDGE",
  prices as "--prices DIR",
  schedule as "--schedule FILE",
  limits as "--limits FILE"
}

type Failure { message: Text }

fn load<T: Owned>(file: cli.File, parse: fn(Str) -> T fails InvalidFile) -> T {
  text = io.read_text(file.path()) catch e { fail Failure { message: e.unquoted() } }
  parse(text) catch e { fail Failure { message: "{file}: {e.message}" } }
}

fn run(options: Options) -> Text {
  bands = load(options.schedule, schedule.parse)
  issuer_limits = load(options.limits, limits.parse)
  positions = load(options.pledge, pledge.parse)
  book = Pricing.open_book(grants.readable(options.prices.path()), options.date) catch e {
    fail Failure { message: "{options.prices}: {e.message}" }
  }

  screened = screening.screen_all(positions, bands, issuer_limits, book)
  assessed = assessment.assess(screened, issuer_limits) catch _ {
    fail Failure { message: "the pledge's market value is too large to count" }
  }

  report.render(options.date, assessed, screened)
}

fn main() -> u8 {
  options = cli.read<Options>(program) catch e { return cli.report(e) }
  text = run(options) catch e {
    return io.report(2, system.unquoted_line("{program}: {e.message}"))
  }

  io.write_stdout(text) catch e {
    return io.report(3, "{program}: the report is incomplete: {e}")
  }

  0
}
