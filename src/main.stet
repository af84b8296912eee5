// trade-in TERMS CUSTOMER --on DATE [--renew DATE] [--buy] [--json]
import cli
import io
import json
import system
import time { Date }
import ./customer { Customer }
import ./quote { Quote }
import ./reading { Malformed }
import ./report
import ./terms { Catalog, Terms }

// Quotes the conversion of a customer's perpetual licenses into subscriptions.
data Options {
  terms: cli.File,     // the company's ratios, prices and trade-in terms, as JSON
  customer: cli.File,  // the customer's records, as JSON
  on: Date,            // the conversion date
  renew: Date?,        // the renewal date, for a first term that's longer than the shortest
  buy: Bool,           // buy the cores that old licenses don't cover
  as_json: Bool,       // print the quote as JSON
}

Options is cli.Cli {
  terms as "TERMS",
  customer as "CUSTOMER",
  on as "--on DATE",
  renew as "--renew DATE",
  as_json as "--json"
}

type Failure = refused(Text) | unreadable(Text) | output_lost(Text)

fn load<T: Owned>(file: cli.File, from_json: fn([u8]) -> T fails Malformed) -> T {
  contents = io.reader(file.path()).read_all() catch e { fail Failure.unreadable("{e}") }
  from_json(contents) catch e { fail Failure.refused("{e}") }
}

fn run(options: Options) {
  terms = load(options.terms, Terms.from_json)
  customer = load(options.customer, Customer.from_json)
  quote = Quote(Catalog(terms), customer, options.on, options.renew, options.buy) catch problem {
    fail Failure.refused("{problem}")
  }

  output = if options.as_json {
    json.pretty(json.encode(quote)) + "\n"
  } else {
    report.render(quote)
  }

  io.write_stdout(output) catch e { fail Failure.output_lost("the quote is incomplete: {e}") }
}

fn main() -> u8 {
  options = cli.read<Options>("trade-in") catch e { return cli.report(e) }
  run(options) catch failure {
    return match failure {
      :refused(message) => complain(1, message)
      :unreadable(message) => complain(2, message)
      :output_lost(message) => complain(3, message)
    }
  }

  0
}

fn complain(exit_code: u8, message: Str) -> u8 {
  io.report(exit_code, "trade-in: {system.unquoted_line(message)}")
}
