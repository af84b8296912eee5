#!/bin/sh
# Runs the README's examples, which add the library to another project, and calls it from there.
set -e

LIBRARY=$(cd "$(dirname "$0")/.." && pwd)
project=$(mktemp -d)
trap 'rm -rf "$project"' EXIT
cd "$project"

# Prints the indented block that follows the README's line that matches a pattern.
shown() {
  awk -v pattern="$1" '
    $0 ~ pattern { found = 1; next }
    found && /^[^ ]/ { exit }
    found && /^$/ { if (begun) blanks = blanks "\n"; next }
    found { printf "%s%s\n", blanks, substr($0, 5); blanks = ""; begun = 1 }
  ' "$LIBRARY/README.md"
}

# The README's examples have to run as they're written, and print what it shows.
shown '^The second prints' > expected.txt
arguments=$(shown '^Run these' | sed -n 's|^tmp/main ||p')
(cd "$LIBRARY" && "$PROGRAM" $arguments) | diff expected.txt -

eval "$(shown '^Make a project')"
shown '^Put this in' > src/main.stet
stet run > printed.txt
shown '^Then .stet run. prints' | diff - printed.txt

# A caller has to be able to build each record, and to name each part of a quote or a refusal.
cat > src/main.stet <<'END'
import json
import time { Date }
import company/trade_in {
  Catalog, Charge, Contract, Conversion, Covered, Credit, Customer, Edition, Installation, Need,
  Period, Problem, Product, Purchase, Quote, Share, Terms, TradeIn, Upgrade,
}

fn date(text: Str) -> Date { Date.read(text) else panic("a test's dates are valid") }

fn main() {
  terms = Terms {
    currency: "USD",
    editions: [Edition { name: "Team", annual_core_price: 100 }],
    products: [
      Product { name: "Old", annual_support: 365 },
      Product { name: "New", annual_support: 730, conversion: Conversion { edition: "Team", cores: 4 } },
    ],
    trade_in: TradeIn { minimum_months: 12 },
  }

  on = date("2027-01-01")
  period = Period { first_day: date("2026-12-22"), last_day: date("2027-01-10") }
  customer = Customer {
    name: "Acme",
    purchases: [Purchase { id: "P", date: period.first_day, product: "Old", quantity: 2 }],
    upgrades: [Upgrade { id: "U", date: on, from: "P", product: "New", quantity: 1 }],
    contracts: [Contract { id: "C", lot: "P", quantity: 2, period, paid: 40 }],
    installations: [
      Installation { id: "a", edition: "Team", cores: 2.5 },
      Installation { id: "b", edition: "Team", cores: 2 },
    ],
  }

  catalog = Catalog(Terms.from_json(json.encode(terms)))
  for each in Quote(catalog, Customer.from_json(json.encode(customer)), on).trade.gaps {
    Console.print("{each.installation} needs {each.cores} cores")
  }

  quote = Quote(Catalog(terms), customer, on)
  covered: Covered = quote.trade.covered[0]
  share: Share = covered.shares[0]
  gap: Need = quote.trade.gaps[0]
  charge: Charge = quote.support[0].charges[0]
  credit: Credit = quote.support[1].credits[0]
  Console.print("{share.lot} covers {covered.installation}, but not {gap.installation}")
  Console.print("charged {charge.amount}, credited {credit.amount}, due {quote.totals.due}")

  buying = Quote(Catalog(terms), customer, on, buy: true)
  Console.print("bought {buying.subscriptions[0].bought_cores}, due {buying.totals.due}")

  trade_in = TradeIn { minimum_months: 12, credit_bonus_percent: 12.5 }
  raised = Quote(Catalog(Terms { ..terms, trade_in }), customer, on)
  Console.print("credited {raised.totals.support_credits} with a bonus")

  _ = Quote(Catalog(terms), customer, date("2026-12-31")) catch Problem(problem) {
    Console.print("{problem}")
  }
}
END

stet run > printed.txt
diff - printed.txt <<'END'
b needs 2 cores
U covers a, but not b
charged 355.00, credited 10.00, due 645.00
bought 1, due 845.00
credited 11.25 with a bonus
lot U is dated after the conversion
END

# A caller that reads the example's text gets its quote, and the command's reason for a mistake.
cat > src/main.stet <<'END'
import time { Date }
import company/trade_in { Catalog, Customer, Malformed, Quote, Terms }

const terms: Str = embed "terms.json"
const records: Str = embed "customer.json"

fn print_due(terms_json: Str, records_json: Str) {
  on = Date.read("2027-04-01") else panic("a test's dates are valid")
  quote = Quote(Catalog(Terms.from_json(terms_json)), Customer.from_json(records_json), on)
    catch Malformed(e) { return Console.print("{e}") }
  Console.print("due {quote.totals.due}")
}

fn main() {
  print_due(terms, records)
  print_due(terms, records.replace("upgrades", "upgrade"))
  print_due(terms, records.replace(`"contracts"`, `"upgrades": [], "contracts"`))
  print_due(terms.replace("max_lapse_days", "max_lapse"), records)
  print_due("", records)
  print_due(terms, "")
}
END

stet run > printed.txt
diff - printed.txt <<'END'
due 21264.18
in the customer's records: line 8: upgrade isn't allowed here. Did you mean upgrades?
in the customer's records: "upgrades": appears twice
in the terms: "trade_in": line 12: the name at column 62 isn't allowed here. Did you mean max_lapse_days?
in the terms: must be JSON, but is empty
in the customer's records: must be JSON, but is empty
END
