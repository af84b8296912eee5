// These tests run the real main on a simulated machine.
import server/scenarios { CommandResult, run_command, write_file }
import ./cases
import ./samples { date }

const example_terms: Str = embed "../example/terms.json"
const example_customer: Str = embed "../example/customer.json"
const example_quote: Str = embed "../example/quote.txt"
const example_quote_buy: Str = embed "../example/quote-buy.txt"
const usual = "terms customer --on 2027-04-01"

fn with_tool(scene: fn()) {
  files = [("terms", example_terms.bytes), ("customer", example_customer.bytes)]
  scenarios.run(main, autostart: false, files: files, scene)
}

fn refusal(message: Str) -> CommandResult {
  CommandResult { exit_code: 1, stderr: "trade-in: {message}\n" }
}

fn malformed(message: Str) -> CommandResult { refusal("in the customer's records: {message}") }

fn run_with_change(from: Str, to: Str) -> CommandResult {
  write_file("customer", example_customer.replace(from, to))
  run_command(usual)
}

fn run_on(customer: Customer) -> CommandResult {
  write_file("customer", json.encode(customer))
  run_command(usual)
}

test "the example's quote is laid out for a person" with scenarios {
  with_tool(() => {
    expect run_command(usual) == CommandResult { stdout: example_quote }
  })
}

test "empty sections say so, and a name can't add lines of its own" with scenarios {
  with_tool(() => {
    write_file("customer", `{"name": "A\nAmount due"}`)
    report_text = run_command(usual).stdout
    expect report_text.count(": none\n") == 5 and report_text.count("\nAmount due") == 1
  })
}

test "a product with no conversion is listed with that reason" with scenarios {
  with_tool(() => {
    expect run_with_change("Standard", "Workgroup").stdout.contains("none is offered")
  })
}

test "the amount due is labeled with the currency of the terms" with scenarios {
  with_tool(() => {
    write_file("terms", example_terms.replace("USD", "EUR"))
    expect run_command(usual) == CommandResult { stdout: example_quote.replace("USD", "EUR") }
  })
}

test "the heading has the renewal date that was asked for" with scenarios {
  with_tool(() => {
    expect run_command("{usual} --renew 2028-07-01").stdout.lines()[1]
      == "Converts on 2027-04-01. Everything renews on 2028-07-01."
  })
}

test "an amount that's owed to the customer is printed as negative" with scenarios {
  with_tool(() => {
    // At 100.00 a license day, 91 days of five licenses take 45,500.00 off charges of 22,386.09.
    expect run_with_change("5400", "219000").stdout.ends_with("\nAmount due (USD)   -23,113.91\n")
  })
}

test "the quote is printed as JSON" with scenarios {
  with_tool(() => {
    quote = json.decode<Quote>(run_command("{usual} --renew 2029-04-01 --json").stdout)
    expect "{quote.renewal_date}" == "2029-04-01"
    expect quote.totals.subscriptions == 48_800
    expect quote.trade.gaps.map(gap => "{gap.installation}") == ["warehouse"]
  })
}

test "a quote that buys cores has a column for them" with scenarios {
  with_tool(() => {
    expect run_command("{usual} --buy") == CommandResult { stdout: example_quote_buy }
  })
}

fn run_with_trade_in_only(value: Str) -> CommandResult {
  write_file("terms", example_terms.replace("1100", `1100, "trade_in_only": ` + value))
  run_command("{usual} --buy")
}

test "an edition may be for trade-ins only, and with nothing bought there's no column"
    with scenarios {
  with_tool(() => {
    expect run_with_trade_in_only("true") == CommandResult { stdout: example_quote }
    expect run_with_trade_in_only("false") == CommandResult { stdout: example_quote_buy }
    expect run_with_trade_in_only(`"yes"`).exit_code == 1
  })
}

test "an installation whose cores are all bought is from no lot" with scenarios {
  with_tool(() => {
    write_file(
      "customer",
      `{"name": "A", "installations": [{"id": "db", "edition": "Team", "cores": 3}]}`,
    )
    lines = run_command("{usual} --buy").stdout
    expect lines.contains("\n  db            Team         3       3\n")
    expect lines.contains("\n  Team         3       3  1,200.00      0.00\n")
    expect run_command("{usual} --buy --json").stdout.contains(`"shares": []`)
  })
}

test "a quote that both buys and has a gap has no column of bought cores for the gap"
    with scenarios {
  with_tool(() => {
    db = `{"id": "db", "edition": "Advanced", "cores": 4}`
    wiki = `{"id": "wiki", "edition": "Team", "cores": 3}`
    write_file("customer", `{"name": "A", "installations": [` + "{db}, {wiki}" + `]}`)
    printed = run_with_trade_in_only("true").stdout
    expect printed.contains("""
      Covered installations:
        Installation  Edition  Cores  Bought  From
        wiki          Team         3       3

      Gaps, which this quote doesn't cover:
        Installation  Edition   Cores
        db            Advanced      4

      Subscriptions:
        Edition  Cores  Bought     Price  Discount
        Team         3       3  1,200.00      0.00
      """)
    expect printed.ends_with("\nAmount due (USD)   1,200.00\n")
  })
}

test "JSON gives the bought cores of each covered installation and subscription, even 0"
    with scenarios {
  with_tool(() => {
    expect run_command("{usual} --json").stdout.count(`"bought_cores": 0,`) == 5
    buying = run_command("{usual} --buy --json").stdout
    expect buying.count(`"bought_cores": 0,`) == 4 and buying.count(`"bought_cores": 8,`) == 2
  })
}

test "records that are wrong get a reason, and no quote" with scenarios {
  with_tool(() => {
    expect run_with_change(`"quantity": 2`, `"quantity": 7`)
      == refusal("upgrades consume more licenses than lot P-1 has")
    expect run_with_change(`"from": "P-1"`, `"from": "P-9"`)
      == refusal("U-1 names an unknown lot, P-9")
    expect run_with_change(`"upgrades"`, `"upgrade"`)
      == malformed(`line 8: upgrade isn't allowed here. Did you mean upgrades?`)
    expect run_with_change("2027-06-30", "2025-06-30")
      == malformed(`"contracts[0].period": last_day is before first_day`)
    expect run_with_change("5400", "-1") == malformed(`"contracts[0].paid": can't be negative`)
    expect run_with_change("3.5", "3.0001")
      == malformed(`"installations[2].cores": must have at most 3 digits after the point`)
  })
}

test "a refusal names the record that's at fault" with scenarios {
  with_tool(() => {
    expect run_with_change("2026-11-01", "2027-04-02")
      == refusal("lot U-1 is dated after the conversion")
    expect run_with_change(`"paid": 6000`, `"paid": 6000, "signed": "2027-04-02"`)
      == refusal("contract S-2 is signed after the conversion")
    expect run_with_change("2026-11-01", "2019-05-09")
      == refusal("U-1 is dated before its lot, P-1")
    expect run_with_change("2026-11-01", "2026-06-30")
      == refusal("contract S-1 has a quantity of 6, but lot P-1 had 4 at signing")
    expect run_with_change(`"from": "P-1"`, `"from": "U-1"`)
      == refusal("upgrade U-1 doesn't lead back to a purchase")
    expect run_with_change("S-2", "S-1") == refusal("contract S-1 is listed twice")
  })
}

test "of several mistakes, the same one is always reported first" with scenarios {
  with_tool(() => {
    right = cases.example_customer()
    var records = copy right
    records.upgrades[0].quantity = 7
    records.purchases[2].date = date("2027-04-02")
    records.contracts[1].signed = date("2027-04-02")
    records.contracts[0].quantity = 5
    records.purchases[1].product = "Gold"
    records.installations[0].edition = "Gold"
    expect run_on(records) == refusal("upgrades consume more licenses than lot P-1 has")

    records.upgrades = right.upgrades
    expect run_on(records) == refusal("lot P-3 is dated after the conversion")

    records.purchases[2] = right.purchases[2]
    expect run_on(records) == refusal("contract S-2 is signed after the conversion")

    records.contracts[1] = right.contracts[1]
    expect run_on(records)
      == refusal("contract S-1 has a quantity of 5, but lot P-1 had 6 at signing")

    records.contracts[0] = right.contracts[0]
    expect run_on(records) == refusal("P-2 names an unknown product, Gold")

    records.purchases[1] = right.purchases[1]
    expect run_on(records) == refusal("orders names an unknown edition, Gold")

    records.installations = right.installations
    expect run_on(records) == CommandResult { stdout: example_quote }
  })
}

test "a discount may be left out of the terms, and can't be over 100 percent" with scenarios {
  with_tool(() => {
    write_file("terms", example_terms.replace(`"discount_percent": 15, `, ""))
    expect json.decode<Quote>(run_command("{usual} --json").stdout).totals.discount == 0

    write_file("terms", example_terms.replace(": 15,", ": 100.01,"))
    expect run_command(usual)
      == refusal(`in the terms: "trade_in.discount_percent": must be from 0 to 100`)
  })
}

fn run_with_bonus(value: Str) -> CommandResult {
  write_file("terms", example_terms.replace("180", `180, "credit_bonus_percent": ` + value))
  run_command(usual)
}

test "the terms may give a bonus, from 0 to 100 percent and to two places" with scenarios {
  with_tool(() => {
    expect run_with_bonus("0") == CommandResult { stdout: example_quote }
    expect run_with_bonus("10") == CommandResult {
      stdout: example_quote
        .replace("673.15", "740.46")
        .replace("448.76", "493.63")
        .replace("1,121.91", "1,234.09")
        .replace("21,264.18", "21,152.00"),
    }

    field = `in the terms: "trade_in.credit_bonus_percent"`
    expect run_with_bonus("100.01") == refusal("{field}: must be from 0 to 100")
    expect run_with_bonus("-1") == refusal("{field}: must be from 0 to 100")
    expect run_with_bonus("2.555") == refusal("{field}: must have at most 2 digits after the point")
  })
}

fn expect_same_from_library(terms: [u8], customer: [u8]) {
  with_tool(() => {
    write_file("terms", terms)
    write_file("customer", customer)
    ran = run_command("{usual} --json")
    quote = Quote(
      Catalog(Terms.from_json(terms)),
      Customer.from_json(customer),
      date("2027-04-01"),
    ) catch e {
      expect ran == refusal("{e}")
      return
    }

    expect ran.exit_code == 0 and json.decode<Quote>(ran.stdout) == quote
  })
}

// Gives one of the text's strings, which may be a name or a value, the spelling of another.
fn respelled(text: Str, one: u8, other: u8) -> Text {
  var pieces = text.split('"').map(piece => "{piece}")
  strings = pieces.size / 2
  pieces[2 * (one % strings) + 1] = pieces[2 * (other % strings) + 1]
  pieces.join(`"`)
}

test "the library gives the command's quote or its reason, whatever is misspelled" (
  one: u8,
  other: u8,
) with scenarios {
  expect_same_from_library(respelled(example_terms, one, other), example_customer)
  expect_same_from_library(example_terms, respelled(example_customer, one, other))
}

test "the library reads odd text as the command does" with scenarios {
  expect_same_from_library(example_terms, example_customer)
  expect_same_from_library("\u{feff}" + example_terms, "\u{feff}" + example_customer)
  expect_same_from_library(example_terms + example_terms, example_customer)
  expect_same_from_library(example_terms, `{"name": "A", "upgrades": null}`)

  latin_1 = example_customer.bytes.map(byte => if byte == 'H' { 0xC4 } else { byte })
  expect_same_from_library(example_terms, latin_1)
}

test "a wrong command line is refused" with scenarios {
  with_tool(() => {
    expect run_command("{usual} --renew 2028-03-31")
      == refusal("the renewal date can't be before 2028-04-01")
    expect run_command("terms customer").exit_code == 2
    expect run_command("terms customer --on 2027-02-30").exit_code == 2
    expect run_command("terms x --on 2027-04-01")
      == CommandResult { exit_code: 2, stderr: "trade-in: \"x\": no such file or folder\n" }
  })
}
