// The owner's worked cases, which all convert on 2027-04-01.
import json
import ./customer { Contract, Customer, Purchase, Upgrade }
import ./quote { Quote }
import ./samples { contract, date, days, installation, purchase, upgrade }
import ./support { Credit }
import ./terms { Catalog, Conversion, Product, Terms }

const example_terms: Str = embed "../example/terms.json"

// The example's terms, with no limit on a lapse, and with one more product.
fn quote_for(customer: Customer) -> Quote {
  var terms = json.decode<Terms>(example_terms)
  terms.trade_in.max_lapse_days = none
  terms.products.push(Product {
    name: "Business",
    annual_support: 3000,
    conversion: Conversion { edition: "Advanced", cores: 6 },
  })

  Quote(Catalog(terms), customer, date("2027-04-01"))
}

fn old_license() -> Purchase { purchase("OLD", "Enterprise", 1, "2017-04-01") }

// P's one license is kept. Contract A runs through the term, and so does `second`.
fn quote_with_overlap(upgrades: List<Upgrade>, second: Contract) -> Quote {
  quote_for(Customer {
    name: "Acme",
    purchases: [purchase("P", "Standard", 1, "2026-04-01")],
    upgrades,
    contracts: [contract("A", "P", 1, days("2026-04-01", "2028-03-31"), 1800), second],
  })
}

test "support for the old product is credited, and support for the new one stays" {
  term = days("2027-04-01", "2028-03-31")
  upgraded = upgrade("U", "P", "Enterprise", 1, "2027-03-01")
  quote = quote_with_overlap([upgraded], contract("B", "U", 1, term, 6000))
  expect quote.support.flat_map(line => line.credits)
    == [Credit { contract: "A", period: term, amount: 901.23 }]
  expect quote.totals.due == -901.23
}

test "of one lot's contracts, the one that begins later is credited" {
  term = days("2027-04-01", "2028-03-31")
  quote = quote_with_overlap([], contract("B", "P", 1, term, 950))
  expect quote.support.flat_map(line => line.credits)
    == [Credit { contract: "B", period: term, amount: 950 }]
  expect quote.totals.due == -950
}

fn quote_with(support: Contract) -> Quote {
  quote_for(Customer {
    name: "Acme",
    purchases: [old_license()],
    contracts: [support],
    installations: [installation("db", "Advanced", 4)],
  })
}

test "a contract may be signed on the day of the conversion, and no later" {
  unsigned = contract("L", "OLD", 1, days("2027-01-01", "2027-12-31"), 6000)
  late = Contract { ..unsigned, signed: date("2027-04-02") }
  expect quote_with(late) fails :signed_after_conversion("L")

  totals = quote_with(Contract { ..unsigned, signed: date("2027-04-01") }).totals
  expect totals.support_credits == 4520.54 and totals.due == -780.54
}

test "a contract that doesn't say when it was signed may begin after the conversion" {
  totals = quote_with(contract("L", "OLD", 1, days("2027-04-02", "2027-12-31"), 6000)).totals
  expect totals.support_charges == 60_000 and totals.support_credits == 6000
}
