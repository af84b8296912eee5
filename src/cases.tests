// The owner's worked cases, which all convert on 2027-04-01.
import json
import ./customer { Contract, Customer, Purchase }
import ./quote { Quote }
import ./samples { contract, date, days, installation, purchase }
import ./terms { Catalog, Conversion, Product, Terms }

const example_terms: Str = embed "../example/terms.json"

// The example's terms, with no limit on a lapse, and with one more product.
fn quote_for(customer: Customer) -> Quote {
  var terms = json.decode<Terms>(example_terms)
  terms.trade_in.max_lapse_days = none
  terms.products.push(Product {
    name: "Business",
    annual_support: 3000,
    conversion: Conversion { edition: "Advanced", cores: 6 },
  })

  Quote(Catalog(terms), customer, date("2027-04-01"))
}

fn old_license() -> Purchase { purchase("OLD", "Enterprise", 1, "2017-04-01") }

fn quote_with(support: Contract) -> Quote {
  quote_for(Customer {
    name: "Acme",
    purchases: [old_license()],
    contracts: [support],
    installations: [installation("db", "Advanced", 4)],
  })
}

test "a contract may be signed on the day of the conversion, and no later" {
  unsigned = contract("L", "OLD", 1, days("2027-01-01", "2027-12-31"), 6000)
  late = Contract { ..unsigned, signed: date("2027-04-02") }
  expect quote_with(late) fails :signed_after_conversion("L")

  totals = quote_with(Contract { ..unsigned, signed: date("2027-04-01") }).totals
  expect totals.support_credits == 4520.54 and totals.due == -780.54
}

test "a contract that doesn't say when it was signed may begin after the conversion" {
  totals = quote_with(contract("L", "OLD", 1, days("2027-04-02", "2027-12-31"), 6000)).totals
  expect totals.support_charges == 60_000 and totals.support_credits == 6000
}
