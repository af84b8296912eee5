// The owner's worked cases, which all convert on 2027-04-01.
import json
import ./customer { Contract, Customer, Purchase, Upgrade }
import ./pool { Share }
import ./quote { Quote }
import ./samples { contract, date, days, installation, purchase, upgrade }
import ./support { Credit }
import ./terms { Catalog, Conversion, Product, Terms }
import ./units { Money, Quantity, SomeCores }

const example_terms: Str = embed "../example/terms.json"

// The example's terms, with no limit on a lapse, and with one more product.
fn quote_for(customer: Customer) -> Quote {
  var terms = json.decode<Terms>(example_terms)
  terms.trade_in.max_lapse_days = none
  terms.products.push(Product {
    name: "Business",
    annual_support: 3000,
    conversion: Conversion { edition: "Advanced", cores: 6 },
  })

  Quote(Catalog(terms), customer, date("2027-04-01"))
}

fn old_license() -> Purchase { purchase("OLD", "Enterprise", 1, "2017-04-01") }

// OLD has never had support, and NEW's licenses are paid up.
fn quote_for_both(new_licenses: Quantity, cores: SomeCores) -> Quote {
  last_year = days("2026-04-01", "2027-03-31")
  quote_for(Customer {
    name: "Acme",
    purchases: [old_license(), purchase("NEW", "Business", new_licenses, "2026-04-01")],
    contracts: [contract("S", "NEW", new_licenses, last_year, Money(3000 * new_licenses))],
    installations: [installation("db", "Advanced", cores)],
  })
}

// How many of each lot's licenses are surrendered, and how many are kept.
fn fates(quote: Quote) -> List<(Int, Int)> {
  quote.trade.rights.map(right => (right.surrendered, right.kept))
}

fn charges(quote: Quote) -> List<Text> {
  quote.support.flat_map(line => line.charges.map(charge => "{line.lot} {charge.amount}"))
}

test "a paid-up license is surrendered in place of a lapsed one that's worth more" {
  quote = quote_for_both(1, 4)
  expect fates(quote) == [(0, 1), (1, 0)]
  expect quote.support.all(line => line.charges == [] and line.credits == [])
  expect quote.totals.due == 3740
}

test "paid-up licenses are surrendered first, even if that takes more of them" {
  quote = quote_for_both(3, 13)
  expect fates(quote) == [(0, 1), (3, 0)] and quote.totals.due == 12_155
}

test "a lapsed license that has to go may leave nothing for the paid-up ones to cover" {
  quote = quote_for_both(1, 7)
  expect fates(quote) == [(1, 0), (0, 1)]
  expect charges(quote) == ["OLD 60000.00", "NEW 3000.00"] and quote.totals.due == 69_545
}

test "a lapsed license that has to go counts in full, and is drawn on in its turn" {
  quote = quote_for_both(3, 20)
  expect fates(quote) == [(1, 0), (2, 1)] and quote.totals.due == 81_700
  expect quote.trade.covered[0].shares
    == [Share { lot: "OLD", cores: 8 }, Share { lot: "NEW", cores: 12 }]
}

// P's one license is kept. Contract A runs through the term, and so does `second`.
fn quote_with_overlap(upgrades: List<Upgrade>, second: Contract) -> Quote {
  quote_for(Customer {
    name: "Acme",
    purchases: [purchase("P", "Standard", 1, "2026-04-01")],
    upgrades,
    contracts: [contract("A", "P", 1, days("2026-04-01", "2028-03-31"), 1800), second],
  })
}

test "support for the old product is credited, and support for the new one stays" {
  term = days("2027-04-01", "2028-03-31")
  upgraded = upgrade("U", "P", "Enterprise", 1, "2027-03-01")
  quote = quote_with_overlap([upgraded], contract("B", "U", 1, term, 6000))
  expect quote.support.flat_map(line => line.credits)
    == [Credit { contract: "A", period: term, amount: 901.23 }]
  expect quote.totals.due == -901.23
}

test "of one lot's contracts, the one that begins later is credited" {
  term = days("2027-04-01", "2028-03-31")
  quote = quote_with_overlap([], contract("B", "P", 1, term, 950))
  expect quote.support.flat_map(line => line.credits)
    == [Credit { contract: "B", period: term, amount: 950 }]
  expect quote.totals.due == -950
}

fn quote_with(support: Contract) -> Quote {
  quote_for(Customer {
    name: "Acme",
    purchases: [old_license()],
    contracts: [support],
    installations: [installation("db", "Advanced", 4)],
  })
}

test "a contract may be signed on the day of the conversion, and no later" {
  unsigned = contract("L", "OLD", 1, days("2027-01-01", "2027-12-31"), 6000)
  late = Contract { ..unsigned, signed: date("2027-04-02") }
  expect quote_with(late) fails :signed_after_conversion("L")

  totals = quote_with(Contract { ..unsigned, signed: date("2027-04-01") }).totals
  expect totals.support_credits == 4520.54 and totals.due == -780.54
}

test "a contract that doesn't say when it was signed may begin after the conversion" {
  totals = quote_with(contract("L", "OLD", 1, days("2027-04-02", "2027-12-31"), 6000)).totals
  expect totals.support_charges == 60_000 and totals.support_credits == 6000
}
