// The owner's worked cases, which all convert on 2027-04-01.
import json
import ./customer { Contract, Customer, Purchase, Upgrade }
import ./pool { Share }
import ./quote { Quote, Subscription }
import ./samples { contract, date, days, installation, purchase, upgrade }
import ./support { Credit }
import ./terms { Catalog, Conversion, Product, Terms }
import ./units { Money, Percent, Price, Quantity, SomeCores }

const example_terms: Str = embed "../example/terms.json"
const example_customer: Str = embed "../example/customer.json"

// The example's terms, with no limit on a lapse, and with one more product.
fn case_terms() -> Terms {
  var terms = json.decode<Terms>(example_terms)
  terms.trade_in.max_lapse_days = none
  terms.products.push(Product {
    name: "Business",
    annual_support: 3000,
    conversion: Conversion { edition: "Advanced", cores: 6 },
  })

  terms
}

fn quote_for(customer: Customer) -> Quote {
  Quote(Catalog(case_terms()), customer, date("2027-04-01"))
}

fn old_license() -> Purchase { purchase("OLD", "Enterprise", 1, "2017-04-01") }

// OLD has never had support, and NEW's licenses are paid up.
fn quote_for_both(new_licenses: Quantity, cores: SomeCores) -> Quote {
  last_year = days("2026-04-01", "2027-03-31")
  quote_for(Customer {
    name: "Acme",
    purchases: [old_license(), purchase("NEW", "Business", new_licenses, "2026-04-01")],
    contracts: [contract("S", "NEW", new_licenses, last_year, Money(3000 * new_licenses))],
    installations: [installation("db", "Advanced", cores)],
  })
}

// How many of each lot's licenses are surrendered, and how many are kept.
fn fates(quote: Quote) -> List<(Int, Int)> {
  quote.trade.rights.map(right => (right.surrendered, right.kept))
}

fn charges(quote: Quote) -> List<Text> {
  quote.support.flat_map(line => line.charges.map(charge => "{line.lot} {charge.amount}"))
}

test "a paid-up license is surrendered in place of a lapsed one that's worth more" {
  quote = quote_for_both(1, 4)
  expect fates(quote) == [(0, 1), (1, 0)]
  expect quote.support.all(line => line.charges == [] and line.credits == [])
  expect quote.totals.due == 3740
}

test "paid-up licenses are surrendered first, even if that takes more of them" {
  quote = quote_for_both(3, 13)
  expect fates(quote) == [(0, 1), (3, 0)] and quote.totals.due == 12_155
}

test "a lapsed license that has to go may leave nothing for the paid-up ones to cover" {
  quote = quote_for_both(1, 7)
  expect fates(quote) == [(1, 0), (0, 1)]
  expect charges(quote) == ["OLD 60000.00", "NEW 3000.00"] and quote.totals.due == 69_545
}

test "a lapsed license that has to go counts in full, and is drawn on in its turn" {
  quote = quote_for_both(3, 20)
  expect fates(quote) == [(1, 0), (2, 1)] and quote.totals.due == 81_700
  expect quote.trade.covered[0].shares
    == [Share { lot: "OLD", cores: 8 }, Share { lot: "NEW", cores: 12 }]
}

// P's one license is kept. Contract A runs through the term, and so does `second`.
fn quote_with_overlap(upgrades: List<Upgrade>, second: Contract) -> Quote {
  quote_for(Customer {
    name: "Acme",
    purchases: [purchase("P", "Standard", 1, "2026-04-01")],
    upgrades,
    contracts: [contract("A", "P", 1, days("2026-04-01", "2028-03-31"), 1800), second],
  })
}

test "support for the old product is credited, and support for the new one stays" {
  term = days("2027-04-01", "2028-03-31")
  upgraded = upgrade("U", "P", "Enterprise", 1, "2027-03-01")
  quote = quote_with_overlap([upgraded], contract("B", "U", 1, term, 6000))
  expect quote.support.flat_map(line => line.credits)
    == [Credit { contract: "A", period: term, amount: 901.23 }]
  expect quote.totals.due == -901.23
}

test "of one lot's contracts, the one that begins later is credited" {
  term = days("2027-04-01", "2028-03-31")
  quote = quote_with_overlap([], contract("B", "P", 1, term, 950))
  expect quote.support.flat_map(line => line.credits)
    == [Credit { contract: "B", period: term, amount: 950 }]
  expect quote.totals.due == -950
}

fn quote_with(support: Contract) -> Quote {
  quote_for(Customer {
    name: "Acme",
    purchases: [old_license()],
    contracts: [support],
    installations: [installation("db", "Advanced", 4)],
  })
}

test "a contract may be signed on the day of the conversion, and no later" {
  unsigned = contract("L", "OLD", 1, days("2027-01-01", "2027-12-31"), 6000)
  late = Contract { ..unsigned, signed: date("2027-04-02") }
  expect quote_with(late) fails :signed_after_conversion("L")

  totals = quote_with(Contract { ..unsigned, signed: date("2027-04-01") }).totals
  expect totals.support_credits == 4520.54 and totals.due == -780.54
}

test "a contract that doesn't say when it was signed may begin after the conversion" {
  totals = quote_with(contract("L", "OLD", 1, days("2027-04-02", "2027-12-31"), 6000)).totals
  expect totals.support_charges == 60_000 and totals.support_credits == 6000
}

// Adds a lot that was bought on 2017-04-01, and is named after its product.
fn Customer.hold(edit self, quantity: Quantity, product: Str, supported_through: Str? = none) {
  @purchases.push(purchase(product, product, quantity, "2017-04-01"))
  if supported_through is some(last_day) {
    @contracts.push(contract(product, product, quantity, days("2017-04-01", last_day)))
  }
}

fn running(edition: Str, sizes: [SomeCores]) -> Customer {
  installations = List.filled_by(sizes.size, at => installation("db{at}", edition, sizes[at]))
  Customer { name: "Acme", installations }
}

fn buy_for(customer: Customer, terms: Terms) -> Quote {
  Quote(Catalog(terms), customer, date("2027-04-01"), buy: true)
}

fn bought(quote: Quote) -> List<Int> { quote.trade.covered.map(each => each.bought_cores) }

test "the example's gap is covered by what its licenses have left, and by bought cores" {
  terms = json.decode<Terms>(example_terms)
  customer = json.decode<Customer>(example_customer)
  without = Quote(Catalog(terms), customer, date("2027-04-01"))
  quote = buy_for(customer, terms)
  expect fates(quote) == fates(without) and quote.support == without.support
  expect quote.trade.gaps == [] and bought(quote) == [0, 8, 0, 0]
  expect quote.trade.covered[1].shares == [Share { lot: "P-2", cores: 4 }]
  expect quote.subscriptions[1] == Subscription {
    edition: "Advanced",
    cores: 32,
    bought_cores: 8,
    price: 35_200,
    discount: 3960,
  }

  expect quote.totals.due == 33_804.18
}

test "a customer who is one core short buys it, with no discount" {
  var customer = running("Advanced", [33])
  customer.hold(4, "Enterprise", "2027-03-31")
  quote = buy_for(customer, case_terms())
  expect fates(quote) == [(4, 0)] and bought(quote) == [1]
  expect quote.totals.subscriptions == 36_300 and quote.totals.discount == 5280
  expect quote.totals.due == 31_020
}

test "a core is bought in place of a license whose lapse costs more than it earns" {
  var customer = running("Advanced", [7])
  customer.hold(1, "Enterprise")
  customer.hold(1, "Business", "2027-03-31")
  quote = buy_for(customer, case_terms())
  expect fates(quote) == [(0, 1), (1, 0)] and bought(quote) == [1]
  expect quote.totals.due == 6710 and quote_for(customer).totals.due == 69_545
}

test "a lot's lapsed licenses are weighed one at a time, and charged together" {
  var customer = running("Advanced", [20])
  customer.hold(3, "Enterprise", "2027-01-31")
  quote = buy_for(customer, case_terms())
  expect fates(quote) == [(2, 1)] and bought(quote) == [4]
  expect charges(quote) == ["Enterprise 1939.73"] and quote.totals.due == 21_299.73
}

test "after a license is passed over, a later one may still be surrendered" {
  var customer = running("Advanced", [10])
  customer.hold(1, "Enterprise")
  customer.hold(1, "Business", "2027-01-31")
  quote = buy_for(customer, case_terms())
  expect fates(quote) == [(0, 1), (1, 0)] and bought(quote) == [4]
  expect charges(quote) == ["Business 484.93"] and quote.totals.due == 10_494.93
}

fn three_years_at(discount_percent: Percent) -> Quote {
  var terms = case_terms(), customer = running("Team", [4])
  terms.trade_in.discount_percent = discount_percent
  customer.hold(1, "Standard", "2026-03-31")
  Quote(Catalog(terms), customer, date("2027-04-01"), date("2030-04-01"), buy: true)
}

test "a license whose lapse costs just what it earns over the term is kept" {
  tied = three_years_at(37.5)
  expect fates(tied) == [(0, 1)] and bought(tied) == [4] and tied.totals.due == 4800

  ahead = three_years_at(37.51)
  expect fates(ahead) == [(1, 0)] and bought(ahead) == [2] and ahead.totals.due == 4799.76
}

test "installations get the whole traded cores in the order listed, and buy the rest" {
  var customer = running("Team", [4, 5.5, 0.5])
  customer.hold(3, "Standard", "2027-03-31")
  quote = buy_for(customer, case_terms())
  expect fates(quote) == [(3, 0)] and bought(quote) == [0, 3, 2]
  expect quote.trade.covered.map(each => each.shares)
    == [[Share { lot: "Standard", cores: 4 }], [Share { lot: "Standard", cores: 3 }], []]
  expect quote.totals.subscriptions == 4800 and quote.totals.discount == 420
  expect quote.totals.due == 4380
}

test "an edition that's for trade-ins only has its gaps, while another's cores are bought" {
  var terms = case_terms(), customer = running("Advanced", [7, 4])
  terms.editions[1].trade_in_only = true
  customer.installations.push(installation("wiki", "Team", 3))
  customer.hold(1, "Enterprise")
  quote = buy_for(customer, terms)
  expect charges(quote) == ["Enterprise 60000.00"] and bought(quote) == [0, 3]
  expect quote.trade.gaps.map(gap => "{gap.installation}") == ["db1"]
  expect quote.subscriptions[0]
    == Subscription { edition: "Team", cores: 3, bought_cores: 3, price: 1200, discount: 0 }
  expect quote.totals.due == 67_745
}

// OLD has never had support, and NEW's one license has lapsed for a day.
fn with_two_lapses(old_licenses: Quantity, cores: SomeCores) -> Customer {
  Customer {
    ..running("Advanced", [cores]),
    purchases: [
      purchase("OLD", "Enterprise", old_licenses, "2017-04-01"),
      purchase("NEW", "Business", 1, "2017-04-01"),
    ],
    contracts: [contract("S", "NEW", 1, days("2026-03-31", "2027-03-30"), 3000)],
  }
}

test "a license with a short lapse is surrendered in place of a larger one with a long lapse" {
  var terms = case_terms()
  terms.editions[1].trade_in_only = each(false, true)
  quote = Quote(Catalog(terms), with_two_lapses(1, 4), date("2027-04-01"), buy: each(false, true))
  expect quote.totals.due == 3748.20
  expect fates(quote) == [(0, 1), (1, 0)] and charges(quote) == ["NEW 8.20"]
}

test "a long lapse is charged only for the cores that shorter ones can't cover" {
  quote = quote_for(with_two_lapses(2, 14))
  expect quote.totals.due == 73_098.20
  expect fates(quote) == [(1, 1), (1, 0)] and charges(quote) == ["OLD 60000.00", "NEW 8.20"]
  expect quote.trade.covered[0].shares
    == [Share { lot: "OLD", cores: 8 }, Share { lot: "NEW", cores: 6 }]
}

test "a long lapse that has to be charged may leave nothing for a shorter one to cover" {
  quote = quote_for(with_two_lapses(1, 7))
  expect fates(quote) == [(1, 0), (0, 1)] and quote.totals.due == 66_545
}

test "of licenses whose lapses tie, the one with more cores is surrendered" {
  var customer = with_two_lapses(1, 4)
  customer.contracts.push(contract("T", "OLD", 1, customer.contracts[0].period, 6000))
  quote = quote_for(customer)
  expect fates(quote) == [(1, 0), (0, 1)]
  expect charges(quote) == ["OLD 16.39"] and quote.totals.due == 3756.39
}

fn quote_with_bonus(customer: Customer, percent: Percent, buy: Bool = false) -> Quote {
  var terms = json.decode<Terms>(example_terms)
  terms.trade_in.credit_bonus_percent = percent
  Quote(Catalog(terms), customer, date("2027-04-01"), buy: buy)
}

fn credits(quote: Quote) -> List<Text> {
  quote.support.flat_map(line => {
    line.credits.map(credit => "{line.lot} {line.fate.name} {credit.amount}")
  })
}

test "a bonus raises each of the example's credits, whether or not it buys cores" {
  buy = each(false, true)
  quote = quote_with_bonus(json.decode<Customer>(example_customer), 10, buy)
  expect credits(quote) == ["P-1 surrendered 740.46", "U-1 surrendered 493.63"]
  expect quote.totals.support_credits == 1234.09 and quote.totals.support_charges == 1646.09
  expect quote.totals.due == if buy { 33_692 } else { 21_152 }
}

test "a bonus of 0 is the same as none" {
  customer = json.decode<Customer>(example_customer)
  quote = quote_with_bonus(customer, 0)
  expect quote == Quote(Catalog(json.decode<Terms>(example_terms)), customer, date("2027-04-01"))
  expect quote.totals.due == 21_264.18
}

// One of these licenses is surrendered, and any others are kept.
fn supported(licenses: Quantity, first_day: Str, last_day: Str, paid: Price) -> Customer {
  Customer {
    ..running("Advanced", [8]),
    purchases: [purchase("P", "Enterprise", licenses, "2017-04-01")],
    contracts: [contract("S", "P", licenses, days(first_day, last_day), paid)],
  }
}

test "a kept license's credit gets no bonus" {
  quote = quote_with_bonus(supported(2, "2026-04-01", "2029-03-31", 36_000), 12.5)
  expect credits(quote) == ["P surrendered 13506.15", "P kept 5994.53"]
  expect quote.totals.due == -12_020.68
}

test "a bonus of 100 doubles a credit" {
  quote = quote_with_bonus(supported(1, "2026-05-01", "2027-04-30", 6000), 100)
  expect credits(quote) == ["P surrendered 986.30"] and quote.totals.due == 6493.70
}

test "a bonus of less than a cent is rounded away" {
  quote = quote_with_bonus(supported(1, "2026-04-02", "2027-04-01", 6000), 0.05)
  expect credits(quote) == ["P surrendered 16.43"] and quote.totals.due == 7463.57
}

test "a bonus does nothing for a license whose support has lapsed" {
  quote = quote_with_bonus(supported(1, "2026-02-01", "2027-01-31", 6000), 10)
  expect credits(quote) == [] and charges(quote) == ["P 969.86"] and quote.totals.due == 8449.86
}

// P's licenses are bought on the first day of their one contract. One of them is surrendered.
fn newly_bought(licenses: Quantity, on: Str, paid: Price) -> Customer {
  Customer {
    ..supported(licenses, on, "2028-03-31", paid),
    purchases: [purchase("P", "Enterprise", licenses, on)],
  }
}

test "a bonus doesn't come out of what was paid for a license that's kept" {
  quote = quote_with_bonus(newly_bought(2, "2027-04-01", 12_000), 10)
  expect credits(quote) == ["P surrendered 6000.00"] and quote.totals.due == 1480
}

test "a license's bonus stops at the same amount whether or not another is surrendered" {
  customer = Customer {
    name: "Acme",
    purchases: [purchase("P", "Standard", 2, "2027-03-01")],
    upgrades: [upgrade("U", "P", "Enterprise", 1, "2027-03-15")],
    contracts: [contract("S", "P", 2, days("2027-03-01", "2028-02-29"), 1800)],
    installations: [installation("wiki", "Team", 2), installation("db", "Advanced", 12)],
  }

  without = quote_with_bonus(customer, 25)
  expect credits(without) == ["P surrendered 900.00"] and without.totals.due == 289.59

  buying = quote_with_bonus(customer, 25, buy: true)
  expect credits(buying) == ["P surrendered 900.00", "U surrendered 900.00"]
  expect buying.totals.due == 10_760
}

test "a credit's ceiling is rounded down to the cent" {
  quote = quote_with_bonus(newly_bought(3, "2027-03-31", 20_000), 10)
  expect credits(quote) == ["P surrendered 6666.66"] and quote.totals.due == 813.34
}
