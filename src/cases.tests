// The owner's worked cases.
//
// A case makes its records with `customer_with`, changes any other field that it needs, and passes
// them to `quote_for`.
import ./customer { Contract, Customer, Purchase }
import ./period { Period }
import ./pool { Share }
import ./quote { Quote, Subscription }
import ./samples { contract, date, days, installation, purchase, upgrade, year }
import ./support { Credit }
import ./terms { Catalog, Conversion, Product, Terms }
import ./units { Percent, Price, Quantity, SomeCores }

const terms_json: Str = embed "../example/terms.json"
const customer_json: Str = embed "../example/customer.json"

pub fn example_terms() -> Terms { Terms.from_json(terms_json) }

pub fn example_customer() -> Customer { Customer.from_json(customer_json) }

// The example's terms, with no limit on a lapse, and with one more product.
pub fn wider_terms() -> Terms {
  var terms = example_terms()
  terms.trade_in.max_lapse_days = none
  terms.products.push(Product {
    name: "Business",
    annual_support: 3000,
    conversion: Conversion { edition: "Advanced", cores: 6 },
  })

  terms
}

pub data SampleLot { purchase: Purchase, contract: Contract? }

// A purchase, with a contract for all its licenses if `support` is given. That's named "S-{id}".
pub fn lot(
  id: Str,
  product: Str,
  quantity: Quantity,
  support: Period? = none,
  paid: Price = 0,
  bought: Str = "2017-04-01",
) -> SampleLot {
  SampleLot {
    purchase: purchase(id, product, quantity, bought),
    contract: support.map(period => contract("S-{id}", id, quantity, period, paid)),
  }
}

// There's an installation of `edition` for each of the sizes. They're named db0, db1 and so on.
pub fn customer_with(lots: [SampleLot], edition: Str, sizes: [SomeCores]) -> Customer {
  Customer {
    name: "Acme",
    purchases: lots.map(each => each.purchase),
    contracts: lots.filter_map(each => each.contract),
    installations: List.filled_by(sizes.size, at => installation("db{at}", edition, sizes[at])),
  }
}

pub fn quote_for(
  customer: Customer,
  terms: Terms,
  buy: Bool = false,
  on: Str = "2027-04-01",
  renew: Str? = none,
) -> Quote {
  Quote(Catalog(terms), customer, date(on), renew.map(day => date(day)), buy)
}

// How many of each lot's licenses are surrendered, and how many are kept.
pub fn fates(quote: Quote) -> List<(Int, Int)> {
  quote.trade.rights.map(right => (right.surrendered, right.kept))
}

// How many cores each covered installation buys.
pub fn bought(quote: Quote) -> List<Int> { quote.trade.covered.map(each => each.bought_cores) }

pub fn charges(quote: Quote) -> List<Text> {
  quote.support.flat_map(line => line.charges.map(charge => "{line.lot} {charge.amount}"))
}

pub fn credits(quote: Quote) -> List<Text> {
  quote.support.flat_map(line => {
    line.credits.map(credit => "{line.lot} {line.fate.name} {credit.amount}")
  })
}

// The example's terms, with a bonus.
fn with_bonus(percent: Percent) -> Terms {
  var terms = example_terms()
  terms.trade_in.credit_bonus_percent = percent
  terms
}

// Support that's paid up at the conversion, and support that has lapsed for one day.
const last_year = days("2026-04-01", "2027-03-31")
const a_day_short = days("2026-03-31", "2027-03-30")

// Support that's paid up at the conversion, and support that has lapsed for two months.
const through_march = days("2017-04-01", "2027-03-31")
const through_january = days("2017-04-01", "2027-01-31")

// The first term, and that with the year before it.
const term = days("2027-04-01", "2028-03-31")
const two_years = days("2026-04-01", "2028-03-31")

test "a paid-up license is surrendered in place of a lapsed one that's worth more" {
  lots = [lot("OLD", "Enterprise", 1), lot("NEW", "Business", 1, last_year, 3000, "2026-04-01")]
  quote = quote_for(customer_with(lots, "Advanced", [4]), wider_terms())
  expect fates(quote) == [(0, 1), (1, 0)]
  expect quote.support.all(line => line.charges == [] and line.credits == [])
  expect quote.totals.due == 3740
}

test "paid-up licenses are surrendered first, even if that takes more of them" {
  lots = [lot("OLD", "Enterprise", 1), lot("NEW", "Business", 3, last_year, 9000, "2026-04-01")]
  quote = quote_for(customer_with(lots, "Advanced", [13]), wider_terms())
  expect fates(quote) == [(0, 1), (3, 0)] and quote.totals.due == 12_155
}

test "a lapsed license that has to go may leave nothing for the paid-up ones to cover" {
  lots = [lot("OLD", "Enterprise", 1), lot("NEW", "Business", 1, last_year, 3000, "2026-04-01")]
  quote = quote_for(customer_with(lots, "Advanced", [7]), wider_terms())
  expect fates(quote) == [(1, 0), (0, 1)]
  expect charges(quote) == ["OLD 60000.00", "NEW 3000.00"] and quote.totals.due == 69_545
}

test "a lapsed license that has to go counts in full, and is drawn on in its turn" {
  lots = [lot("OLD", "Enterprise", 1), lot("NEW", "Business", 3, last_year, 9000, "2026-04-01")]
  quote = quote_for(customer_with(lots, "Advanced", [20]), wider_terms())
  expect fates(quote) == [(1, 0), (2, 1)] and quote.totals.due == 81_700
  expect quote.trade.covered[0].shares
    == [Share { lot: "OLD", cores: 8 }, Share { lot: "NEW", cores: 12 }]
}

test "a license with a short lapse is surrendered in place of a larger one with a long lapse" {
  var terms = wider_terms()
  terms.editions[1].trade_in_only = each(false, true)
  lots = [lot("OLD", "Enterprise", 1), lot("NEW", "Business", 1, a_day_short, 3000)]
  quote = quote_for(customer_with(lots, "Advanced", [4]), terms, buy: each(false, true))
  expect quote.totals.due == 3748.20
  expect fates(quote) == [(0, 1), (1, 0)] and charges(quote) == ["NEW 8.20"]
}

test "a long lapse is charged only for the cores that shorter ones can't cover" {
  lots = [lot("OLD", "Enterprise", 2), lot("NEW", "Business", 1, a_day_short, 3000)]
  quote = quote_for(customer_with(lots, "Advanced", [14]), wider_terms())
  expect quote.totals.due == 73_098.20
  expect fates(quote) == [(1, 1), (1, 0)] and charges(quote) == ["OLD 60000.00", "NEW 8.20"]
  expect quote.trade.covered[0].shares
    == [Share { lot: "OLD", cores: 8 }, Share { lot: "NEW", cores: 6 }]
}

test "a long lapse that has to be charged may leave nothing for a shorter one to cover" {
  lots = [lot("OLD", "Enterprise", 1), lot("NEW", "Business", 1, a_day_short, 3000)]
  quote = quote_for(customer_with(lots, "Advanced", [7]), wider_terms())
  expect fates(quote) == [(1, 0), (0, 1)] and quote.totals.due == 66_545
}

test "of licenses whose lapses tie, the one with more cores is surrendered" {
  lots = [
    lot("OLD", "Enterprise", 1, a_day_short, 6000),
    lot("NEW", "Business", 1, a_day_short, 3000),
  ]

  quote = quote_for(customer_with(lots, "Advanced", [4]), wider_terms())
  expect fates(quote) == [(1, 0), (0, 1)]
  expect charges(quote) == ["OLD 16.39"] and quote.totals.due == 3756.39
}

test "support for the old product is credited, and support for the new one stays" {
  var customer = customer_with([lot("P", "Standard", 1, two_years, 1800, "2026-04-01")], "Team", [])
  customer.upgrades.push(upgrade("U", "P", "Enterprise", 1, "2027-03-01"))
  customer.contracts.push(contract("B", "U", 1, term, 6000))
  quote = quote_for(customer, wider_terms())
  expect quote.support.flat_map(line => line.credits)
    == [Credit { contract: "S-P", period: term, amount: 901.23 }]
  expect quote.totals.due == -901.23
}

test "of one lot's contracts, the one that begins later is credited" {
  var customer = customer_with([lot("P", "Standard", 1, two_years, 1800, "2026-04-01")], "Team", [])
  customer.contracts.push(contract("B", "P", 1, term, 950))
  quote = quote_for(customer, wider_terms())
  expect quote.support.flat_map(line => line.credits)
    == [Credit { contract: "B", period: term, amount: 950 }]
  expect quote.totals.due == -950
}

test "a contract may be signed on the day of the conversion, and no later" {
  var customer = customer_with([lot("P", "Enterprise", 1, year(2027), 6000)], "Advanced", [4])
  customer.contracts[0].signed = date("2027-04-02")
  expect quote_for(customer, wider_terms()) fails :signed_after_conversion("S-P")

  customer.contracts[0].signed = date("2027-04-01")
  totals = quote_for(customer, wider_terms()).totals
  expect totals.support_credits == 4520.54 and totals.due == -780.54
}

test "a contract that doesn't say when it was signed may begin after the conversion" {
  lots = [lot("P", "Enterprise", 1, days("2027-04-02", "2027-12-31"), 6000)]
  totals = quote_for(customer_with(lots, "Advanced", [4]), wider_terms()).totals
  expect totals.support_charges == 60_000 and totals.support_credits == 6000
}

test "the example's gap is covered by what its licenses have left, and by bought cores" {
  without = quote_for(example_customer(), example_terms())
  quote = quote_for(example_customer(), example_terms(), buy: true)
  expect fates(quote) == fates(without) and quote.support == without.support
  expect quote.trade.gaps == [] and bought(quote) == [0, 8, 0, 0]
  expect quote.trade.covered[1].shares == [Share { lot: "P-2", cores: 4 }]
  expect quote.subscriptions[1] == Subscription {
    edition: "Advanced",
    cores: 32,
    bought_cores: 8,
    price: 35_200,
    discount: 3960,
  }

  expect quote.totals.due == 33_804.18
}

test "a customer who is one core short buys it, with no discount" {
  customer = customer_with([lot("P", "Enterprise", 4, through_march)], "Advanced", [33])
  quote = quote_for(customer, wider_terms(), buy: true)
  expect fates(quote) == [(4, 0)] and bought(quote) == [1]
  expect quote.totals.subscriptions == 36_300 and quote.totals.discount == 5280
  expect quote.totals.due == 31_020
}

test "a core is bought in place of a license whose lapse costs more than it earns" {
  lots = [lot("P", "Enterprise", 1), lot("Q", "Business", 1, through_march)]
  customer = customer_with(lots, "Advanced", [7])
  quote = quote_for(customer, wider_terms(), buy: true)
  expect fates(quote) == [(0, 1), (1, 0)] and bought(quote) == [1]
  expect quote.totals.due == 6710 and quote_for(customer, wider_terms()).totals.due == 69_545
}

test "a lot's lapsed licenses are weighed one at a time, and charged together" {
  customer = customer_with([lot("P", "Enterprise", 3, through_january)], "Advanced", [20])
  quote = quote_for(customer, wider_terms(), buy: true)
  expect fates(quote) == [(2, 1)] and bought(quote) == [4]
  expect charges(quote) == ["P 1939.73"] and quote.totals.due == 21_299.73
}

test "after a license is passed over, a later one may still be surrendered" {
  lots = [lot("P", "Enterprise", 1), lot("Q", "Business", 1, through_january)]
  quote = quote_for(customer_with(lots, "Advanced", [10]), wider_terms(), buy: true)
  expect fates(quote) == [(0, 1), (1, 0)] and bought(quote) == [4]
  expect charges(quote) == ["Q 484.93"] and quote.totals.due == 10_494.93
}

test "a license whose lapse costs just what it earns over the term is kept" {
  customer = customer_with([lot("P", "Standard", 1, days("2017-04-01", "2026-03-31"))], "Team", [4])
  var terms = wider_terms()
  terms.trade_in.discount_percent = 37.5
  tied = quote_for(customer, terms, buy: true, renew: "2030-04-01")
  expect fates(tied) == [(0, 1)] and bought(tied) == [4] and tied.totals.due == 4800

  terms.trade_in.discount_percent = 37.51
  ahead = quote_for(customer, terms, buy: true, renew: "2030-04-01")
  expect fates(ahead) == [(1, 0)] and bought(ahead) == [2] and ahead.totals.due == 4799.76
}

test "installations get the whole traded cores in the order listed, and buy the rest" {
  customer = customer_with([lot("P", "Standard", 3, through_march)], "Team", [4, 5.5, 0.5])
  quote = quote_for(customer, wider_terms(), buy: true)
  expect fates(quote) == [(3, 0)] and bought(quote) == [0, 3, 2]
  expect quote.trade.covered.map(each => each.shares)
    == [[Share { lot: "P", cores: 4 }], [Share { lot: "P", cores: 3 }], []]
  expect quote.totals.subscriptions == 4800 and quote.totals.discount == 420
  expect quote.totals.due == 4380
}

test "an edition that's for trade-ins only has its gaps, while another's cores are bought" {
  var terms = wider_terms()
  terms.editions[1].trade_in_only = true
  var customer = customer_with([lot("P", "Enterprise", 1)], "Advanced", [7, 4])
  customer.installations.push(installation("wiki", "Team", 3))
  quote = quote_for(customer, terms, buy: true)
  expect charges(quote) == ["P 60000.00"] and bought(quote) == [0, 3]
  expect quote.trade.gaps.map(gap => "{gap.installation}") == ["db1"]
  expect quote.subscriptions[0]
    == Subscription { edition: "Team", cores: 3, bought_cores: 3, price: 1200, discount: 0 }
  expect quote.totals.due == 67_745
}

test "a bonus raises each of the example's credits, whether or not it buys cores" {
  buy = each(false, true)
  quote = quote_for(example_customer(), with_bonus(10), buy)
  expect credits(quote) == ["P-1 surrendered 740.46", "U-1 surrendered 493.63"]
  expect quote.totals.support_credits == 1234.09 and quote.totals.support_charges == 1646.09
  expect quote.totals.due == if buy { 33_692 } else { 21_152 }
}

test "a bonus of 0 is the same as none" {
  quote = quote_for(example_customer(), with_bonus(0))
  expect quote == quote_for(example_customer(), example_terms())
  expect quote.totals.due == 21_264.18
}

test "a kept license's credit gets no bonus" {
  lots = [lot("P", "Enterprise", 2, days("2026-04-01", "2029-03-31"), 36_000)]
  quote = quote_for(customer_with(lots, "Advanced", [8]), with_bonus(12.5))
  expect credits(quote) == ["P surrendered 13506.15", "P kept 5994.53"]
  expect quote.totals.due == -12_020.68
}

test "a bonus of 100 doubles a credit" {
  lots = [lot("P", "Enterprise", 1, days("2026-05-01", "2027-04-30"), 6000)]
  quote = quote_for(customer_with(lots, "Advanced", [8]), with_bonus(100))
  expect credits(quote) == ["P surrendered 986.30"] and quote.totals.due == 6493.70
}

test "a bonus of less than a cent is rounded away" {
  lots = [lot("P", "Enterprise", 1, days("2026-04-02", "2027-04-01"), 6000)]
  quote = quote_for(customer_with(lots, "Advanced", [8]), with_bonus(0.05))
  expect credits(quote) == ["P surrendered 16.43"] and quote.totals.due == 7463.57
}

test "a bonus does nothing for a license whose support has lapsed" {
  lots = [lot("P", "Enterprise", 1, days("2026-02-01", "2027-01-31"), 6000)]
  quote = quote_for(customer_with(lots, "Advanced", [8]), with_bonus(10))
  expect credits(quote) == [] and charges(quote) == ["P 969.86"] and quote.totals.due == 8449.86
}

test "a bonus doesn't come out of what was paid for a license that's kept" {
  lots = [lot("P", "Enterprise", 2, days("2027-04-01", "2028-03-31"), 12_000, "2027-04-01")]
  quote = quote_for(customer_with(lots, "Advanced", [8]), with_bonus(10))
  expect credits(quote) == ["P surrendered 6000.00"] and quote.totals.due == 1480
}

test "a license's bonus stops at the same amount whether or not another is surrendered" {
  lots = [lot("P", "Standard", 2, days("2027-03-01", "2028-02-29"), 1800, "2027-03-01")]
  var customer = customer_with(lots, "Team", [2])
  customer.upgrades.push(upgrade("U", "P", "Enterprise", 1, "2027-03-15"))
  customer.installations.push(installation("db", "Advanced", 12))

  without = quote_for(customer, with_bonus(25))
  expect credits(without) == ["P surrendered 900.00"] and without.totals.due == 289.59

  buying = quote_for(customer, with_bonus(25), buy: true)
  expect credits(buying) == ["P surrendered 900.00", "U surrendered 900.00"]
  expect buying.totals.due == 10_760
}

test "a credit's ceiling is rounded down to the cent" {
  lots = [lot("P", "Enterprise", 3, days("2027-03-31", "2028-03-31"), 20_000, "2027-03-31")]
  quote = quote_for(customer_with(lots, "Advanced", [8]), with_bonus(10))
  expect credits(quote) == ["P surrendered 6666.66"] and quote.totals.due == 813.34
}
