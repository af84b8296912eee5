// Quotes that buy cores. The worked cases come first, then odd lots, and then a slow model.
import ./cases {
  bought, charges, credits, customer_with, example_customer, example_terms, fates, lot, quote_for,
  wider_terms,
}
import ./customer { Customer, Purchase }
import ./pool { Share }
import ./quote { Quote, Subscription }
import ./samples { contract, date, days, installation }
import ./terms { Edition, Product, Terms, TradeIn }
import ./units { Cores, Money, SomeCores }

// Support that's paid up at the conversion, and support that has lapsed for two months.
const through_march = days("2017-04-01", "2027-03-31")
const through_january = days("2017-04-01", "2027-01-31")

test "the example's gap is covered by what its licenses have left, and by bought cores" {
  without = quote_for(example_customer(), example_terms())
  quote = quote_for(example_customer(), example_terms(), buy: true)
  expect fates(quote) == fates(without) and quote.support == without.support
  expect quote.trade.gaps == [] and bought(quote) == [0, 8, 0, 0]
  expect quote.trade.covered[1].shares == [Share { lot: "P-2", cores: 4 }]
  expect quote.subscriptions[1] == Subscription {
    edition: "Advanced",
    cores: 32,
    bought_cores: 8,
    price: 35_200,
    discount: 3960,
  }

  expect quote.totals.due == 33_804.18
}

test "a customer who is one core short buys it, with no discount" {
  customer = customer_with([lot("P", "Enterprise", 4, through_march)], "Advanced", [33])
  quote = quote_for(customer, wider_terms(), buy: true)
  expect fates(quote) == [(4, 0)] and bought(quote) == [1]
  expect quote.totals.subscriptions == 36_300 and quote.totals.discount == 5280
  expect quote.totals.due == 31_020
}

test "a core is bought in place of a license whose lapse costs more than it earns" {
  lots = [lot("P", "Enterprise", 1), lot("Q", "Business", 1, through_march)]
  customer = customer_with(lots, "Advanced", [7])
  quote = quote_for(customer, wider_terms(), buy: true)
  expect fates(quote) == [(0, 1), (1, 0)] and bought(quote) == [1]
  expect quote.totals.due == 6710 and quote_for(customer, wider_terms()).totals.due == 69_545
}

test "a lot's lapsed licenses are weighed one at a time, and charged together" {
  customer = customer_with([lot("P", "Enterprise", 3, through_january)], "Advanced", [20])
  quote = quote_for(customer, wider_terms(), buy: true)
  expect fates(quote) == [(2, 1)] and bought(quote) == [4]
  expect charges(quote) == ["P 1939.73"] and quote.totals.due == 21_299.73
}

test "a license that's passed over is kept, and its support is settled like any kept one's" {
  lots = [lot("P", "Enterprise", 3, days("2026-02-01", "2027-01-31"))]
  var customer = customer_with(lots, "Advanced", [20])
  customer.contracts.push(contract("N", "P", 3, days("2027-07-01", "2028-06-30"), 18_300))
  quote = quote_for(customer, example_terms(), buy: true)
  expect fates(quote) == [(2, 1)] and bought(quote) == [4]
  expect charges(quote) == ["P 1939.73", "P 1491.80"]
  expect credits(quote) == ["P surrendered 12200.00", "P kept 1516.66"]
  expect quote.support[1].charges[0].period == days("2027-04-01", "2027-06-30")
  expect quote.support[1].credits[0].period == days("2028-04-01", "2028-06-30")
  expect quote.totals.due == 9074.87
}

test "after a license is passed over, a later one may still be surrendered" {
  lots = [lot("P", "Enterprise", 1), lot("Q", "Business", 1, through_january)]
  quote = quote_for(customer_with(lots, "Advanced", [10]), wider_terms(), buy: true)
  expect fates(quote) == [(0, 1), (1, 0)] and bought(quote) == [4]
  expect charges(quote) == ["Q 484.93"] and quote.totals.due == 10_494.93
}

test "a license whose lapse costs just what it earns over the term is kept" {
  customer = customer_with([lot("P", "Standard", 1, days("2017-04-01", "2026-03-31"))], "Team", [4])
  var terms = wider_terms()
  terms.trade_in.discount_percent = 37.5
  tied = quote_for(customer, terms, buy: true, renew: "2030-04-01")
  expect fates(tied) == [(0, 1)] and bought(tied) == [4] and tied.totals.due == 4800

  terms.trade_in.discount_percent = 37.51
  ahead = quote_for(customer, terms, buy: true, renew: "2030-04-01")
  expect fates(ahead) == [(1, 0)] and bought(ahead) == [2] and ahead.totals.due == 4799.76
}

test "installations get the whole traded cores in the order listed, and buy the rest" {
  customer = customer_with([lot("P", "Standard", 3, through_march)], "Team", [4, 5.5, 0.5])
  quote = quote_for(customer, wider_terms(), buy: true)
  expect fates(quote) == [(3, 0)] and bought(quote) == [0, 3, 2]
  expect quote.trade.covered.map(each => each.shares)
    == [[Share { lot: "P", cores: 4 }], [Share { lot: "P", cores: 3 }], []]
  expect quote.totals.subscriptions == 4800 and quote.totals.discount == 420
  expect quote.totals.due == 4380
}

test "an edition that's for trade-ins only has its gaps, while another's cores are bought" {
  var terms = wider_terms()
  terms.editions[1].trade_in_only = true
  var customer = customer_with([lot("P", "Enterprise", 1)], "Advanced", [7, 4])
  customer.installations.push(installation("wiki", "Team", 3))
  quote = quote_for(customer, terms, buy: true)
  expect charges(quote) == ["P 60000.00"] and bought(quote) == [0, 3]
  expect quote.trade.gaps.map(gap => "{gap.installation}") == ["db1"]
  expect quote.subscriptions[0]
    == Subscription { edition: "Team", cores: 3, bought_cores: 3, price: 1200, discount: 0 }
  expect quote.totals.due == 67_745
}

// The other tests need lots with any ratio and any cost, which the example's terms don't offer.

// A lot with a product of its own, which has had no support since it was bought `lapse` days ago.
data Holding { licenses: Quantity, cores: SomeCores, lapse: Count, annual_support: Price }

// Each traded core earns a discount of 10.00.
fn buy_for(holdings: [Holding], sizes: [Quantity]) -> Quote {
  conversion_date = date("2027-01-01")
  var products = List<Product>(), customer = Customer { name: "Acme" }
  for at, each in holdings {
    conversion = Conversion { edition: "basic", cores: each.cores }
    products.push(Product { name: "{at}", annual_support: each.annual_support, conversion })
    bought = conversion_date.plus_days(-each.lapse) else panic("it's near 2027")
    customer.purchases.push(Purchase {
      id: "{at}",
      date: bought,
      product: "{at}",
      quantity: each.licenses,
    })
  }

  for at, size in sizes {
    customer.installations.push(installation("{at}", "basic", Cores(size)))
  }

  catalog = Catalog(Terms {
    currency: "USD",
    editions: [Edition { name: "basic", annual_core_price: 100 }],
    products,
    trade_in: TradeIn { minimum_months: 12, discount_percent: 10 },
  })

  Quote(catalog, customer, conversion_date, buy: true)
}

fn surrendered(quote: Quote) -> List<Int> { quote.trade.rights.map(right => right.surrendered) }

// A lot whose lapse costs this much for each license.
fn lapsed(licenses: Quantity, cores: SomeCores, cost: Price) -> Holding {
  Holding { licenses, cores, lapse: 365, annual_support: cost }
}

test "a license earns only on the whole cores that it completes" {
  // The first of each lot completes one core fewer than the second would.
  expect surrendered(buy_for([lapsed(2, 0.5, 0)], [9])) == [0]
  expect surrendered(buy_for([lapsed(2, 2.5, 25)], [9])) == [0]

  paid_up = Holding { licenses: 1, cores: 0.5, lapse: 0, annual_support: 0 }
  expect surrendered(buy_for([lapsed(2, 2.5, 25), paid_up], [9])) == [1, 1]
}

test "a lot of any size is weighed at once" {
  many = 1_000_000_000_000
  expect surrendered(buy_for([lapsed(2 * many, 2.5, 19.99)], [many + 1])) == [many * 2 / 5]
  expect surrendered(buy_for([lapsed(2 * many, 2.5, 19.99)], [many + 2])) == [many * 2 / 5 + 1]

  // Each completes a core, until the paid-up license's fraction has been used up.
  paid_up = Holding { licenses: 1, cores: 0.999, lapse: 0, annual_support: 0 }
  expect surrendered(buy_for([lapsed(many, 0.999, 0), paid_up], [many])) == [999, 1]
}

test "a lapse that costs too much to work out is passed over" {
  dear = Holding { licenses: 1, cores: 8, lapse: 730, annual_support: Money.units(Int.max_value()) }
  expect surrendered(buy_for([dear, lapsed(1, 2, 1)], [8])) == [0, 1]
}

test "a license that's worth too many cores to price earns on just those that are short" {
  expect surrendered(buy_for([lapsed(1, Cores.units(Int.max_value()), 79.99)], [8])) == [1]
}

// The slow model of the rule weighs one license at a time.
data License { lot: Size, half_cores: Int, lapse: Int, cost: Int }

fn model_short(needed: Int, half_cores: Int) -> Int {
  max((2 * needed - half_cores).ceil_div(2), 0)
}

// Returns the licenses to surrender, in the order given, and the traded cores.
fn model_trade(licenses: [License], needed: Int) -> (List<License>, Int) {
  paid_up = licenses.filter(each => each.lapse == 0).sum(each => each.half_cores)
  var chosen = List<Size>(), worth = 0
  for at, license in licenses {
    counted = paid_up + worth
    saved = model_short(needed, counted) - model_short(needed, counted + license.half_cores)
    if license.lapse > 0 and license.cost < 10 * saved {
      chosen.push(at)
      worth += license.half_cores
    }
  }

  traded = needed - model_short(needed, paid_up + worth)
  for at, license in licenses {
    if license.lapse == 0 and worth < 2 * traded {
      chosen.push(at)
      worth += license.half_cores
    }
  }

  (chosen.sorted().map(at => licenses[at]), traded)
}

type Few = Int where 1 <= it <= 5
type Lapse = Int where 0 <= it <= 2
type Needed = Int where 1 <= it <= 15

test "the licenses that are surrendered, the cores bought and each share are those of the model" (
  lots: [(Few, Few, Lapse, Few); 6],
  sizes: [Needed; 3],
) {
  var holdings = List<Holding>(), licenses = List<License>()
  for lot, (count, half_cores, lapse, step) in lots {
    daily = 5 * (step - 1)
    cores = Cores.units(500 * half_cores)
    holdings.push(Holding { licenses: count, cores, lapse, annual_support: Money(365 * daily) })
    licenses.grow_by(count, License { lot, half_cores, lapse, cost: daily * lapse })
  }

  licenses.sort_by(each => (-each.half_cores, each.lapse))
  (chosen, traded) = model_trade(licenses, sizes.sum())
  quote = buy_for(holdings, sizes.map(size => Quantity(size)))
  expect surrendered(quote)
    == List.filled_by(lots.size, lot => chosen.count(each => each.lot == lot))
  expect quote.trade.gaps == []
  expect quote.totals.due == Money(100 * sizes.sum() - 10 * traded + chosen.sum(each => each.cost))

  // This has the lot of each traded half core, in the order of drawing.
  var halves = chosen.flat_map(each => List.filled(each.half_cores, each.lot))
  halves.truncate(2 * traded)
  for at, size in sizes {
    drawn = copy halves.first_items(2 * size)
    halves.remove_range(0, drawn.size)
    expect quote.trade.covered[at].bought_cores == size - drawn.size / 2
    expect quote.trade.covered[at].shares == drawn.chunks_by(lot => lot).map(run => {
      Share { lot: "{run[0]}", cores: Cores.units(500 * run.size) }
    })
  }
}
