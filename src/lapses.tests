// Compares quotes that buy with a slow model of the rule, which weighs one license at a time.
import ./customer { Customer, Purchase }
import ./pool { Share }
import ./quote { Quote }
import ./samples { date, installation }
import ./terms { Edition, Product, Terms, TradeIn }
import ./units { Cores, Money, SomeCores }

// A lot with a product of its own, which has had no support since it was bought `lapse` days ago.
data Holding { licenses: Quantity, cores: SomeCores, lapse: Count, annual_support: Price }

// Each traded core earns a discount of 10.00.
fn buy_for(holdings: [Holding], sizes: [Quantity]) -> Quote {
  conversion_date = date("2027-01-01")
  var products = List<Product>(), customer = Customer { name: "Acme" }
  for at, each in holdings {
    conversion = Conversion { edition: "basic", cores: each.cores }
    products.push(Product { name: "{at}", annual_support: each.annual_support, conversion })
    bought = conversion_date.plus_days(-each.lapse) else panic("it's near 2027")
    customer.purchases.push(Purchase {
      id: "{at}",
      date: bought,
      product: "{at}",
      quantity: each.licenses,
    })
  }

  for at, size in sizes {
    customer.installations.push(installation("{at}", "basic", Cores(size)))
  }

  catalog = Catalog(Terms {
    currency: "USD",
    editions: [Edition { name: "basic", annual_core_price: 100 }],
    products,
    trade_in: TradeIn { minimum_months: 12, discount_percent: 10 },
  })

  Quote(catalog, customer, conversion_date, buy: true)
}

fn surrendered(quote: Quote) -> List<Int> { quote.trade.rights.map(right => right.surrendered) }

// A lot whose lapse costs this much for each license.
fn lapsed(licenses: Quantity, cores: SomeCores, cost: Price) -> Holding {
  Holding { licenses, cores, lapse: 365, annual_support: cost }
}

test "a license earns only on the whole cores that it completes" {
  // The first of each lot completes one core fewer than the second would.
  expect surrendered(buy_for([lapsed(2, 0.5, 0)], [9])) == [0]
  expect surrendered(buy_for([lapsed(2, 2.5, 25)], [9])) == [0]

  paid_up = Holding { licenses: 1, cores: 0.5, lapse: 0, annual_support: 0 }
  expect surrendered(buy_for([lapsed(2, 2.5, 25), paid_up], [9])) == [1, 1]
}

test "a lot of any size is weighed at once" {
  many = 1_000_000_000_000
  expect surrendered(buy_for([lapsed(2 * many, 2.5, 19.99)], [many + 1])) == [many * 2 / 5]
  expect surrendered(buy_for([lapsed(2 * many, 2.5, 19.99)], [many + 2])) == [many * 2 / 5 + 1]

  // Each completes a core, until the paid-up license's fraction has been used up.
  paid_up = Holding { licenses: 1, cores: 0.999, lapse: 0, annual_support: 0 }
  expect surrendered(buy_for([lapsed(many, 0.999, 0), paid_up], [many])) == [999, 1]
}

test "a lapse that costs too much to work out is passed over" {
  dear = Holding { licenses: 1, cores: 8, lapse: 730, annual_support: Money.units(Int.max_value()) }
  expect surrendered(buy_for([dear, lapsed(1, 2, 1)], [8])) == [0, 1]
}

test "a license that's worth too many cores to price earns on just those that are short" {
  expect surrendered(buy_for([lapsed(1, Cores.units(Int.max_value()), 79.99)], [8])) == [1]
}

data License { lot: Size, half_cores: Int, lapse: Int, cost: Int }

fn model_short(needed: Int, half_cores: Int) -> Int {
  max((2 * needed - half_cores).ceil_div(2), 0)
}

// Returns the licenses to surrender, in the order given, and the traded cores.
fn model_trade(licenses: [License], needed: Int) -> (List<License>, Int) {
  paid_up = licenses.filter(each => each.lapse == 0).sum(each => each.half_cores)
  var chosen = List<Size>(), worth = 0
  for at, license in licenses {
    counted = paid_up + worth
    saved = model_short(needed, counted) - model_short(needed, counted + license.half_cores)
    if license.lapse > 0 and license.cost < 10 * saved {
      chosen.push(at)
      worth += license.half_cores
    }
  }

  traded = needed - model_short(needed, paid_up + worth)
  for at, license in licenses {
    if license.lapse == 0 and worth < 2 * traded {
      chosen.push(at)
      worth += license.half_cores
    }
  }

  (chosen.sorted().map(at => licenses[at]), traded)
}

type Few = Int where 1 <= it <= 5
type Lapse = Int where 0 <= it <= 2
type Needed = Int where 1 <= it <= 15

test "the licenses that are surrendered, the cores bought and each share are those of the model" (
  lots: [(Few, Few, Lapse, Few); 6],
  sizes: [Needed; 3],
) {
  var holdings = List<Holding>(), licenses = List<License>()
  for lot, (count, half_cores, lapse, step) in lots {
    daily = 5 * (step - 1)
    cores = Cores.units(500 * half_cores)
    holdings.push(Holding { licenses: count, cores, lapse, annual_support: Money(365 * daily) })
    licenses.grow_by(count, License { lot, half_cores, lapse, cost: daily * lapse })
  }

  licenses.sort_by(each => (-each.half_cores, each.lapse))
  (chosen, traded) = model_trade(licenses, sizes.sum())
  quote = buy_for(holdings, sizes.map(size => Quantity(size)))
  expect surrendered(quote)
    == List.filled_by(lots.size, lot => chosen.count(each => each.lot == lot))
  expect quote.trade.gaps == []
  expect quote.totals.due == Money(100 * sizes.sum() - 10 * traded + chosen.sum(each => each.cost))

  // This has the lot of each traded half core, in the order of drawing.
  var halves = chosen.flat_map(each => List.filled(each.half_cores, each.lot))
  halves.truncate(2 * traded)
  for at, size in sizes {
    drawn = copy halves.first_items(2 * size)
    halves.remove_range(0, drawn.size)
    expect quote.trade.covered[at].bought_cores == size - drawn.size / 2
    expect quote.trade.covered[at].shares == drawn.chunks_by(lot => lot).map(run => {
      Share { lot: "{run[0]}", cores: Cores.units(500 * run.size) }
    })
  }
}
