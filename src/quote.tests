import ./cases { customer_with, example_terms, lot, quote_for, wider_terms }
import ./customer { Contract }
import ./samples {
  contract, date, days, installation, purchase, sample_quote, sample_terms, upgrade, year,
}
import ./support { Charge, Credit }
import ./terms { Conversion, Edition, Product, Terms, TradeIn }
import ./units { SomeCores }

test "a customer with nothing owes nothing" {
  quote = sample_quote(Customer { name: "Acme" })
  expect quote.renewal_date == date("2028-01-01")
  expect quote.subscriptions == [] and quote.totals.due == 0
}

test "one contract is shared among licenses that are upgraded, surrendered and kept" {
  // The contract cost 0.50 for each license and day.
  quote = sample_quote(Customer {
    name: "Acme",
    purchases: [purchase("P", "small", 4)],
    upgrades: [upgrade("U", "P", "large", 1, "2026-06-01")],
    contracts: [contract("C", "P", 4, days("2026-02-01", "2027-01-31"), 730)],
    installations: [installation("a", "basic", 5), installation("b", "pro", 2)],
  })

  january = days("2027-01-01", "2027-01-31")
  [traded, kept, upgraded] = quote.support else panic("there are three holdings")
  expect traded.credits == [Credit { contract: "C", period: january, amount: 31 }]
  expect kept.charges == [Charge { period: days("2027-02-01", "2027-12-31"), amount: 334 }]
  expect upgraded.credits == [Credit { contract: "C", period: january, amount: 15.50 }]
  expect quote.subscriptions == [
    Subscription { edition: "basic", cores: 5, price: 500, discount: 50 },
    Subscription { edition: "pro", cores: 4, price: 1200, discount: 120 },
  ]
  expect quote.totals == Totals {
    subscriptions: 1700,
    discount: 170,
    support_charges: 334,
    support_credits: 46.50,
    due: 1817.50,
  }
}

test "a kept license whose support ran out isn't billed" {
  quote = sample_quote(Customer {
    name: "Acme",
    purchases: [purchase("P", "small", 1)],
    contracts: [contract("C", "P", 1, year(2020), 365)],
  })

  expect quote.support == [] and quote.totals.due == 0
}

test "a credit that's larger than the charges is owed to the customer" {
  quote = sample_quote(Customer {
    name: "Acme",
    purchases: [purchase("P", "small", 1, "2027-01-01")],
    contracts: [contract("C", "P", 1, days("2027-01-01", "9999-12-31"), 1000)],
    installations: [installation("a", "basic", 1)],
  })

  expect quote.totals.due == -910
}

test "a lot has to be of a known product, and no later than the conversion" {
  expect sample_quote(Customer {
    name: "Acme",
    purchases: [purchase("P", "tiny", 1)],
  }) fails :unknown(:product, "tiny", "P")

  expect sample_quote(Customer {
    name: "Acme",
    purchases: [purchase("P", "small", 1, "2027-01-02")],
  }) fails :after_conversion("P")
}

test "an upgrade may be dated on the day of the conversion, and no later" {
  on_time = Customer {
    name: "Acme",
    purchases: [purchase("P", "small", 1)],
    upgrades: [upgrade("U", "P", "large", 1, "2027-01-01")],
  }

  late = Customer { ..on_time, upgrades: [upgrade("U", "P", "large", 1, "2027-01-02")] }
  expect sample_quote(on_time).trade.rights.map(right => Int(right.kept)) == [0, 1]
  expect sample_quote(late) fails :after_conversion("U")
}

test "a contract may be signed on the day of the conversion, and no later" {
  var customer = customer_with([lot("P", "Enterprise", 1, year(2027), 6000)], "Advanced", [4])
  customer.contracts[0].signed = date("2027-04-02")
  expect quote_for(customer, wider_terms()) fails :signed_after_conversion("S-P")

  customer.contracts[0].signed = date("2027-04-01")
  totals = quote_for(customer, wider_terms()).totals
  expect totals.support_credits == 4520.54 and totals.due == -780.54
}

test "a contract that doesn't say when it was signed may begin after the conversion" {
  lots = [lot("P", "Enterprise", 1, days("2027-04-02", "2027-12-31"), 6000)]
  totals = quote_for(customer_with(lots, "Advanced", [4]), wider_terms()).totals
  expect totals.support_charges == 60_000 and totals.support_credits == 6000
}

test "the quote names its customer, its dates and the currency of the terms" {
  catalog = Catalog(Terms { ..sample_terms(), currency: "EUR" })
  quote = Quote(catalog, Customer { name: "Zenith" }, date("2027-03-15"), date("2028-07-01"))
  expect quote.customer == "Zenith" and quote.currency == "EUR"
  expect quote.conversion_date == date("2027-03-15") and quote.renewal_date == date("2028-07-01")
}

test "the shortest term ends on a month's last day, if that month lacks the conversion's day" {
  var terms = example_terms()
  terms.trade_in.minimum_months = 1
  quote = quote_for(customer_with([], "Team", [2]), terms, buy: true, on: "2027-01-31")
  expect quote.renewal_date == date("2027-02-28") and quote.totals.due == 61.37
}

test "an amount due that's too large is refused, even if each line fits" {
  var terms = sample_terms()
  terms.editions[0].annual_core_price = Money.units(Int.max_value())
  terms.trade_in.discount_percent = 0
  records = Customer {
    name: "Acme",
    purchases: [purchase("P", "small", 1, "2026-12-31")],
    installations: [installation("a", "basic", 1)],
  }

  expect Quote(Catalog(terms), records, date("2027-01-01")) fails :too_large("a total")
}

test "as many cores may be bought as can be counted, and more are refused" {
  var terms = sample_terms()
  terms.editions[0] = Edition {
    name: "basic",
    annual_core_price: 0,
    minimum_cores: Int.max_value(),
  }

  var records = Customer { name: "Acme", installations: [installation("a", "basic", 1)] }
  quote = Quote(Catalog(terms), records, date("2027-01-01"), buy: true)
  expect quote.subscriptions[0].bought_cores == Int.max_value()

  records.installations.push(installation("b", "basic", 1))
  expect Quote(Catalog(terms), records, date("2027-01-01"), buy: true) fails :too_large(_)
}

test "numbers and dates of any size give a quote or a reason, and never a panic" (
  quantity: Quantity,
  prices: [Price; 3],
  cores: [SomeCores; 2],
  periods: [Period; 2],
  trade_in: TradeIn,
  conversion_date: Date,
) {
  conversion = Conversion { edition: "basic", cores: cores[0] }
  catalog = Catalog(Terms {
    currency: "USD",
    editions: [Edition { name: "basic", annual_core_price: prices[0] }],
    products: [Product { name: "small", annual_support: prices[1], conversion }],
    trade_in,
  })

  records = Customer {
    name: "Acme",
    purchases: [purchase("P", "small", quantity, "0000-01-01")],
    upgrades: [upgrade("U", "P", "small", 1, "0000-01-01")],
    contracts: List.filled_by(2, at => Contract {
      ..contract("C{at}", "P", quantity, periods[at], prices[2]),
      signed: date("0000-01-01"),
    }),
    installations: [installation("a", "basic", cores[1]), installation("b", "basic", cores[1])],
  }

  quote = Quote(catalog, records, conversion_date, buy: each(false, true)) catch problem {
    expect problem is :too_large(_)
    return
  }

  expect quote.totals.support_credits - prices[2] <= prices[2]
}
