// Short ways for tests to write records, and terms with round numbers.
import time { Date }
import ./customer { Contract, Customer, Installation, Purchase, Upgrade }
import ./ledger { Lot }
import ./period { Period }
import ./quote { Quote }
import ./stock { Stock }
import ./terms { Catalog, Conversion, Edition, Product, Terms, TradeIn }
import ./units { Count, Price, Quantity, SomeCores }

pub fn date(text: Str) -> Date { Date.read(text) else panic("a test's dates are valid") }

pub fn purchase(id: Str, product: Str, quantity: Quantity, on: Str = "2020-01-01") -> Purchase {
  Purchase { id, date: date(on), product, quantity }
}

pub fn upgrade(
  id: Str,
  from: Str,
  product: Str,
  quantity: Quantity,
  on: Str = "2022-01-01",
) -> Upgrade {
  Upgrade { id, date: date(on), from, product, quantity }
}

pub fn days(first: Str, last: Str) -> Period {
  Period { first_day: date(first), last_day: date(last) }
}

pub fn contract(
  id: Str,
  lot: Str,
  quantity: Quantity,
  period: Period,
  paid: Price = 0,
) -> Contract {
  Contract { id, lot, quantity, period, paid }
}

pub fn installation(id: Str, edition: Str, cores: SomeCores) -> Installation {
  Installation { id, edition, cores }
}

// A lot with this many live licenses, none of which has been kept yet.
pub fn stock_of(id: Str, live: Count, conversion: Conversion?, lapsed_days: Count = 0) -> Stock {
  lot = Lot { id, date: date("2020-01-01"), product: "small", quantity: max(live, 1), live }
  Stock { lot, lapsed_days, conversion }
}

pub fn year(number: Int) -> Period { days("{number}-01-01", "{number}-12-31") }

// A day of support costs 1.00 for a small license, and 2.00 for a large one.
pub fn sample_terms() -> Terms {
  Terms {
    currency: "USD",
    editions: [
      Edition { name: "basic", annual_core_price: 100 },
      Edition { name: "pro", annual_core_price: 300, minimum_cores: 4 },
    ],
    products: [
      Product {
        name: "small",
        annual_support: 365,
        conversion: Conversion { edition: "basic", cores: 2.5 },
      },
      Product {
        name: "large",
        annual_support: 730,
        conversion: Conversion { edition: "pro", cores: 8 },
      },
      Product { name: "retired", annual_support: 365 },
    ],
    trade_in: TradeIn { minimum_months: 12, discount_percent: 10, max_lapse_days: 30 },
  }
}

// Converts on 2027-01-01, on those terms.
pub fn sample_quote(customer: Customer) -> Quote {
  Quote(Catalog(sample_terms()), customer, date("2027-01-01"))
}
