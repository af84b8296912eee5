// What the owner's worked cases share. Each case is with the other tests of its rule.
//
// A case makes its records with `customer_with`, changes any other field that it needs, and passes
// them to `quote_for`.
import ./customer { Contract, Customer, Purchase }
import ./period { Period }
import ./quote { Quote }
import ./samples { contract, date, installation, purchase }
import ./terms { Catalog, Conversion, Product, Terms }
import ./units { Price, Quantity, SomeCores }

const terms_json: Str = embed "../example/terms.json"
const customer_json: Str = embed "../example/customer.json"

pub fn example_terms() -> Terms { Terms.from_json(terms_json) }

pub fn example_customer() -> Customer { Customer.from_json(customer_json) }

// The example's terms, with no limit on a lapse, and with one more product.
pub fn wider_terms() -> Terms {
  var terms = example_terms()
  terms.trade_in.max_lapse_days = none
  terms.products.push(Product {
    name: "Business",
    annual_support: 3000,
    conversion: Conversion { edition: "Advanced", cores: 6 },
  })

  terms
}

pub data SampleLot { purchase: Purchase, contract: Contract? }

// A purchase, with a contract for all its licenses if `support` is given. That's named "S-{id}".
pub fn lot(
  id: Str,
  product: Str,
  quantity: Quantity,
  support: Period? = none,
  paid: Price = 0,
  bought: Str = "2017-04-01",
) -> SampleLot {
  SampleLot {
    purchase: purchase(id, product, quantity, bought),
    contract: support.map(period => contract("S-{id}", id, quantity, period, paid)),
  }
}

// There's an installation of `edition` for each of the sizes. They're named db0, db1 and so on.
pub fn customer_with(lots: [SampleLot], edition: Str, sizes: [SomeCores]) -> Customer {
  Customer {
    name: "Acme",
    purchases: lots.map(each => each.purchase),
    contracts: lots.filter_map(each => each.contract),
    installations: List.filled_by(sizes.size, at => installation("db{at}", edition, sizes[at])),
  }
}

pub fn quote_for(
  customer: Customer,
  terms: Terms,
  buy: Bool = false,
  on: Str = "2027-04-01",
  renew: Str? = none,
) -> Quote {
  Quote(Catalog(terms), customer, date(on), renew.map(day => date(day)), buy)
}

// How many of each lot's licenses are surrendered, and how many are kept.
pub fn fates(quote: Quote) -> List<(Int, Int)> {
  quote.trade.rights.map(right => (right.surrendered, right.kept))
}

// How many cores each covered installation buys.
pub fn bought(quote: Quote) -> List<Int> { quote.trade.covered.map(each => each.bought_cores) }

pub fn charges(quote: Quote) -> List<Text> {
  quote.support.flat_map(line => line.charges.map(charge => "{line.lot} {charge.amount}"))
}

pub fn credits(quote: Quote) -> List<Text> {
  quote.support.flat_map(line => {
    line.credits.map(credit => "{line.lot} {line.fate.name} {credit.amount}")
  })
}
