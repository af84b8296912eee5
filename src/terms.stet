// The company's offer, which is the same for every customer.
import json { Json }
import time { Date }
import ./directory { Directory }
import ./period { Period }
import ./problem { Problem }
import ./reading { Malformed, read_json }
import ./units { Count, Name, Percent, Price, Quantity, SomeCores }

pub data Terms {
  currency: Name,
  editions: List<Edition>,
  products: List<Product>,
  trade_in: TradeIn,
}

pub Terms is Json

// Reads terms as the command does. Unlike `json.decode`, this refuses an unknown field.
pub fn Terms.from_json(text: [u8]) -> Terms fails Malformed { read_json<Terms>(text, "the terms") }

internal spec fn Terms.edition(self, name: Str) -> Edition? {
  @editions.first_where(edition => edition.name == name)
}

internal spec fn Terms.product(self, name: Str) -> Product? {
  @products.first_where(product => product.name == name)
}

// The editions whose cores may be bought, in a quote that's asked to buy or not.
internal fn Terms.editions_for_sale(self, buy: Bool) -> Set<Text> {
  claim every name: Text {
    result.has(name)
      == (buy and @editions.any(each => each.name == name and not each.trade_in_only))
  }

  var names = Set<Text>()
  for edition in @editions {
    if buy and not edition.trade_in_only { names.add(edition.name) }
  }

  names
}

// A subscription. An installation counts as having at least `minimum_cores`.
pub data Edition {
  name: Name,
  annual_core_price: Price,
  minimum_cores: Quantity = 1,
  trade_in_only: Bool = false,  // If this is true, its cores are never bought.
}

// An old product, licensed by the server. One that has no conversion can't be traded in.
pub data Product { name: Name, annual_support: Price, conversion: Conversion? = none }

// What one license of an old product is traded for.
pub data Conversion { edition: Name, cores: SomeCores }

pub data TradeIn {
  minimum_months: Quantity,           // The shortest first term.
  discount_percent: Percent = 0,      // Comes off the subscription's first term.
  max_lapse_days: Count? = none,      // If this is none, any lapse in support is accepted.
  credit_bonus_percent: Percent = 0,  // Raises the support credits of surrendered licenses.
}

// Why a license can't be traded in.
pub type Obstacle = no_conversion | lapsed_too_long

internal fn TradeIn.obstacle(self, product: Product, lapsed_days: Count) -> Obstacle? {
  if product.conversion is none { return :no_conversion }
  if @max_lapse_days is some(most) and lapsed_days > most { return :lapsed_too_long }
  none
}

// The days from the conversion to the eve of renewal. With no renewal date, it's the shortest term.
internal fn TradeIn.first_term(self, conversion: Date, renewal: Date?) -> Period {
  claim if succeeds { result.start() == conversion.day_number() }
  claim if succeeds and renewal is some(date) { result.end() == date.day_number() }

  earliest = conversion.plus_months(@minimum_months) else fail Problem.too_large("a date")
  chosen = renewal else earliest
  if chosen < earliest { fail Problem.renewal_too_soon(earliest) }
  Period.between(conversion.day_number(), chosen.day_number())
}

// The whole cores that have to be subscribed for an installation that runs on `cores`.
internal fn Edition.cores_for(self, cores: SomeCores) -> Quantity {
  claim result * 1000 >= cores.units and result >= @minimum_cores
  claim result == @minimum_cores or (result - 1) * 1000 < cores.units

  max(cores.units.ceil_div(1000), @minimum_cores)
}

// Terms whose names have been checked, and can be looked up.
pub type Catalog { pub readonly terms: Terms, editions: Directory, products: Directory }
  claim @editions.names == @terms.editions.map(edition => edition.name)
  claim @products.names == @terms.products.map(product => product.name)

pub fn Catalog.new(take terms: Terms) -> Catalog fails Problem {
  claim if succeeds { result.terms == terms }

  editions = Directory(:edition, terms.editions.map(edition => edition.name))
  products = Directory(:product, terms.products.map(product => product.name))
  for product in terms.products {
    if product.conversion is some(conversion) {
      _ = editions.find(conversion.edition, product.name)
    }
  }

  Catalog { terms, editions, products }
}

internal fn Catalog.edition(self, name: Str, named_by: Str) -> read Edition {
  claim if succeeds { @terms.edition(name) == result }

  @terms.editions[@editions.find(name, named_by)]
}

internal fn Catalog.product(self, name: Str, named_by: Str) -> read Product {
  claim if succeeds { @terms.product(name) == result }

  @terms.products[@products.find(name, named_by)]
}
