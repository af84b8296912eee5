// Defines the terms of the claims about one lot's stock, and about the order of licenses.
part of stock

// It's on offer as the terms say, and no step has been taken.
pub spec fn Stock.is_new(self, terms: Terms) -> Bool {
  is_offer(terms, @lot.product, @lapsed_days, @conversion, @obstacle)
    and @passed_over == 0
    and @held_back == 0
    and @drawn == 0
}

// The ratio is the one in the terms, unless they have none or support has lapsed for too long.
pub spec fn is_offer(
  terms: Terms,
  product: Str,
  lapsed_days: Int,
  conversion: Conversion?,
  obstacle: Obstacle?,
) -> Bool {
  terms.product(product) is some(listed)
    and if listed.conversion is none {
      obstacle == :no_conversion and conversion is none
    } else if terms.trade_in.max_lapse_days is some(most) and lapsed_days > most {
      obstacle == :lapsed_too_long and conversion is none
    } else {
      obstacle is none and conversion == listed.conversion
    }
}

// Whether the two are the same, apart from what the steps have set.
pub spec fn Stock.is_same_offer(self, other: Stock) -> Bool {
  @lot == other.lot
    and @lapsed_days == other.lapsed_days
    and @conversion == other.conversion
    and @obstacle == other.obstacle
}

// What this many of the stock's licenses convert to, in thousandths of a core.
pub spec fn Stock.worth(self, licenses: Int) -> Int {
  if @conversion is some(conversion) { licenses * conversion.cores.units } else { 0 }
}

pub spec fn Stock.converts_to(self, edition: Str) -> Bool {
  @conversion is some(conversion) and conversion.edition == edition
}

// What the surrendered licenses have of an edition that hasn't been drawn.
pub spec fn Stock.left(self, edition: Str) -> Int {
  if @converts_to(edition) { @worth(@surrendered()) - @drawn.units } else { 0 }
}

// Whether the stock at `a` is to be drawn on before the one at `b`, if they're of one edition.
pub spec fn goes_first(stocks: [Stock], a: Int, b: Int) -> Bool {
  one = stocks.get(a) else return false
  other = stocks.get(b) else return false
  if one.worth(1) != other.worth(1) { return one.worth(1) > other.worth(1) }
  if one.lapsed_days != other.lapsed_days { return one.lapsed_days < other.lapsed_days }
  a < b
}

// Each stock is listed once, ahead of those that it goes before.
pub spec fn is_order_of(order: [Size], stocks: [Stock]) -> Bool {
  every at in order { at < stocks.size }
    and every at in 0..stocks.size {
      any each in order { each == at }
    }
    and every b in 0..order.size {
      every a in 0..b { goes_first(stocks, order[a], order[b]) }
    }
}
