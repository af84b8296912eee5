// Where cores may be bought, decides which lapsed licenses are worth trading in.
//
// What an edition is *missing* is its installations' cores less the worth of the licenses that have
// been counted, in thousandths of a core. That needn't fit in 64 bits, even if the whole cores do.
import ./ledger { Lot }
import ./period { Period }
import ./pool { Need, Stock, priority }
import ./pricing { discount_on, prorate }
import ./terms { Catalog, Conversion }
import ./units { Count, Percent, Price, Quantity }

// What one license's lapse costs, and the terms of the discount that it could earn.
data Tradeoff { cost: Price, annual_core_price: Price, percent: Percent, term: Period }

fn Tradeoff.pays_on(self, cores: Count) -> Bool {
  @cost < discount_on(cores, @annual_core_price, @percent, @term)
}

pub fn is_weighed(stock: Stock, for_sale: Set<Text>) -> Bool {
  stock.lapsed_days > 0
    and stock.conversion is some(conversion)
    and for_sale.has(conversion.edition)
}

// Returns how many of each stock's licenses are counted. The rest are passed over, and so are
// kept. There's a stock for each lot.
pub fn weigh_lapses(
  catalog: Catalog,
  lots: [Lot],
  stocks: [Stock],
  needs: [Need],
  for_sale: Set<Text>,
  term: Period,
) -> List<Count> {
  claim if succeeds {
    result.size == stocks.size and every at, stock in stocks {
      result[at] <= stock.licenses and (is_weighed(stock, for_sale) or result[at] == stock.licenses)
    }
  }

  var counted: List<Count> =
    stocks.map(stock => if is_weighed(stock, for_sale) { 0 } else { stock.licenses })
  if for_sale.is_empty() { return counted }

  var missing = missing_after_paid_up(stocks, needs)
  var order: List<Size> = List.filled_by(stocks.size, at => at)
  order.sort_by(at => priority(stocks, at))
  for at in reverse order {
    stock = stocks[at]
    Conversion { edition, cores } = stock.conversion else continue
    if not is_weighed(stock, for_sale) { continue }

    counted[at] = match tradeoff_for(catalog, lots[at], edition, stock.lapsed_days, term) {
      some(tradeoff) => tradeoff.count(stock.licenses, cores.units, missing.get(edition) else 0)
      none => 0
    }

    deduct(edit missing, edition, i128(counted[at]) * cores.units)
  }

  counted
}

fn missing_after_paid_up(stocks: [Stock], needs: [Need]) -> Map<Text, i128> {
  var missing = Map<Text, i128>()
  for need in needs {
    missing.get_or_insert(need.edition, 0) += 1000 * i128(need.cores)
  }

  for stock in stocks {
    if stock.lapsed_days == 0 and stock.conversion is some(Conversion { edition, cores }) {
      deduct(edit missing, edition, i128(stock.licenses) * cores.units)
    }
  }

  missing
}

fn deduct(edit missing: Map<Text, i128>, edition: Str, worth: i128) {
  missing[edition] = max((missing.get(edition) else 0) - worth, 0)
}

// This is none if the lapse costs too much to work out, which is more than any discount.
fn tradeoff_for(
  catalog: Catalog,
  lot: Lot,
  edition: Str,
  lapsed_days: Quantity,
  term: Period,
) -> Tradeoff? {
  annual_support = catalog.product(lot.product, lot.id).annual_support
  annual_core_price = catalog.edition(edition, lot.product).annual_core_price
  lapse = Period.between(term.start() - lapsed_days, term.start())
  cost = prorate(annual_support, 1, lapse) catch :too_large(_) { return none }
  Tradeoff { cost, annual_core_price, percent: catalog.terms.trade_in.discount_percent, term }
}

// How many of a lot's licenses are counted, if each is worth this many thousandths of a core. Once
// one is passed over, the rest would earn just the same, so they are too.
fn Tradeoff.count(self, licenses: Count, worth: Quantity, missing: i128) -> Count {
  // A lot may be too large to go through. But a license that's needed in full saves at least its
  // whole cores, so if those pay, all such licenses do. Otherwise only one whose fraction completes
  // another core can pay, and fewer than 1,000 in a row do that.
  needed_in_full = Int(min(i128(licenses), missing / worth))
  var counted = if needed_in_full > 0 and @pays_on(worth / 1000) { needed_in_full } else { 0 }
  while counted < licenses {
    still_missing = missing - i128(counted) * worth
    saved = cores_short(still_missing) - cores_short(still_missing - worth)
    if not @pays_on(Int(saved)) { break }
    counted += 1
  }

  counted
}

fn cores_short(missing: i128) -> i128 { (max(missing, 0) + 999) / 1000 }
