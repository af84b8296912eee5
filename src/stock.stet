// Follows one lot's live licenses until each is either surrendered or kept.
//
// 1. Where cores may be bought, src/buying.stet *passes over* the lapsed licenses that aren't worth
//    trading in. All the others are *counted*.
// 2. Of those, src/surrender.stet *holds back* the ones that can be spared, longest lapse first.
// 3. The rest are *surrendered*, and src/pool.stet *draws* the installations' cores from them.
//
// The licenses that were passed over or held back are *kept*.
import ./ledger { Lot }
import ./terms { Catalog, Conversion, Obstacle, Terms }
import ./units { Cores, Count }

part claims/stock

// Each step sets one of the last three fields, and changes nothing else.
pub data Stock {
  lot: Lot,
  lapsed_days: Count,
  conversion: Conversion?,  // This is none if there's an obstacle.
  obstacle: Obstacle? = none,
  passed_over: Count = 0,
  held_back: Count = 0,
  drawn: Cores = 0,
} where held_back <= lot.live - passed_over

pub fn Stock.new(catalog: Catalog, lot: Lot, lapsed_days: Count) -> Stock {
  claim if succeeds { result.lot == lot and result.lapsed_days == lapsed_days }
  claim if succeeds { result.is_new(catalog.terms) }

  product = catalog.product(lot.product, lot.id)
  obstacle = catalog.terms.trade_in.obstacle(product, lapsed_days)
  conversion = if obstacle is none { product.conversion } else { none }
  Stock { lot, lapsed_days, conversion, obstacle }
}

pub fn Stock.counted(self) -> Count { @lot.live - @passed_over }

pub fn Stock.surrendered(self) -> Count { @counted() - @held_back }

pub fn Stock.kept(self) -> Count { @passed_over + @held_back }

// The positions of the stocks in the *order of licenses*: those that are worth most first, then
// those with the shortest lapse, and then as listed.
pub fn order_of_licenses(stocks: [Stock]) -> List<Size> {
  claim is_order_of(result, stocks)

  // The sort is much faster on a list of just the keys than on the stocks themselves.
  keys = stocks.map(stock => (-(stock.conversion?.cores else 0), stock.lapsed_days))
  var order: List<Size> = List.filled_by(stocks.size, at => at)
  order.sort_by(at => keys[at])
  order
}
