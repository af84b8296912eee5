// The rules for an edition whose cores may be bought: which lapsed licenses aren't worth trading
// in, and how many cores an installation then buys.
//
// What an edition is *missing* is its installations' cores less the worth of the licenses that have
// been counted, in thousandths of a core. That needn't fit in 64 bits, even if the whole cores do.
import time { DayNumber }
import ./ledger { Lot }
import ./period { Period }
import ./pool { Need, left, needed, whole_cores }
import ./pricing { discount_on, prorate }
import ./stock { Stock, goes_first, is_order_of, order_of_licenses }
import ./terms { Catalog, Conversion, Terms }
import ./units { Cores, Count, Percent, Price, Quantity }

part claims/buying, proofs/buying

// What one license's lapse costs, and the terms of the discount that it could earn.
pub data Tradeoff { cost: Price, annual_core_price: Price, percent: Percent, term: Period }

fn Tradeoff.pays_on(self, cores: Count) -> Bool {
  claim if succeeds { result == @earns_on(cores) }

  @cost < discount_on(cores, @annual_core_price, @percent, @term)
}

// A need buys what the available cores lack, if its edition is for sale.
pub fn cores_to_buy(need: Need, available: Map<Text, Cores>, for_sale: Set<Text>) -> Count {
  if not for_sale.has(need.edition) { return 0 }
  max(need.cores - whole_cores(available, need.edition), 0)
}

pub fn is_weighed(stock: Stock, for_sale: Set<Text>) -> Bool {
  stock.lapsed_days > 0
    and stock.conversion is some(conversion)
    and for_sale.has(conversion.edition)
}

// Passes over the lapsed licenses that cost at least what they would earn, in their turn.
pub fn weigh_lapses(
  edit stocks: List<Stock>,
  catalog: Catalog,
  needs: [Need],
  for_sale: Set<Text>,
  term: Period,
) {
  proved require every stock in stocks { stock.kept() == 0 and stock.drawn == 0 }
  claim are_weighed_from(stocks, old stocks, for_sale)
  claim if succeeds {
    every at in 0..stocks.size {
      is_counted_in_turn(catalog.terms, stocks, at, needs, for_sale, term)
    }
  }

  claim if succeeds {
    every stock in stocks { saves_a_core(stock, stocks, needs, for_sale) }
  }

  if for_sale.is_empty() { return }

  var missing = missing_after_paid_up(stocks, needs)
  order = order_of_licenses(stocks)
  proof starts_with_paid_up(stocks, order)
  for turn, at in order {
    invariant are_weighed_from(stocks, old stocks, for_sale), is_order_of(order, stocks)
    invariant every name: Text {
      not for_sale.has(name)
        or is_missing(missing, name, needs, counted_so_far(stocks, order[..turn], name))
    }

    invariant every done in 0..turn {
      is_counted_in_turn(catalog.terms, stocks, order[done], needs, for_sale, term)
    }

    invariant every done in 0..turn {
      saves_a_core_so_far(stocks[order[done]], stocks, order[..turn], needs, for_sale)
    }

    spec before = stocks
    if is_weighed(stocks[at], for_sale) { weigh(edit stocks[at], edit missing, catalog, term) }
    proof counts_one_more(stocks, before, order, turn)
  }

  proof ends_with_all(stocks, order)
}

// Gives one stock its turn, and takes what it counts for off what its edition is missing.
fn weigh(edit stock: Stock, edit missing: Map<Text, i128>, catalog: Catalog, term: Period) {
  proved require stock.held_back == 0, stock.lapsed_days > 0, stock.conversion is not none
  proved require stock.conversion is some(conversion)
    and missing_in(missing, conversion.edition) >= 0
  claim stock.is_same_offer(old stock) and stock.held_back == 0 and stock.drawn == old stock.drawn
  claim if succeeds and stock.conversion is some(Conversion { edition, cores }) {
    had = missing_in(old missing, edition)
    is_weighed_against(had, stock, catalog.terms, term)
      and (stock.counted() == 0
        or saved_by(had - (stock.counted() - 1) * cores.units, cores.units) > 0)
      and missing_in(missing, edition) == max(had - counted_from(stock, edition), 0)
      and every other: Text {
        other == edition or missing_in(missing, other) == missing_in(old missing, other)
      }
  }

  Conversion { edition, cores } = stock.conversion else panic("a stock that's weighed converts")
  counted = match tradeoff_for(catalog, stock.lot, edition, stock.lapsed_days, term) {
    some(tradeoff) => tradeoff.count(stock.lot.live, cores.units, missing.get(edition) else 0)
    none => 0
  }

  deduct(edit missing, edition, i128(counted) * cores.units)
  stock.passed_over = stock.lot.live - counted
}

fn missing_after_paid_up(stocks: [Stock], needs: [Need]) -> Map<Text, i128> {
  claim every edition: Text {
    is_missing(result, edition, needs, paid_up_worth(stocks, edition))
  }

  var missing = Map<Text, i128>()
  for at, need in needs {
    invariant every name: Text { is_missing(missing, name, needs[..at], 0) }

    missing.get_or_insert(need.edition, 0) += 1000 * i128(need.cores)
  }

  for at, stock in stocks {
    invariant every name: Text {
      is_missing(missing, name, needs, paid_up_worth(stocks[..at], name))
    }

    if stock.lapsed_days == 0 and stock.conversion is some(Conversion { edition, cores }) {
      deduct(edit missing, edition, i128(stock.counted()) * cores.units)
    }
  }

  missing
}

fn deduct(edit missing: Map<Text, i128>, edition: Str, worth: i128) {
  missing[edition] = max((missing.get(edition) else 0) - worth, 0)
}

// This is none if the lapse costs too much to work out, which is more than any discount.
fn tradeoff_for(
  catalog: Catalog,
  lot: Lot,
  edition: Str,
  lapsed_days: Quantity,
  term: Period,
) -> Tradeoff? {
  claim if succeeds {
    result == tradeoff_in(catalog.terms, lot.product, edition, lapsed_days, term)
  }

  annual_support = catalog.product(lot.product, lot.id).annual_support
  annual_core_price = catalog.edition(edition, lot.product).annual_core_price
  lapse = Period.between(term.start() - lapsed_days, term.start())
  cost = prorate(annual_support, 1, lapse) catch :too_large(_) { return none }
  Tradeoff { cost, annual_core_price, percent: catalog.terms.trade_in.discount_percent, term }
}

// How many of a lot's licenses are counted, if each is worth this many thousandths of a core. Once
// one is passed over, the rest would earn just the same, so they are too.
fn Tradeoff.count(self, licenses: Count, worth: Quantity, missing: i128) -> Count {
  proved require missing >= 0
  claim if succeeds {
    result <= licenses and @counts(result, licenses - result, worth, missing)
  }

  claim if succeeds and result > 0 { saved_by(missing - (result - 1) * worth, worth) > 0 }

  // A lot may be too large to go through. But a license that's needed in full saves its worth,
  // rounded down or up, so if both of those pay, all such licenses do. Otherwise only one that's
  // rounded up can pay, and fewer than 1,000 in a row are.
  needed_in_full = Int(min(i128(licenses), missing / worth))
  all_pay = needed_in_full > 0 and @pays_on(worth / 1000) and @pays_on(worth.ceil_div(1000))
  var counted = if all_pay { needed_in_full } else { 0 }

  // Each license that was skipped would have saved one of the two amounts that were tried.
  prove every earlier in 0..counted { @earns_on(saved_by(missing - earlier * worth, worth)) } by {
    // It was needed in full, so it saves its worth, rounded one way or the other.
    prove missing - earlier * worth >= worth
    prove worth / 1000 <= saved_by(missing - earlier * worth, worth) <= worth.ceil_div(1000)
  }

  while counted < licenses {
    invariant every earlier in 0..counted { @earns_on(saved_by(missing - earlier * worth, worth)) }

    still_missing = missing - i128(counted) * worth
    saved = cores_short(still_missing) - cores_short(still_missing - worth)
    if not @pays_on(Int(saved)) { break }
    counted += 1
  }

  counted
}

fn cores_short(missing: i128) -> i128 { (max(missing, 0) + 999) / 1000 }
