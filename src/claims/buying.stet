// Defines the terms of the claims about weighing lapses.
part of buying

// The cores by which a license of this worth lowers the cores short.
spec fn saved_by(missing: Int, worth: Int) -> Int {
  max(missing.ceil_div(1000), 0) - max((missing - worth).ceil_div(1000), 0)
}

// Whether the lapse costs less than the discount on a subscription of just this many cores.
spec fn Tradeoff.earns_on(self, cores: Int) -> Bool {
  Count.of(cores) is some(count)
    and prorate(@annual_core_price, count, @term) returns price
    and @cost.units < (price.units * @percent.units + 5000) / 10_000
}

// Each license that's counted earns more than it costs, in its turn, and the next one wouldn't.
pub spec fn Tradeoff.counts(
  self,
  counted: Int,
  passed_over: Int,
  worth: Int,
  missing: Int,
) -> Bool {
  every earlier in 0..counted { @earns_on(saved_by(missing - earlier * worth, worth)) }
    and (passed_over == 0 or not @earns_on(saved_by(missing - counted * worth, worth)))
}

// The tradeoff that the terms give for one license of a product, lapsed for this long.
pub spec fn tradeoff_in(
  terms: Terms,
  product: Str,
  edition: Str,
  lapsed_days: Int,
  term: Period,
) -> Tradeoff? {
  annual_support = try terms.product(product)?.annual_support
  annual_core_price = try terms.edition(edition)?.annual_core_price
  first_day = try DayNumber.of(term.start() - lapsed_days)
  if lapsed_days > 0
      and prorate(annual_support, 1, Period.between(first_day, term.start())) returns cost {
    return Tradeoff { cost, annual_core_price, percent: terms.trade_in.discount_percent, term }
  }

  none
}

// The two lists differ only in what's passed over, and only where a lapse is weighed.
pub spec fn are_weighed_from(now: [Stock], before: [Stock], for_sale: Set<Text>) -> Bool {
  now.size == before.size and every at, stock in now {
    stock.is_same_offer(before[at])
      and stock.held_back == 0
      and stock.drawn == 0
      and (stock.passed_over == 0 or is_weighed(stock, for_sale))
  }
}

// Whether the stock at `at` was weighed against just what had been counted before it.
pub spec fn is_counted_in_turn(
  terms: Terms,
  stocks: [Stock],
  at: Int,
  needs: [Need],
  for_sale: Set<Text>,
  term: Period,
) -> Bool {
  stock = stocks.get(at) else return false
  Conversion { edition, .. } = stock.conversion else return true
  missing = 1000 * needed(needs, edition) - counted_before(stocks, at, edition)
  not is_weighed(stock, for_sale) or is_weighed_against(missing, stock, terms, term)
}

// Without any one of the stock's lapsed licenses that are counted, another core would be short.
pub spec fn saves_a_core(
  stock: Stock,
  stocks: [Stock],
  needs: [Need],
  for_sale: Set<Text>,
) -> Bool {
  Conversion { edition, cores } = stock.conversion else return true
  if stock.counted() == 0 or not is_weighed(stock, for_sale) { return true }
  worth = left(stocks, edition)
  worth - cores.units < 1000 * min(needed(needs, edition), worth / 1000)
}

// The stock's licenses were counted or passed over by their tradeoff, with this much missing.
spec fn is_weighed_against(missing: Int, stock: Stock, terms: Terms, term: Period) -> Bool {
  Conversion { edition, cores } = stock.conversion else return false
  tradeoff = tradeoff_in(terms, stock.lot.product, edition, stock.lapsed_days, term)
    else return stock.counted() == 0
  tradeoff.counts(stock.counted(), stock.passed_over, cores.units, missing)
}

spec fn missing_in(missing: Map<Text, i128>, edition: Str) -> Int { missing.get(edition) else 0 }

spec fn is_missing(missing: Map<Text, i128>, edition: Str, needs: [Need], counted: Int) -> Bool {
  missing_in(missing, edition) == max(1000 * needed(needs, edition) - counted, 0)
}

spec fn paid_up_worth(stocks: [Stock], edition: Str) -> Int {
  stocks.sum(stock => paid_up_from(stock, edition))
}

spec fn paid_up_from(stock: Stock, edition: Str) -> Int {
  if stock.lapsed_days == 0 { counted_from(stock, edition) } else { 0 }
}

// What had been counted when the turn of the stock at `at` came.
spec fn counted_before(stocks: [Stock], at: Int, edition: Str) -> Int {
  range_list(0, stocks.size).sum(lot => counted_ahead(stocks, lot, at, edition))
}

pub spec fn counted_ahead(stocks: [Stock], lot: Int, at: Int, edition: Str) -> Int {
  stock = stocks.get(lot) else return 0
  if stock.lapsed_days == 0 or goes_first(stocks, lot, at) {
    counted_from(stock, edition)
  } else {
    0
  }
}

spec fn counted_from(stock: Stock, edition: Str) -> Int {
  if stock.converts_to(edition) { stock.worth(stock.counted()) } else { 0 }
}
