// Defines the terms of the claims about which licenses are held back.
part of surrender

// Whether the two lists differ only in which licenses are held back, and in what's been drawn.
pub spec fn are_split_from(now: [Stock], before: [Stock]) -> Bool {
  now.size == before.size and every at, stock in now { is_split_from(stock, before[at]) }
}

spec fn is_split_from(now: Stock, before: Stock) -> Bool {
  now.is_same_offer(before) and now.passed_over == before.passed_over and before.held_back == 0
}

// What an edition's held-back licenses are worth, in thousandths of a core.
pub spec fn held_back_cores(stocks: [Stock], edition: Str) -> Int {
  stocks.sum(stock => held_back_from(stock, edition))
}

// The same, of those that have lapsed for at least this many days.
pub spec fn held_back_with_lapse_at_least(stocks: [Stock], edition: Str, days: Int) -> Int {
  stocks.sum(stock => if stock.lapsed_days >= days { held_back_from(stock, edition) } else { 0 })
}

spec fn held_back_from(stock: Stock, edition: Str) -> Int {
  if stock.converts_to(edition) { stock.worth(stock.held_back) } else { 0 }
}

// The spare cores wouldn't stretch to keeping one more license, even if none with a shorter lapse
// were kept.
pub spec fn none_can_be_spared(stocks: [Stock], spare: Map<Text, Cores>) -> Bool {
  every stock in stocks { cannot_be_spared(stock, stocks, spare) }
}

spec fn cannot_be_spared(stock: Stock, stocks: [Stock], spare: Map<Text, Cores>) -> Bool {
  if stock.surrendered() > 0 {
    conversion = stock.conversion else return false
    room = units_of(spare, conversion.edition) - stock.worth(1)
    held_back_cores(stocks, conversion.edition) > room
      and held_back_with_lapse_at_least(stocks, conversion.edition, stock.lapsed_days) > room
  }
}

// No license is surrendered ahead of one that goes before it, unless that one has a longer lapse.
pub spec fn are_chosen_in_turn(stocks: [Stock]) -> Bool {
  every b in 0..stocks.size { is_chosen_in_turn(stocks, b) }
}

spec fn is_chosen_in_turn(stocks: [Stock], b: Int) -> Bool {
  if stocks.get(b) is some(later)
      and later.surrendered() > 0
      and later.conversion is some(conversion) {
    every a, earlier in stocks {
      if earlier.held_back > 0
          and earlier.converts_to(conversion.edition)
          and goes_first(stocks, a, b) {
        earlier.lapsed_days > later.lapsed_days
      }
    }
  }
}

spec fn is_kept_first(stocks: [Stock], a: Int, b: Int) -> Bool {
  one = stocks.get(a) else return false
  other = stocks.get(b) else return false
  if one.lapsed_days == other.lapsed_days { return goes_first(stocks, b, a) }
  one.lapsed_days > other.lapsed_days
}

spec fn is_order_of_keeping(order: [Size], stocks: [Stock]) -> Bool {
  every at in order { at < stocks.size }
    and every at in 0..stocks.size {
      any each in order { each == at }
    }
    and every b in 0..order.size {
      every a in 0..b { is_kept_first(stocks, order[a], order[b]) }
    }
}
