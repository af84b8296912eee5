// The rule for which licenses are surrendered, once it's known how many cores each edition can
// spare. The longest lapses are spared first.
import ./pool { Stock, goes_first, priority, units_of }
import ./terms { Conversion }
import ./units { Cores }

part proofs/surrender

// Keeps as many licenses as the spare cores allow: the longest lapse first, and those with the same
// lapse from the last in the order of drawing.
//
// Of each lapse, that leaves just the first licenses that are needed on top of those surrendered
// with a longer one, and of all those with a shorter one.
pub fn hold_back(take stocks: List<Stock>, take spare: Map<Text, Cores>) -> List<Stock> {
  proved require every stock in stocks { stock.kept == 0 and stock.drawn == 0 }
  proved require every edition: Text { 0 <= units_of(spare, edition) }
  claim are_split_from(result, old stocks), every stock in result { stock.drawn == 0 }
  claim every edition: Text { kept_cores(result, edition) <= units_of(old spare, edition) }
  claim none_can_be_spared(result, old spare), are_chosen_in_turn(result)

  var order: List<Size> = List.filled_by(stocks.size, at => at)
  order.sort_by(at => (-stocks[at].lapsed_days, priority(stocks, at)))
  prove is_order_of_keeping(order, stocks)
  for done, at in order {
    invariant every edition: Text {
      units_of(spare, edition) >= 0
        and units_of(spare, edition) + kept_cores(stocks, edition) == units_of(old spare, edition)
    }

    invariant every later in done..order.size { stocks[order[later]].kept == 0 }
    invariant every earlier in 0..done {
      cannot_be_spared(stocks[order[earlier]], stocks, old spare)
    }

    invariant every earlier in 0..done { is_chosen_in_turn(stocks, order[earlier]) }

    spec before = stocks
    keep_from(edit stocks[at], edit spare)
    proof keeps_one_more(stocks, before, at)
    proof still_cannot_be_spared(stocks, before, order, done, old spare)
    proof stays_in_turn(stocks, before, order, done, old spare)
  }

  stocks
}

// A stock that can't be traded in is kept whole.
fn keep_from(edit stock: Stock, edit spare: Map<Text, Cores>) {
  proved require every edition: Text { units_of(spare, edition) >= 0 }
  claim is_split_from(stock, old stock) and stock.drawn == old stock.drawn
  claim every edition: Text {
    units_of(spare, edition) >= 0
      and units_of(spare, edition) + kept_from(stock, edition) == units_of(old spare, edition)
  }

  claim if stock.licenses > 0 {
    stock.conversion is some(conversion) and units_of(spare, conversion.edition) < stock.worth(1)
  }

  stock.kept = stock.licenses
  if stock.conversion is some(Conversion { edition, cores }) {
    stock.kept = min(stock.licenses, spare[edition].units / cores.units)
    spare[edition] -= cores * stock.kept
  }

  stock.licenses -= stock.kept
}

// Whether the two lists differ only in which licenses are kept, and in what's been drawn.
pub spec fn are_split_from(now: [Stock], before: [Stock]) -> Bool {
  now.size == before.size and every at, stock in now { is_split_from(stock, before[at]) }
}

spec fn is_split_from(now: Stock, before: Stock) -> Bool {
  now == Stock { ..before, licenses: now.licenses, kept: now.kept, drawn: now.drawn }
    and now.licenses + now.kept == before.licenses
}

// What an edition's kept licenses are worth, in thousandths of a core.
pub spec fn kept_cores(stocks: [Stock], edition: Str) -> Int {
  stocks.sum(stock => kept_from(stock, edition))
}

// The same, of those that have lapsed for at least this many days.
pub spec fn kept_with_lapse_at_least(stocks: [Stock], edition: Str, days: Int) -> Int {
  stocks.sum(stock => if stock.lapsed_days >= days { kept_from(stock, edition) } else { 0 })
}

spec fn kept_from(stock: Stock, edition: Str) -> Int {
  if stock.converts_to(edition) { stock.worth(stock.kept) } else { 0 }
}

// The spare cores wouldn't stretch to keeping one more license, even if none with a shorter lapse
// were kept.
pub spec fn none_can_be_spared(stocks: [Stock], spare: Map<Text, Cores>) -> Bool {
  every stock in stocks { cannot_be_spared(stock, stocks, spare) }
}

spec fn cannot_be_spared(stock: Stock, stocks: [Stock], spare: Map<Text, Cores>) -> Bool {
  if stock.licenses > 0 {
    conversion = stock.conversion else return false
    room = units_of(spare, conversion.edition) - stock.worth(1)
    kept_cores(stocks, conversion.edition) > room
      and kept_with_lapse_at_least(stocks, conversion.edition, stock.lapsed_days) > room
  }
}

// No license is surrendered ahead of one that goes before it, unless that one has a longer lapse.
pub spec fn are_chosen_in_turn(stocks: [Stock]) -> Bool {
  every b in 0..stocks.size { is_chosen_in_turn(stocks, b) }
}

spec fn is_chosen_in_turn(stocks: [Stock], b: Int) -> Bool {
  if stocks.get(b) is some(later) and later.licenses > 0 and later.conversion is some(conversion) {
    every a, earlier in stocks {
      if earlier.kept > 0 and earlier.converts_to(conversion.edition) and goes_first(stocks, a, b) {
        earlier.lapsed_days > later.lapsed_days
      }
    }
  }
}
