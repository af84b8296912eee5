// The rule for which licenses are surrendered, once it's known how many cores each edition can
// spare. The longest lapses are spared first.
import ./pool { units_of }
import ./stock { Stock, goes_first, order_of_licenses }
import ./terms { Conversion }
import ./units { Cores }

part claims/surrender, proofs/surrender

// Keeps as many licenses as the spare cores allow, in the order of keeping.
//
// Of each lapse, that leaves just the first licenses that are needed on top of those surrendered
// with a longer one, and of all those with a shorter one.
pub fn hold_back(take stocks: List<Stock>, take spare: Map<Text, Cores>) -> List<Stock> {
  proved require every stock in stocks { stock.held_back == 0 and stock.drawn == 0 }
  proved require every edition: Text { 0 <= units_of(spare, edition) }
  claim are_split_from(result, old stocks), every stock in result { stock.drawn == 0 }
  claim every edition: Text {
    held_back_cores(result, edition) <= units_of(old spare, edition)
  }

  claim none_can_be_spared(result, old spare), are_chosen_in_turn(result)

  order = order_of_keeping(stocks)
  for done, at in order {
    invariant every edition: Text {
      units_of(spare, edition) >= 0
        and units_of(spare, edition) + held_back_cores(stocks, edition)
          == units_of(old spare, edition)
    }

    invariant every later in done..order.size { stocks[order[later]].held_back == 0 }
    invariant every earlier in 0..done {
      cannot_be_spared(stocks[order[earlier]], stocks, old spare)
    }

    invariant every earlier in 0..done { is_chosen_in_turn(stocks, order[earlier]) }

    spec before = stocks
    keep_from(edit stocks[at], edit spare)
    proof keeps_one_more(stocks, before, at)
    proof still_cannot_be_spared(stocks, before, order, done, old spare)
    proof stays_in_turn(stocks, before, order, done, old spare)
  }

  stocks
}

// The longest lapse is kept first. Of stocks with the same lapse, the first in the order of
// licenses is the first to be surrendered, and so the last to be kept.
fn order_of_keeping(stocks: [Stock]) -> List<Size> {
  claim is_order_of_keeping(result, stocks)

  lapses = stocks.map(stock => stock.lapsed_days)
  var order = order_of_licenses(stocks)
  order.reverse()
  order.sort_by_int(at => -lapses[at])
  order
}

// A stock that can't be traded in is kept whole.
fn keep_from(edit stock: Stock, edit spare: Map<Text, Cores>) {
  proved require stock.held_back == 0, every edition: Text { units_of(spare, edition) >= 0 }
  claim is_split_from(stock, old stock) and stock.drawn == old stock.drawn
  claim every edition: Text {
    units_of(spare, edition) >= 0
      and units_of(spare, edition) + held_back_from(stock, edition) == units_of(old spare, edition)
  }

  claim if stock.surrendered() > 0 {
    stock.conversion is some(conversion) and units_of(spare, conversion.edition) < stock.worth(1)
  }

  stock.held_back = stock.counted()
  if stock.conversion is some(Conversion { edition, cores }) {
    stock.held_back = min(stock.counted(), spare[edition].units / cores.units)
    spare[edition] -= cores * stock.held_back
  }
}
