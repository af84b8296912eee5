part of buying

// What has been counted once the stocks at the positions in `done` have had their turn.
spec fn counted_so_far(stocks: [Stock], done: [Size], edition: Str) -> Int {
  claim result >= 0

  range_list(0, stocks.size).sum(lot => counted_if_done(stocks, done, lot, edition))
}

spec fn counted_if_done(stocks: [Stock], done: [Size], lot: Int, edition: Str) -> Int {
  stock = stocks.get(lot) else return 0
  is_done = any each in done { each == lot }
  if stock.lapsed_days == 0 or is_done { counted_from(stock, edition) } else { 0 }
}

spec fn saves_a_core_so_far(
  stock: Stock,
  stocks: [Stock],
  done: [Size],
  needs: [Need],
  for_sale: Set<Text>,
) -> Bool {
  Conversion { edition, cores } = stock.conversion else return true
  if stock.counted() == 0 or not is_weighed(stock, for_sale) { return true }
  worth = counted_so_far(stocks, done, edition)
  worth - cores.units < 1000 * min(needed(needs, edition), worth / 1000)
}

proof fn starts_with_paid_up(stocks: [Stock], order: [Size]) {
  claim every edition: Text {
    counted_so_far(stocks, order[..0], edition) == paid_up_worth(stocks, edition)
  }
}

proof fn ends_with_all(stocks: [Stock], order: [Size]) {
  require is_order_of(order, stocks)
  require every stock in stocks { stock.held_back == 0 and stock.drawn == 0 }
  claim every edition: Text {
    counted_so_far(stocks, order, edition) == left(stocks, edition)
  }
}

// A stock's turn adds its lapsed licenses to the total, but not to what was counted before it or
// before any that has had its turn.
proof fn counts_one_more(now: [Stock], before: [Stock], order: [Size], turn: Int) {
  spec stock = now[order[turn]]

  require is_order_of(order, before), 0 <= turn < order.size, now.size == before.size
  require every at in 0..now.size { at == order[turn] or now[at] == before[at] }
  require stock.is_same_offer(before[order[turn]])
  require stock.lapsed_days > 0 or stock == before[order[turn]]

  claim is_order_of(order, now)
  claim every edition: Text {
    counted_so_far(now, order[..turn + 1], edition)
      == counted_so_far(before, order[..turn], edition)
        + if stock.lapsed_days > 0 { counted_from(stock, edition) } else { 0 }
  } by {
    sum_differs_at(
      range_list(0, now.size),
      order[turn],
      lot => counted_if_done(now, order[..turn + 1], lot, edition),
      lot => counted_if_done(before, order[..turn], lot, edition),
    )
  }

  claim every edition: Text {
    counted_before(now, order[turn], edition) == counted_so_far(before, order[..turn], edition)
  } by {
    sum_same(
      range_list(0, now.size),
      lot => counted_ahead(now, lot, order[turn], edition),
      lot => counted_if_done(before, order[..turn], lot, edition),
    )
  }

  claim every done in 0..turn {
    every edition: Text {
      counted_before(now, order[done], edition) == counted_before(before, order[done], edition)
    }
  } by {
    sum_same(
      range_list(0, now.size),
      lot => counted_ahead(now, lot, order[done], edition),
      lot => counted_ahead(before, lot, order[done], edition),
    )
  }
}
