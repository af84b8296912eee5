part of buying

// Only the first `done` stocks in the order have had their turn, so no other's lapse is counted.
spec fn are_waiting(
  stocks: [Stock],
  counted: [Count],
  order: [Size],
  done: Int,
  for_sale: Set<Text>,
) -> Bool {
  is_order_of(order, stocks)
    and counted.size == stocks.size
    and 0 <= done <= order.size
    and every turn in done..order.size {
      counted[order[turn]] == 0 or not is_weighed(stocks[order[turn]], for_sale)
    }
}

proof fn starts_with_paid_up(stocks: [Stock], counted: [Count], for_sale: Set<Text>) {
  require counted.size == stocks.size
  require every at, stock in stocks {
    counted[at] == if is_weighed(stock, for_sale) { 0 } else { stock.licenses }
  }

  claim every edition: Text {
    not for_sale.has(edition)
      or counted_worth(stocks, counted, edition) == paid_up_worth(stocks, edition)
  } by {
    if for_sale.has(edition) {
      sum_in_step(
        range_list(0, stocks.size),
        stocks,
        lot => counted_from(stocks, counted, lot, edition),
        stock => paid_up_from(stock, edition),
      )
    }
  }
}

// Counting a stock's licenses adds to the total, but not to what was counted before it or before
// any that has had its turn.
proof fn counts_one_more(
  stocks: [Stock],
  now: [Count],
  before: [Count],
  order: [Size],
  turn: Int,
  for_sale: Set<Text>,
) {
  require turn < order.size, are_waiting(stocks, before, order, turn, for_sale)
  require now.size == before.size,
    every at in 0..now.size { at == order[turn] or now[at] == before[at] }
  require is_weighed(stocks[order[turn]], for_sale)
  claim every edition: Text {
    counted_worth(stocks, now, edition)
      == counted_worth(stocks, before, edition) + counted_from(stocks, now, order[turn], edition)
  } by {
    sum_differs_at(
      range_list(0, stocks.size),
      order[turn],
      lot => counted_from(stocks, now, lot, edition),
      lot => counted_from(stocks, before, lot, edition),
    )
  }

  claim every edition: Text {
    not for_sale.has(edition)
      or counted_before(stocks, now, order[turn], edition) == counted_worth(stocks, before, edition)
  } by {
    if for_sale.has(edition) {
      sum_same(
        range_list(0, stocks.size),
        lot => counted_ahead(stocks, now, lot, order[turn], edition),
        lot => counted_from(stocks, before, lot, edition),
      )
    }
  }

  claim every done in 0..turn {
    every edition: Text {
      counted_before(stocks, now, order[done], edition)
        == counted_before(stocks, before, order[done], edition)
    }
  } by {
    sum_same(
      range_list(0, stocks.size),
      lot => counted_ahead(stocks, now, lot, order[done], edition),
      lot => counted_ahead(stocks, before, lot, order[done], edition),
    )
  }
}
