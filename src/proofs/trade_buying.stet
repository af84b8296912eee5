part of trade

// An edition that's for sale has no gap, so it covers all that's needed.
proof fn covers_each_need(
  trade: Trade,
  placements: [Placement],
  needs: [Need],
  for_sale: Set<Text>,
) {
  require are_separated(placements, trade.covered, trade.gaps), trade.buys_only_in(for_sale)
  require placements.size == needs.size, every at, each in placements { each.need == needs[at] }
  claim every edition: Text {
    not for_sale.has(edition) or cores_of(trade.covered, edition) == needed(needs, edition)
  } by {
    prove placements.map(each => each.need) == needs
  }
}

// The stocks have just those of their live licenses that were counted.
spec fn are_counted_from(stocks: [Stock], live: [Stock], counted: [Count]) -> Bool {
  stocks.size == live.size and counted.size == live.size and every at, stock in stocks {
    stock == Stock { ..live[at], licenses: counted[at] } and stock.drawn == 0
  }
}

// Each lapsed license that was counted is needed, so none of them is held back afterward.
proof fn surrenders_the_counted(
  live: [Stock],
  counted: [Count],
  stocks: [Stock],
  assigned: [Stock],
  needs: [Need],
  for_sale: Set<Text>,
) {
  require are_counted_from(stocks, live, counted), are_split_from(assigned, stocks)
  require every at in 0..live.size { saves_a_core(live, counted, at, needs, for_sale) }
  require every edition: Text {
    not for_sale.has(edition)
      or kept_cores(assigned, edition)
        <= left(stocks, edition) - 1000 * tradable(needs, stocks, edition)
  }

  claim every stock in assigned { stock.kept == 0 or not is_weighed(stock, for_sale) }

  prove every at, stock in assigned { stock.kept == 0 or not is_weighed(stock, for_sale) } by {
    if stock.kept > 0
        and is_weighed(stock, for_sale)
        and stock.conversion is some(Conversion { edition, cores }) {
      sum_in_step(
        range_list(0, live.size),
        stocks,
        lot => counted_from(live, counted, lot, edition),
        each => each.left(edition),
      )
      prove saves_a_core(live, counted, at, needs, for_sale)
      prove cores.units <= stock.worth(stock.kept) <= kept_cores(assigned, edition)
    }
  }
}

proof fn buys_no_more(
  trade: Trade,
  stocks: [Stock],
  assigned: [Stock],
  lapsed_days: [Count],
  for_sale: Set<Text>,
) {
  require are_rights_to(trade.rights, assigned, lapsed_days, for_sale)
  require are_split_from(assigned, stocks), every stock in stocks { stock.drawn == 0 }
  require every stock in assigned { stock.kept == 0 or not is_weighed(stock, for_sale) }
  require every edition: Text {
    not for_sale.has(edition)
      or traded_cores(trade.covered, edition)
        == min(cores_of(trade.covered, edition), left(stocks, edition) / 1000)
  }

  claim every edition: Text {
    if for_sale.has(edition) { trade.buys_the_cores_short(edition, lapsed_days) }
  } by {
    if for_sale.has(edition) {
      splits_the_supply(trade.rights, stocks, assigned, lapsed_days, for_sale, edition, stocks.size)
      prove kept_with_lapse_at_least(assigned, edition, 1) == 0
    }
  }
}

proof fn weighs_each_lapse(
  trade: Trade,
  lots: [Lot],
  live: [Stock],
  counted: [Count],
  lapsed_days: [Count],
  needs: [Need],
  for_sale: Set<Text>,
  terms: Terms,
  term: Period,
) {
  require trade.rights.size == live.size,
    lots.size == live.size,
    counted.size == live.size,
    lapsed_days.size == live.size
  require every at, right in trade.rights {
    right.product == lots[at].product
      and right.conversion == live[at].conversion
      and right.surrendered + right.kept == live[at].licenses
      and lapsed_days[at] == live[at].lapsed_days
      and (right.surrendered == counted[at] or not is_weighed(live[at], for_sale))
      and (counted[at] == live[at].licenses or is_weighed(live[at], for_sale))
  }

  require every at in 0..live.size {
    is_counted_in_turn(terms, lots, live, counted, at, needs, for_sale, term)
  }

  require every edition: Text {
    not for_sale.has(edition) or cores_of(trade.covered, edition) == needed(needs, edition)
  }

  claim every at, right in trade.rights {
    if right.is_in(for_sale) { trade.weighs_the_lapse(at, lapsed_days, terms, term) }
  } by {
    if right.is_in(for_sale) and right.conversion is some(Conversion { edition, .. }) {
      prove is_counted_in_turn(terms, lots, live, counted, at, needs, for_sale, term)
      sum_same(
        range_list(0, live.size),
        lot => trade.worth_ahead(lot, at, lapsed_days, edition),
        lot => counted_ahead(live, counted, lot, at, edition),
      )
    }
  }
}
