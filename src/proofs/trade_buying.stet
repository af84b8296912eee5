part of trade

// An edition that's for sale has no gap, so it covers all that's needed.
proof fn covers_each_need(
  trade: Trade,
  placements: [Placement],
  needs: [Need],
  for_sale: Set<Text>,
) {
  require are_separated(placements, trade.covered, trade.gaps), trade.buys_only_in(for_sale)
  require placements.size == needs.size, every at, each in placements { each.need == needs[at] }
  claim every edition: Text {
    not for_sale.has(edition) or cores_of(trade.covered, edition) == needed(needs, edition)
  } by {
    prove placements.map(each => each.need) == needs
  }
}

// Each lapsed license that was counted is needed, so none of them is held back afterward.
proof fn surrenders_the_counted(
  stocks: [Stock],
  assigned: [Stock],
  needs: [Need],
  for_sale: Set<Text>,
) {
  require are_split_from(assigned, stocks)
  require every stock in stocks { saves_a_core(stock, stocks, needs, for_sale) }
  require every edition: Text {
    not for_sale.has(edition)
      or held_back_cores(assigned, edition)
        <= left(stocks, edition) - 1000 * tradable(needs, stocks, edition)
  }

  claim every stock in assigned { stock.held_back == 0 or not is_weighed(stock, for_sale) }
}

proof fn buys_no_more(
  trade: Trade,
  stocks: [Stock],
  assigned: [Stock],
  lapsed_days: [Count],
  for_sale: Set<Text>,
) {
  require are_rights_to(trade.rights, assigned, lapsed_days, for_sale)
  require are_split_from(assigned, stocks), every stock in stocks { stock.drawn == 0 }
  require every stock in assigned { stock.held_back == 0 or not is_weighed(stock, for_sale) }
  require every edition: Text {
    not for_sale.has(edition)
      or traded_cores(trade.covered, edition)
        == min(cores_of(trade.covered, edition), left(stocks, edition) / 1000)
  }

  claim every edition: Text {
    if for_sale.has(edition) { trade.buys_the_cores_short(edition, lapsed_days) }
  } by {
    if for_sale.has(edition) {
      splits_the_supply(trade.rights, stocks, assigned, lapsed_days, for_sale, edition, stocks.size)
      prove held_back_with_lapse_at_least(assigned, edition, 1) == 0
    }
  }
}

proof fn weighs_each_lapse(
  trade: Trade,
  stocks: [Stock],
  lapsed_days: [Count],
  needs: [Need],
  for_sale: Set<Text>,
  terms: Terms,
  term: Period,
) {
  require trade.rights.size == stocks.size, lapsed_days.size == stocks.size
  require every at, right in trade.rights {
    right.product == stocks[at].lot.product
      and right.conversion == stocks[at].conversion
      and right.surrendered + right.kept == stocks[at].lot.live
      and lapsed_days[at] == stocks[at].lapsed_days
      and if is_weighed(stocks[at], for_sale) {
        right.surrendered == stocks[at].counted()
      } else {
        stocks[at].passed_over == 0
      }
  }

  require every at in 0..stocks.size {
    is_counted_in_turn(terms, stocks, at, needs, for_sale, term)
  }

  require every edition: Text {
    not for_sale.has(edition) or cores_of(trade.covered, edition) == needed(needs, edition)
  }

  claim every at, right in trade.rights {
    if right.is_in(for_sale) { trade.weighs_the_lapse(at, lapsed_days, terms, term) }
  } by {
    if right.is_in(for_sale) and right.conversion is some(Conversion { edition, .. }) {
      sum_same(
        range_list(0, stocks.size),
        lot => trade.worth_ahead(lot, at, lapsed_days, edition),
        lot => counted_ahead(stocks, lot, at, edition),
      )
    }
  }
}
