part of trade

// Nothing is passed over in an edition that isn't for sale.
proof fn supply_is_left(trade: Trade, stocks: [Stock], for_sale: Set<Text>) {
  require trade.rights.size == stocks.size
  require every at, right in trade.rights {
    right.conversion == stocks[at].conversion
      and (right.is_in(for_sale) or right.surrendered + right.kept == stocks[at].surrendered())
      and stocks[at].drawn == 0
  }

  claim has_whole_supply(trade, stocks, for_sale)
}

spec fn has_whole_supply(trade: Trade, stocks: [Stock], for_sale: Set<Text>) -> Bool {
  every edition: Text {
    for_sale.has(edition) or trade.supply(edition) == left(stocks, edition)
  }
}

proof fn trades_the_rest(trade: Trade, for_sale: Set<Text>) {
  require trade.buys_only_in(for_sale)
  claim every edition: Text {
    for_sale.has(edition)
      or traded_cores(trade.covered, edition) == cores_of(trade.covered, edition)
  }
}

// The ids are distinct, so the gaps say which placement each installation had.
proof fn keeps_the_order(
  trade: Trade,
  placements: [Placement],
  stocks: [Stock],
  installations: [Installation],
  terms: Terms,
  for_sale: Set<Text>,
) {
  require are_separated(placements, trade.covered, trade.gaps)
  require are_served_in_order(placements, stocks, for_sale)
  require has_whole_supply(trade, stocks, for_sale)
  require placements.size == installations.size
  require every at, each in placements { is_need_of(each.need, installations[at], terms) }
  require every a in 0..installations.size {
    every b in 0..a { installations[a].id != installations[b].id }
  }

  claim trade.serves_in_order(installations, terms, for_sale)

  prove every at, each in installations {
    for_sale.has(each.edition)
      or installations[..at].sum(earlier => trade.served(earlier, each.edition, terms))
        == served(placements[..at], each.edition)
  } by {
    if not for_sale.has(each.edition) {
      sum_in_step(
        installations[..at],
        placements[..at],
        earlier => trade.served(earlier, each.edition, terms),
        placement => placement.served(each.edition),
      )
    }
  }
}

// Each right says what became of the stock at its position.
spec fn are_rights_to(
  rights: [Right],
  stocks: [Stock],
  lapsed_days: [Count],
  for_sale: Set<Text>,
) -> Bool {
  rights.size == stocks.size and lapsed_days.size == stocks.size and every at, right in rights {
    right.conversion == stocks[at].conversion
      and right.surrendered == stocks[at].surrendered()
      and right.kept == stocks[at].kept()
      and (stocks[at].passed_over == 0 or is_weighed(stocks[at], for_sale))
      and right.cores_assigned == stocks[at].drawn
      and 0 <= right.cores_assigned.units <= right.worth(right.surrendered)
      and lapsed_days[at] == stocks[at].lapsed_days
  }
}

proof fn wastes_none(trade: Trade, stocks: [Stock], lapsed_days: [Count], for_sale: Set<Text>) {
  require are_rights_to(trade.rights, stocks, lapsed_days, for_sale), have_none_to_spare(stocks)
  claim trade.wastes_no_license()
  claim every right in trade.rights {
    right.surrendered == 0 or right.worth(right.surrendered - 1) < right.cores_assigned.units
  }
}

proof fn chooses_in_turn(trade: Trade, stocks: [Stock], lapsed_days: [Count], for_sale: Set<Text>) {
  require are_rights_to(trade.rights, stocks, lapsed_days, for_sale)
  require every stock in stocks { stock.surrendered() == 0 or stock.conversion is not none }
  require are_chosen_in_turn(stocks)
  claim trade.surrenders_the_best_first(lapsed_days, for_sale),
    trade.breaks_ties_by(lapsed_days, for_sale)
}

proof fn uses_each_in_turn(
  trade: Trade,
  stocks: [Stock],
  lapsed_days: [Count],
  for_sale: Set<Text>,
) {
  require are_rights_to(trade.rights, stocks, lapsed_days, for_sale), are_drawn_in_turn(stocks)
  require every right in trade.rights {
    right.surrendered == 0 or right.worth(right.surrendered - 1) < right.cores_assigned.units
  }

  claim trade.draws_in_turn(lapsed_days)

  // No license is wasted, so each lot that was chosen is drawn on.
  prove every stock in stocks { stock.surrendered() == 0 or stock.drawn > 0 }
}

proof fn spares_each_longer_lapse(
  trade: Trade,
  counted: [Stock],
  stocks: [Stock],
  lapsed_days: [Count],
  for_sale: Set<Text>,
) {
  require are_rights_to(trade.rights, stocks, lapsed_days, for_sale), have_none_to_spare(stocks)
  require are_split_from(stocks, counted), every stock in counted { stock.drawn == 0 }
  require every edition: Text {
    left(stocks, edition) + held_back_cores(stocks, edition)
      == left(counted, edition) - 1000 * traded_cores(trade.covered, edition)
  }

  claim trade.spares_the_longer_lapses(lapsed_days, for_sale)

  prove every at, right in trade.rights {
    if right.surrendered > 0 and right.conversion is some(Conversion { edition, .. }) {
      on_hand = range_list(0, trade.rights.size).sum(lot => {
        trade.worth_on_hand(lot, lapsed_days[at], lapsed_days, edition, for_sale)
      })

      on_hand - right.worth(1) < 1000 * traded_cores(trade.covered, edition)
    }
  } by {
    if right.conversion is some(Conversion { edition, .. }) {
      has_no_more_on_hand(
        trade,
        counted,
        stocks,
        lapsed_days,
        for_sale,
        edition,
        lapsed_days[at],
        stocks.size,
      )
    }
  }
}

// What the first `count` lots have on hand was counted, and wasn't kept with a lapse of `days` or
// more.
proof fn has_no_more_on_hand(
  trade: Trade,
  counted: [Stock],
  stocks: [Stock],
  lapsed_days: [Count],
  for_sale: Set<Text>,
  edition: Str,
  days: Int,
  count: Int,
) {
  require are_rights_to(trade.rights, stocks, lapsed_days, for_sale), 0 <= count <= stocks.size
  require are_split_from(stocks, counted), every stock in counted { stock.drawn == 0 }

  claim range_list(0, count)
      .sum(lot => trade.worth_on_hand(lot, days, lapsed_days, edition, for_sale))
    <= left(counted[..count], edition)
      - held_back_with_lapse_at_least(stocks[..count], edition, days)

  decreases count

  if count > 0 {
    has_no_more_on_hand(trade, counted, stocks, lapsed_days, for_sale, edition, days, count - 1)
  }
}

// Each counted license in the first `count` lots is paid up, or else is either surrendered or kept.
proof fn splits_the_supply(
  rights: [Right],
  counted: [Stock],
  stocks: [Stock],
  lapsed_days: [Count],
  for_sale: Set<Text>,
  edition: Str,
  count: Int,
) {
  spec paid_up = range_list(0, count).sum(lot => paid_up_supply(rights, lapsed_days, lot, edition))
  spec lapsed =
    range_list(0, count).sum(lot => lapsed_surrendered(rights, lapsed_days, lot, edition))

  require are_rights_to(rights, stocks, lapsed_days, for_sale), 0 <= count <= rights.size
  require are_split_from(stocks, counted), every stock in counted { stock.drawn == 0 }

  claim paid_up + lapsed + held_back_with_lapse_at_least(stocks[..count], edition, 1)
    == left(counted[..count], edition)

  decreases count

  if count > 0 {
    splits_the_supply(rights, counted, stocks, lapsed_days, for_sale, edition, count - 1)
  }
}
