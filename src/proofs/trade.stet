part of trade

proof fn supply_is_left(trade: Trade, stocks: [Stock]) {
  require trade.rights.size == stocks.size
  require every at, right in trade.rights {
    right.conversion == stocks[at].conversion
      and right.surrendered + right.kept == stocks[at].licenses
      and stocks[at].drawn == 0
  }

  claim every edition: Text { trade.supply(edition) == left(stocks, edition) } by {
    sum_in_step(trade.rights, stocks, right => right.supply(edition), stock => stock.left(edition))
  }
}

// The ids are distinct, so the gaps say which placement each installation had.
proof fn keeps_the_order(
  trade: Trade,
  placements: [Placement],
  stocks: [Stock],
  installations: [Installation],
  terms: Terms,
) {
  require are_separated(placements, trade.covered, trade.gaps)
  require are_served_in_order(placements, stocks)
  require every edition: Text { trade.supply(edition) == left(stocks, edition) }
  require placements.size == installations.size
  require every at, each in placements { is_need_of(each.need, installations[at], terms) }
  require every a in 0..installations.size {
    every b in 0..a { installations[a].id != installations[b].id }
  }

  claim trade.serves_in_order(installations, terms)

  prove every at, each in installations { trade.is_gap(each.id) == (placements[at].shares is none) }
  prove every at, each in installations {
    installations[..at].sum(earlier => trade.served(earlier, each.edition, terms))
      == served(placements[..at], each.edition)
  } by {
    sum_in_step(
      installations[..at],
      placements[..at],
      earlier => trade.served(earlier, each.edition, terms),
      placement => placement.served(each.edition),
    )
  }
}
