part of coverage

// The whole cores of an edition that these stocks can give the needs, in order.
spec fn demand(needs: [Need], stocks: [Stock], for_sale: Set<Text>, edition: Str) -> Int {
  last = needs.last() else return 0
  before = demand(needs[..needs.size - 1], stocks, for_sale, edition)
  if last.edition != edition { return before }
  if 1000 * (before + last.cores) <= left(stocks, edition) { return before + last.cores }
  if for_sale.has(edition) { max(before, left(stocks, edition) / 1000) } else { before }
}

spec fn is_spare(
  units: Int,
  needs: [Need],
  stocks: [Stock],
  for_sale: Set<Text>,
  edition: Str,
) -> Bool {
  units >= 0 and units == left(stocks, edition) - 1000 * demand(needs, stocks, for_sale, edition)
}

proof fn takes_all_it_can(needs: [Need], stocks: [Stock], for_sale: Set<Text>) {
  require every edition: Text { left(stocks, edition) >= 0 }
  claim every edition: Text {
    not for_sale.has(edition)
      or demand(needs, stocks, for_sale, edition) == tradable(needs, stocks, edition)
  }

  if needs.size > 0 { takes_all_it_can(needs[..needs.size - 1], stocks, for_sale) }
}

proof fn splits_the_cores(surrendered: [Stock], stocks: [Stock]) {
  require are_split_from(surrendered, stocks)
  require every stock in surrendered { stock.drawn == 0 },
    every stock in stocks { stock.drawn == 0 }
  claim every edition: Text {
    held_back_cores(surrendered, edition) >= 0
      and left(surrendered, edition) + held_back_cores(surrendered, edition)
        == left(stocks, edition)
  }

  if stocks.size > 0 {
    splits_the_cores(surrendered[..stocks.size - 1], stocks[..stocks.size - 1])
  }
}

proof fn keeps_the_same(now: [Stock], before: [Stock]) {
  require are_same_licenses(now, before)
  claim every edition: Text {
    held_back_cores(now, edition) == held_back_cores(before, edition) and every days: Int {
      held_back_with_lapse_at_least(now, edition, days)
        == held_back_with_lapse_at_least(before, edition, days)
    }
  }

  if now.size > 0 { keeps_the_same(now[..now.size - 1], before[..now.size - 1]) }
}

// Fewer cores leave the same gaps, so long as they're enough for the needs that did fit.
proof fn serves_the_same(
  placements: [Placement],
  needs: [Need],
  fewer: [Stock],
  stocks: [Stock],
  for_sale: Set<Text>,
) {
  require placements.size == needs.size, every at, each in placements { each.need == needs[at] }
  require are_served_in_order(placements, fewer, for_sale)
  require every edition: Text {
    1000 * demand(needs, stocks, for_sale, edition) <= left(fewer, edition) <= left(stocks, edition)
  }

  claim every edition: Text {
    served(placements, edition) == demand(needs, stocks, for_sale, edition)
  }

  claim are_served_in_order(placements, stocks, for_sale)
  claim every each in placements {
    wanted = served(placements, each.need.edition) + each.need.cores
    each.shares is not none or 1000 * wanted > left(stocks, each.need.edition)
  }

  if needs.size > 0 {
    serves_the_same(placements[..needs.size - 1], needs[..needs.size - 1], fewer, stocks, for_sale)
  }
}
