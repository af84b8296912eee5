// Defines the rules for editions whose cores may be bought, in terms of the finished trade.
part of trade

internal spec fn Trade.buys_by(
  self,
  lapsed_days: [Count],
  for_sale: Set<Text>,
  terms: Terms,
  term: Period,
) -> Bool {
  every edition: Text {
    if for_sale.has(edition) { @buys_the_cores_short(edition, lapsed_days) }
  }
    and every at, right in @rights {
      if right.is_in(for_sale) { @weighs_the_lapse(at, lapsed_days, terms, term) }
    }
}

// Each whole core is traded that all the paid-up licenses, kept or not, could cover together with
// the lapsed ones that are surrendered. Only the rest are bought.
spec fn Trade.buys_the_cores_short(self, edition: Str, lapsed_days: [Count]) -> Bool {
  lots = range_list(0, @rights.size)
  paid_up = lots.sum(lot => paid_up_supply(@rights, lapsed_days, lot, edition))
  lapsed = lots.sum(lot => lapsed_surrendered(@rights, lapsed_days, lot, edition))
  traded_cores(@covered, edition) == min(cores_of(@covered, edition), (paid_up + lapsed) / 1000)
}

// If the lot at `at` has lapsed, each license that it surrenders earns more than its lapse costs,
// and one more wouldn't. None does if the cost is too large to work out.
spec fn Trade.weighs_the_lapse(
  self,
  at: Int,
  lapsed_days: [Count],
  terms: Terms,
  term: Period,
) -> Bool {
  right = @rights.get(at) else return false
  days = lapsed_days.get(at) else return false
  Conversion { edition, cores } = right.conversion else return false
  if days == 0 { return true }
  tradeoff =
    tradeoff_in(terms, right.product, edition, days, term) else return right.surrendered == 0
  counted = range_list(0, @rights.size).sum(lot => @worth_ahead(lot, at, lapsed_days, edition))
  tradeoff.counts(
    right.surrendered,
    right.kept,
    cores.units,
    1000 * cores_of(@covered, edition) - counted,
  )
}

// What a lot counts for when the turn of the lapsed lot at `at` comes. That's all its licenses if
// it's paid up, or else those that it surrenders, if it's earlier in the order of licenses.
spec fn Trade.worth_ahead(self, lot: Int, at: Int, lapsed_days: [Count], edition: Str) -> Int {
  right = @rights.get(lot) else return 0
  days = lapsed_days.get(lot) else return 0
  if days == 0 { return right.supply(edition) }

  other = @rights.get(at) else return 0
  other_days = lapsed_days.get(at) else return 0
  wins_tie = days < other_days or (days == other_days and lot < at)
  is_earlier = right.worth(1) > other.worth(1) or (right.worth(1) == other.worth(1) and wins_tie)
  if is_earlier { lapsed_surrendered(@rights, lapsed_days, lot, edition) } else { 0 }
}
