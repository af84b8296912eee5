part of contracts

// Whether the lot at `a` was granted no later than the one at `b`.
spec fn is_no_later(lots: [Lot], a: Int, b: Int) -> Bool {
  0 <= a < lots.size
    and 0 <= b < lots.size
    and (lots[a].date < lots[b].date or (lots[a].date == lots[b].date and a <= b))
}

// How many licenses the lot at `at` took from the one at `source`.
spec fn taken(lots: [Lot], at: Int, source: Int) -> Int {
  if lots.get(at) is some(lot) and lot.source == source { lot.quantity } else { 0 }
}

spec fn taken_by_then(lots: [Lot], at: Int, source: Int, then: Int) -> Int {
  if is_no_later(lots, at, then) { taken(lots, at, source) } else { 0 }
}

spec fn is_by_date(order: [Size], lots: [Lot]) -> Bool {
  order.size == lots.size
    and is_permutation(order.map(at => Int(at)), range_list(0, lots.size))
    and every at in order { at < lots.size }
    and every b in 0..order.size {
      every a in 0..b {
        is_no_later(lots, order[a], order[b]) and order[a] != order[b]
      }
    }
}

// Taking the upgrades in order of date leaves a lot with what the records say.
proof fn leaves_as_recorded(ledger: Ledger, order: [Size], done: Int, source: Int) {
  spec lots = ledger.lots
  spec bought = ledger.records.purchases.size

  require is_by_date(order, lots), 0 <= done < order.size, lots[order[done]].source == source

  claim 0 <= source < lots.size and order[done] >= bought
  claim lots[source].quantity - order[..done + 1].sum(at => taken(lots, at, source))
    == left_after(ledger.records, order[done] - bought)

  then = order[done]
  upgrades = ledger.records.upgrades
  ledger.source_is_as_recorded(then)
  prove granted(ledger.records, lots[source].id) == lots[source].quantity

  prove every at in order[done + 1..] { taken_by_then(lots, at, source, then) == 0 }
  prove order[done + 1..].sum(at => taken_by_then(lots, at, source, then)) == 0

  // The lots that are done are just those that were granted by then, so their order doesn't matter.
  prove order.sum(at => taken_by_then(lots, at, source, then))
    == order[..done + 1].sum(at => taken(lots, at, source))
  permutation_sum(
    order.map(at => Int(at)),
    range_list(0, lots.size),
    at => taken_by_then(lots, at, source, then),
  )
  prove order.sum(at => taken_by_then(lots, at, source, then))
    == range_list(0, lots.size).sum(at => taken_by_then(lots, at, source, then))
  prove range_list(0, bought).sum(at => taken_by_then(lots, at, source, then)) == 0

  sum_in_step(
    range_list(bought, lots.size),
    range_list(0, upgrades.size),
    at => taken_by_then(lots, at, source, then),
    at => consumed_by_then(upgrades, at, then - bought),
  )
}

spec fn is_shrinking(departures: [Departure], quantity: Int) -> Bool {
  every b, later in departures {
    later.left < quantity and every earlier in departures[..b] {
      earlier.date <= later.date and earlier.left > later.left
    }
  }
}

spec fn are_shrinking(departures: [List<Departure>], lots: [Lot]) -> Bool {
  departures.size == lots.size
    and every at, lot in lots { is_shrinking(departures[at], lot.quantity) }
}

// If the lot at `at` is an upgrade's, what it left behind has been noted in both places.
spec fn has_departed(
  ledger: Ledger,
  at: Size,
  departures: [List<Departure>],
  left_behind: Map<Size, Int>,
) -> Bool {
  if ledger.lots.get(at) is some(lot) and lot.source is some(source) {
    left_behind.get(at) is some(left)
      and left == left_after(ledger.records, at - ledger.records.purchases.size)
      and source < departures.size
      and departures[source].has(Departure { date: lot.date, left })
  }
}

// If they're on different days, the contract's quantity puts them in the order that their dates do.
spec fn agrees_with(contract: Contract, departure: Departure) -> Bool {
  signed = contract.signed else contract.period.first_day
  signed == departure.date or (signed < departure.date) == (contract.quantity > departure.left)
}

spec fn are_grouped(by_lot: [List<Size>], all: [Contract], lots: [Lot]) -> Bool {
  by_lot.size == lots.size and every lot, group in by_lot {
    every at in group { at < all.size }
      and every at, contract in all { group.count_of(at) == Int(contract.lot == lots[lot].id) }
  }
}

// For each upgrade that drew on its lot, the contract's quantity says which of the two came first.
spec fn is_placed(contract: Contract, ledger: Ledger, left_behind: Map<Size, Int>) -> Bool {
  every at, lot in ledger.lots {
    if lot.source is some(source) and ledger.lots.get(source)?.id == contract.lot {
      left_behind.get(at) is some(left)
        and (contract.quantity > left)
          == was_signed_before(ledger.records, contract, at - ledger.records.purchases.size)
    }
  }
}

proof fn places(
  contract: Contract,
  lot: Size,
  ledger: Ledger,
  departures: [List<Departure>],
  left_behind: Map<Size, Int>,
) {
  require lot < ledger.lots.size,
    departures.size == ledger.lots.size,
    ledger.lots[lot].id == contract.lot
  require every at in 0..ledger.lots.size { has_departed(ledger, at, departures, left_behind) }
  require every each in departures[lot] { agrees_with(contract, each) }
  claim is_placed(contract, ledger, left_behind)
}
