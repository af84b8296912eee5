// Defines the terms of the claims about which contracts paid for a lot.
part of contracts

// It has just the contracts that paid for the lot's licenses, once each and in order.
pub spec fn History.is_of(self, customer: Customer, all: [Contract], lot: Str) -> Bool {
  origin(customer, lot)?.date.day_number() == @purchased
    and every at in @contracts { at < all.size }
    and every at, contract in all {
      @contracts.count_of(at) == Int(is_covered(customer, lot, contract))
    }
    and are_in_order(@contracts, customer, all, lot)
}

spec fn are_in_order(positions: [Size], customer: Customer, all: [Contract], lot: Str) -> Bool {
  every b in 0..positions.size {
    every a in 0..b { comes_before(customer, all, lot, positions[a], positions[b]) }
  }
}

// Whether the contract at `a` stays in preference to the one at `b`, if both paid for a day of this
// lot's support.
pub spec fn comes_before(customer: Customer, all: [Contract], lot: Str, a: Int, b: Int) -> Bool {
  one = all.get(a) else return false
  other = all.get(b) else return false
  if one.lot == other.lot { return begins_before(all, a, b) }
  distance(customer, lot, one.lot) < distance(customer, lot, other.lot)
}

// Contracts that begin on one day are in the order listed.
spec fn begins_before(all: [Contract], a: Int, b: Int) -> Bool {
  one = all.get(a) else return false
  other = all.get(b) else return false
  one.period.start() < other.period.start()
    or (one.period.start() == other.period.start() and a < b)
}

pub spec fn have_distinct_ids(all: [Contract]) -> Bool {
  every a in 0..all.size {
    every b in 0..a { all[a].id != all[b].id }
  }
}

// Whether these were made from this list and this ledger.
pub spec fn Contracts.are_for(self, all: [Contract], ledger: Ledger) -> Bool {
  @all == all
    and are_grouped(@by_lot, all, ledger.lots)
    and every contract in all { is_placed(contract, ledger, @left_behind) }
}
