// Traces which support contracts paid for a lot's licenses, back through their upgrades.
import time { Date, DayNumber }
import ./customer { Contract, Customer }
import ./directory { Directory }
import ./ledger { Ledger, Lot }
import ./lineage {
  consumed_by_then, distance, distance_within, granted, inherits, is_covered, left_after, origin,
  origin_within, was_signed_before,
}
import ./problem { Problem }
import ./sums { sum_in_step }

part claims/contracts, proofs/contracts

pub type Contracts {
  pub readonly all: List<Contract>,
  by_lot: List<List<Size>>,
  // For an upgrade's lot, how many licenses its source had left afterward. A lot only shrinks, so a
  // contract for more than that was signed before the upgrade.
  left_behind: Map<Size, Int>,
}

// The support that was bought for one lot's licenses. The contracts are given by their positions in
// the records, with the latest lot's first, and each lot's in order of their first days.
pub data History { purchased: DayNumber, contracts: List<Size> }

pub fn Contracts.new(all: [Contract], ledger: Ledger) -> Contracts {
  claim if succeeds { result.are_for(all, ledger) }
  claim if succeeds { have_distinct_ids(all) }

  _ = Directory(:contract, all.map(contract => contract.id))

  (departures, left_behind) = departures_in(ledger)
  var by_lot = List.filled(ledger.lots.size, List<Size>())
  for at, contract in all {
    invariant are_grouped(by_lot, all[..at], ledger.lots)
    invariant every earlier in all[..at] { is_placed(earlier, ledger, left_behind) }

    lot = ledger.ids.find(contract.lot, contract.id)
    check_against_lot(contract, ledger.lots[lot], departures[lot])
    proof places(contract, lot, ledger, departures, left_behind)
    by_lot[lot].push(at)
  }

  Contracts { all, by_lot, left_behind }
}

// An upgrade, as the lot that it drew on sees it.
data Departure { date: Date, left: Int }

// Returns each lot's departures in order, and what each upgrade left behind.
fn departures_in(ledger: Ledger) -> (List<List<Departure>>, Map<Size, Int>) {
  spec lots = ledger.lots
  claim are_shrinking(result.0, lots)
  claim every at in 0..lots.size { has_departed(ledger, at, result.0, result.1) }

  order = by_date(ledger.lots)
  var departures = List.filled(ledger.lots.size, List<Departure>()), left_behind = Map<Size, Int>()
  for done, at in order {
    invariant are_shrinking(departures, lots)
    invariant every earlier in order[..done] {
      has_departed(ledger, earlier, departures, left_behind)
    }

    invariant every source, lot in lots {
      (departures[source].last()?.left else lot.quantity)
        == lot.quantity - order[..done].sum(each => taken(lots, each, source))
    }

    invariant every list in departures {
      every each in list { done == order.size or each.date <= lots[order[done]].date }
    }

    upgrade = ledger.lots[at]
    source = upgrade.source else continue
    left = (departures[source].last()?.left else ledger.lots[source].quantity) - upgrade.quantity
    proof leaves_as_recorded(ledger, order, done, source)
    departures[source].push(Departure { date: upgrade.date, left })
    left_behind[at] = left
  }

  (departures, left_behind)
}

// The positions of the lots. The upgrades of one day stay in the order that they're listed in.
fn by_date(lots: [Lot]) -> List<Size> {
  claim is_by_date(result, lots)
  claim every at in 0..lots.size { result.has(at) }

  var order: List<Size> = List.filled_by(lots.size, at => at)
  order.sort_by(at => lots[at].date)
  order
}

// A contract has to be for as many licenses as its lot had at some time on the day of signing.
fn check_against_lot(contract: Contract, lot: Lot, departures: [Departure]) {
  proved require is_shrinking(departures, lot.quantity)
  claim if succeeds {
    every each in departures { agrees_with(contract, each) }
  }

  if contract.period.last_day < lot.date { fail Problem.before_its_lot(contract.id, lot.id) }

  signed = contract.signed else contract.period.first_day
  earlier = departures.partition_point(each => each.date < signed)
  held = departures[..earlier].last()?.left else lot.quantity
  if contract.quantity == held { return }
  if departures[earlier..].has(Departure { date: signed, left: contract.quantity }) { return }
  fail Problem.wrong_quantity(contract.id, contract.quantity, lot.id, held)
}

// `lot` is a position in the ledger.
pub fn Contracts.history(self, ledger: Ledger, lot: Size) -> History {
  spec records = ledger.records
  proved require @are_for(@all, ledger), lot < ledger.lots.size
  claim result.is_of(records, @all, ledger.lots[lot].id)

  var found = by_first_day(@by_lot[lot], @all), at = lot
  spec id = ledger.lots[lot].id
  spec var steps = ledger.lots.size
  while ledger.lots[at].source is some(source) {
    invariant at < ledger.lots.size and ledger.rank(at) <= steps
    invariant origin(records, ledger.lots[lot].id)
      == origin_within(records, ledger.lots[at].id, steps)
    invariant every i, each in @all {
      is_covered(records, ledger.lots[lot].id, each)
        == (found.count_of(i) > 0 or inherits(records, ledger.lots[at].id, each, steps))
    }

    // The walk only goes back, so it can't find a contract twice.
    invariant every i, each in @all {
      found.count_of(i) <= 1 and every other, earlier in ledger.lots {
        if earlier.id == each.lot and ledger.rank(other) < ledger.rank(at) {
          found.count_of(i) == 0
        }
      }
    }

    // Each step goes one upgrade further back, so what it finds comes after all that's been found.
    invariant every other, earlier in ledger.lots {
      if ledger.rank(other) <= ledger.rank(at) {
        distance(records, id, earlier.id)
          == ledger.lots.size
            - steps
            + distance_within(records, ledger.lots[at].id, earlier.id, steps)
      }
    }

    invariant every each in found {
      each < @all.size and distance(records, id, @all[each].lot) <= ledger.lots.size - steps
    }

    invariant are_in_order(found, records, @all, id)

    proof ledger.source_is_as_recorded(at)
    prove distance(records, id, ledger.lots[source].id) == ledger.lots.size - steps + 1
    inherited = @by_lot[source].filter(contract => @all[contract].quantity > @left_behind[at])
    found.append(by_first_day(inherited, @all))
    at = source
    spec steps -= 1
  }

  proof ledger.source_is_as_recorded(at)
  History { purchased: ledger.lots[at].date.day_number(), contracts: found }
}

// Sorts the positions of one lot's contracts.
fn by_first_day(take positions: List<Size>, all: [Contract]) -> List<Size> {
  proved require every at in positions { at < all.size and positions.count_of(at) <= 1 }
  claim is_permutation(result, old positions)
  claim every b in 0..result.size {
    every a in 0..b { begins_before(all, result[a], result[b]) }
  }

  positions.sort_by(at => (all[at].period.start(), at))
  positions
}
