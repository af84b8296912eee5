// Traces which support contracts paid for a lot's licenses, back through their upgrades.
import time { Date, DayNumber }
import ./customer { Contract }
import ./directory { Directory }
import ./ledger { Ledger, Lot }
import ./problem { Problem }

pub type Contracts {
  all: List<Contract>,
  by_lot: List<List<Size>>,
  // For an upgrade's lot, how many licenses its source had left afterward. A lot only shrinks, so a
  // contract for more than that was signed before the upgrade.
  left_behind: Map<Size, Int>,
}

// The support that was bought for one lot's licenses. The contracts are given by their positions in
// the records, and are in order of their first days.
pub data History { purchased: DayNumber, contracts: List<Size> }

pub fn Contracts.new(all: [Contract], ledger: Ledger) -> Contracts {
  _ = Directory(:contract, all.map(contract => contract.id))

  // The upgrades of one day stay in the order that they're listed in.
  var by_date: List<Size> = List.filled_by(ledger.lots.size, at => at)
  by_date.sort_by(at => ledger.lots[at].date)

  var departures = List.filled(ledger.lots.size, List<Departure>()), left_behind = Map<Size, Int>()
  for at in by_date {
    upgrade = ledger.lots[at]
    source = upgrade.source else continue
    left = (departures[source].last()?.left else ledger.lots[source].quantity) - upgrade.quantity
    departures[source].push(Departure { date: upgrade.date, left })
    left_behind[at] = left
  }

  var by_lot = List.filled(ledger.lots.size, List<Size>())
  for at, contract in all {
    lot = ledger.ids.find(contract.lot, contract.id)
    check_against_lot(contract, ledger.lots[lot], departures[lot])
    by_lot[lot].push(at)
  }

  Contracts { all, by_lot, left_behind }
}

// An upgrade, as the lot that it drew on sees it.
data Departure { date: Date, left: Int }

// A contract has to be for as many licenses as its lot had at some time on the day of signing.
fn check_against_lot(contract: Contract, lot: Lot, departures: [Departure]) {
  if contract.period.last_day < lot.date { fail Problem.before_its_lot(contract.id, lot.id) }

  signed = contract.signed else contract.period.first_day
  earlier = departures.partition_point(each => each.date < signed)
  held = departures[..earlier].last()?.left else lot.quantity
  if contract.quantity == held { return }
  if departures[earlier..].has(Departure { date: signed, left: contract.quantity }) { return }
  fail Problem.wrong_quantity(contract.id, contract.quantity, lot.id, held)
}

// `lot` is a position in the ledger that these contracts were made with.
pub fn Contracts.history(self, ledger: Ledger, lot: Size) -> History {
  var found = @by_lot[lot], at = lot
  while ledger.lots[at].source is some(source) {
    found.append(@by_lot[source].filter(contract => @all[contract].quantity > @left_behind[at]))
    at = source
  }

  found.sort_by(contract => (@all[contract].period.start(), contract))
  History { purchased: ledger.lots[at].date.day_number(), contracts: found }
}
