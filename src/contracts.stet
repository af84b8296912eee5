// Traces which support contracts paid for a lot's licenses, back through their upgrades.
import time { DayNumber }
import ./customer { Contract }
import ./directory { Directory }
import ./ledger { Ledger, Lot }
import ./problem { Problem }

pub type Contracts { all: List<Contract>, by_lot: List<List<Attached>> }

// A contract on a lot. It also covers the licenses that left in upgrades from `follows_from` on.
data Attached { contract: Size, follows_from: Int }

// The support that was bought for one lot's licenses. The contracts are given by their positions in
// the records, and are in order of their first days.
pub data History { purchased: DayNumber, contracts: List<Size> }

pub fn Contracts.new(all: [Contract], ledger: Ledger) -> Contracts {
  _ = Directory(:contract, all.map(contract => contract.id))

  var upgrades_of = List.filled(ledger.lots.size, List<Lot>())
  for lot in ledger.lots {
    if lot.source is some(source) { upgrades_of[source].push(lot) }
  }

  var by_lot = List.filled(ledger.lots.size, List<Attached>())
  for at, contract in all {
    lot = ledger.ids.find(contract.lot, contract.id)
    follows_from = first_day_followed(contract, ledger.lots[lot], upgrades_of[lot])
    by_lot[lot].push(Attached { contract: at, follows_from })
  }

  Contracts { all, by_lot }
}

// Checks a contract against its lot. An upgrade on the day of signing could have come before it or
// after it, and the contract's quantity says which.
fn first_day_followed(contract: Contract, lot: Lot, upgrades: [Lot]) -> Int {
  if contract.period.last_day < lot.date { fail Problem.before_its_lot(contract.id, lot.id) }

  signed = contract.signed else contract.period.first_day
  held = lot.quantity - upgrades.sum(each => if each.date < signed { each.quantity } else { 0 })
  that_day = upgrades.sum(each => if each.date == signed { each.quantity } else { 0 })
  if contract.quantity == held { return signed.day_number() }
  if contract.quantity == held - that_day { return signed.day_number() + 1 }
  fail Problem.wrong_quantity(contract.id, contract.quantity, lot.id, held)
}

// `lot` is a position in the ledger that these contracts were made with.
pub fn Contracts.history(self, ledger: Ledger, lot: Size) -> History {
  var found = @by_lot[lot].map(attached => attached.contract), at = lot
  while ledger.lots[at].source is some(source) {
    upgraded = ledger.lots[at].date.day_number()
    for attached in @by_lot[source] {
      if attached.follows_from <= upgraded { found.push(attached.contract) }
    }

    at = source
  }

  found.sort_by(contract => (@all[contract].period.start(), contract))
  History { purchased: ledger.lots[at].date.day_number(), contracts: found }
}
