// One customer's records, as the company supplies them.
//
// Each purchase and each upgrade creates a *lot* of licenses, which other records name by its id.
import json { Json }
import time { Date }
import ./units { Name, Quantity }

pub data Customer { name: Name, purchases: List<Purchase> = [], upgrades: List<Upgrade> = [] }

pub Customer is Json

// Perpetual licenses, each for one server.
pub data Purchase { id: Name, date: Date, product: Name, quantity: Quantity }

// Consumes licenses of the lot `from`, and grants as many of `product` in their place.
pub data Upgrade { id: Name, date: Date, from: Name, product: Name, quantity: Quantity }

// How many of a lot's licenses the upgrades have consumed.
pub spec fn consumed(upgrades: [Upgrade], lot: Str) -> Int {
  upgrades.sum(upgrade => if upgrade.from == lot { upgrade.quantity } else { 0 })
}
