// One customer's records, as the company supplies them.
//
// Each purchase and each upgrade creates a *lot* of licenses, which other records name by its id.
import json { Json }
import time { Date }
import ./period { Period }
import ./reading { Malformed, read_json }
import ./units { Name, Price, Quantity, SomeCores }

pub data Customer {
  name: Name,
  purchases: List<Purchase> = [],
  upgrades: List<Upgrade> = [],
  contracts: List<Contract> = [],
  installations: List<Installation> = [],  // The most important come first.
}

pub Customer is Json

// Reads records as the command does. Unlike `json.decode`, this refuses an unknown field.
pub fn Customer.from_json(text: [u8]) -> Customer fails Malformed {
  read_json<Customer>(text, "the customer's records")
}

// Perpetual licenses, each for one server.
pub data Purchase { id: Name, date: Date, product: Name, quantity: Quantity }

// Consumes licenses of the lot `from`, and grants as many of `product` in their place.
pub data Upgrade { id: Name, date: Date, from: Name, product: Name, quantity: Quantity }

// Prepaid support for all the licenses that a lot had when the contract was signed. It stays with
// those that are upgraded later.
pub data Contract {
  id: Name,
  lot: Name,
  quantity: Quantity,
  period: Period,
  paid: Price,
  signed: Date? = none,  // If this is none, it was signed on its first day.
}

// A running database, and the edition of the subscription that it needs.
pub data Installation { id: Name, edition: Name, cores: SomeCores }

// How many of a lot's licenses the upgrades have consumed.
pub spec fn consumed(upgrades: [Upgrade], lot: Str) -> Int {
  upgrades.sum(upgrade => if upgrade.from == lot { upgrade.quantity } else { 0 })
}
