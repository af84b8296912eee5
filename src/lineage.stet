// Says where a lot's licenses came from, from the customer's records alone. The claims use these
// definitions to judge the ledger and the tracing of contracts, so they share no code with those.
import ./customer { Customer, Purchase }

// The position of the upgrade that granted a lot. It's none for a purchase.
pub spec fn upgrade_to(customer: Customer, lot: Str) -> Int? {
  customer.upgrades.find_where(upgrade => upgrade.id == lot)
}

// A chain of upgrades is shorter than this, unless it's a cycle.
pub spec fn lot_count(customer: Customer) -> Int {
  customer.purchases.size + customer.upgrades.size
}

// The purchase that a lot's upgrades lead back to.
pub spec fn origin(customer: Customer, lot: Str) -> Purchase? {
  origin_within(customer, lot, lot_count(customer))
}

pub spec fn origin_within(customer: Customer, lot: Str, steps: Int) -> Purchase? {
  decreases steps

  at = upgrade_to(customer, lot) else return customer.purchases.first_where(each => each.id == lot)
  if steps <= 0 { return none }
  origin_within(customer, customer.upgrades[at].from, steps - 1)
}
