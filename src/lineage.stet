// Says where a lot's licenses came from, from the customer's records alone. The claims use these
// definitions to judge the ledger and the tracing of contracts, so they share no code with those.
import ./customer { Contract, Customer, Purchase, Upgrade }

// The position of the upgrade that granted a lot. It's none for a purchase.
pub spec fn upgrade_to(customer: Customer, lot: Str) -> Int? {
  customer.upgrades.find_where(upgrade => upgrade.id == lot)
}

// A chain of upgrades is shorter than this, unless it's a cycle.
pub spec fn lot_count(customer: Customer) -> Int {
  customer.purchases.size + customer.upgrades.size
}

// The purchase that a lot's upgrades lead back to.
pub spec fn origin(customer: Customer, lot: Str) -> Purchase? {
  origin_within(customer, lot, lot_count(customer))
}

pub spec fn origin_within(customer: Customer, lot: Str, steps: Int) -> Purchase? {
  decreases steps

  at = upgrade_to(customer, lot) else return customer.purchases.first_where(each => each.id == lot)
  if steps <= 0 { return none }
  origin_within(customer, customer.upgrades[at].from, steps - 1)
}

// How many upgrades lead from `earlier`, which is in a lot's chain of upgrades, to that lot.
pub spec fn distance(customer: Customer, lot: Str, earlier: Str) -> Int {
  distance_within(customer, lot, earlier, lot_count(customer))
}

pub spec fn distance_within(customer: Customer, lot: Str, earlier: Str, steps: Int) -> Int {
  decreases steps

  at = upgrade_to(customer, lot) else return 0
  if lot == earlier or steps <= 0 { return 0 }
  1 + distance_within(customer, customer.upgrades[at].from, earlier, steps - 1)
}

// How many contracts paid for a day of support for a lot's licenses.
pub spec fn times_prepaid(customer: Customer, lot: Str, day: Int) -> Int {
  customer.contracts.count(each => is_covered(customer, lot, each) and each.period.has(day))
}

// Whether a lot's licenses had been bought by this day, and went unpaid from then to the
// conversion.
pub spec fn is_lapsed(customer: Customer, lot: Str, conversion: Int, day: Int) -> Bool {
  origin(customer, lot) is some(purchase)
    and purchase.date.day_number() <= day < conversion
    and every later in day..conversion { times_prepaid(customer, lot, later) == 0 }
}

// Whether the lapse that runs up to the conversion is just this long.
pub spec fn has_lapsed_for(customer: Customer, lot: Str, conversion: Int, days: Int) -> Bool {
  every day: Int {
    is_lapsed(customer, lot, conversion, day) == (conversion - days <= day < conversion)
  }
}

// Whether a contract paid for the eve of the conversion, or for a later day.
pub spec fn has_support(customer: Customer, lot: Str, conversion: Int) -> Bool {
  customer.contracts.any(
    each => is_covered(customer, lot, each) and each.period.end() >= conversion
  )
}

// Whether a contract paid for a lot's licenses, in that lot or in one that they were upgraded from.
pub spec fn is_covered(customer: Customer, lot: Str, contract: Contract) -> Bool {
  contract.lot == lot or inherits(customer, lot, contract, lot_count(customer))
}

// A license takes along the contracts that its lot had when it was upgraded.
pub spec fn inherits(customer: Customer, lot: Str, contract: Contract, steps: Int) -> Bool {
  decreases steps

  at = upgrade_to(customer, lot) else return false
  if steps <= 0 { return false }
  from = customer.upgrades[at].from
  (contract.lot == from and was_signed_before(customer, contract, at))
    or inherits(customer, from, contract, steps - 1)
}

// Whether a contract on a lot was signed before the upgrade at `at` drew on that lot. If both were
// on one day, it was if it counts more licenses than the upgrade left.
pub spec fn was_signed_before(customer: Customer, contract: Contract, at: Int) -> Bool {
  upgrade = customer.upgrades.get(at) else return false
  signed = contract.signed else contract.period.first_day
  signed < upgrade.date or (signed == upgrade.date and contract.quantity > left_after(customer, at))
}

// How many licenses the upgrade at `then` left in the lot that it drew on.
pub spec fn left_after(customer: Customer, then: Int) -> Int {
  upgrades = customer.upgrades
  upgrade = upgrades.get(then) else return 0
  granted(customer, upgrade.from)
    - range_list(0, upgrades.size).sum(at => consumed_by_then(upgrades, at, then))
}

pub spec fn granted(customer: Customer, lot: Str) -> Int {
  if upgrade_to(customer, lot) is some(at) { return customer.upgrades[at].quantity }
  customer.purchases.first_where(each => each.id == lot)?.quantity else 0
}

// What the upgrade at `at` had taken from the lot of the one at `then`, once that one was done. One
// day's upgrades happened in the order listed.
pub spec fn consumed_by_then(upgrades: [Upgrade], at: Int, then: Int) -> Int {
  one = upgrades.get(at) else return 0
  other = upgrades.get(then) else return 0
  is_done = one.date < other.date or (one.date == other.date and at <= then)
  if is_done and one.from == other.from { one.quantity } else { 0 }
}
