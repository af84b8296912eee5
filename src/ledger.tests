import ./customer { Upgrade }
import ./samples { purchase, upgrade }

// Returns the live licenses of P, a purchase of ten, and then those of each upgrade.
fn live_after(upgrades: List<Upgrade>) -> List<Int> {
  ledger = Ledger(Customer { name: "Acme", purchases: [purchase("P", "small", 10)], upgrades })
  ledger.lots.map(lot => lot.live)
}

test "an upgrade moves licenses from one lot to another" {
  expect live_after([]) == [10]
  expect live_after([upgrade("U", "P", "large", 4)]) == [6, 4]
  expect live_after([upgrade("U", "P", "large", 4), upgrade("V", "P", "large", 6)]) == [0, 4, 6]
}

test "a chain of upgrades may be listed in any order, even on one day" {
  expect live_after([upgrade("V", "U", "huge", 1), upgrade("U", "P", "large", 4)]) == [6, 1, 3]
}

test "a license can't be consumed twice" {
  expect live_after([
    upgrade("U", "P", "large", 6),
    upgrade("V", "P", "large", 5),
  ]) fails :upgraded_too_often("P")
}

test "an upgrade has to lead back to a purchase that came before it" {
  expect live_after([upgrade("U", "Q", "large", 1)]) fails :unknown(:lot, "Q", "U")
  expect live_after([upgrade("U", "P", "large", 1, "2019-12-31")]) fails :before_its_lot("U", "P")
  expect live_after([
    upgrade("U", "P", "large", 1),
    upgrade("V", "U", "huge", 1, "2021-12-31"),
  ]) fails :before_its_lot("V", "U")
  expect live_after([upgrade("U", "U", "large", 1)]) fails :upgrade_cycle("U")
  expect live_after([
    upgrade("U", "V", "large", 1),
    upgrade("V", "U", "large", 1),
  ]) fails :upgrade_cycle(_)
}

test "purchases and upgrades can't share an id" {
  expect live_after([upgrade("P", "P", "large", 1)]) fails :listed_twice(:lot, "P")
}
