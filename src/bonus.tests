// These tests are of the bonuses that would take a credit above its ceiling, or a contract's
// credits above its price.
import ./customer { Customer }
import ./quote { Quote }
import ./samples { contract, date, days, installation, purchase, sample_terms, upgrade, year }
import ./terms { Catalog }
import ./units { Money }

fn credits_with(percent: Percent, customer: Customer) -> List<Price> {
  var terms = sample_terms()
  terms.trade_in.credit_bonus_percent = percent
  quote = Quote(Catalog(terms), customer, date("2027-01-01"))
  quote.support.flat_map(line => line.credits.map(credit => credit.amount))
}

test "a contract that's wholly unused gets its price back and no more, whatever another has left" {
  paid: Price = Money.units(each(0, 600_000, Int.max_value() - 2000))
  customer = Customer {
    name: "Acme",
    purchases: [purchase("P", "small", 1)],
    contracts: [
      contract("A", "P", 1, days("2026-01-11", "2027-01-10"), 365),
      contract("B", "P", 1, year(2027), paid),
    ],
    installations: [installation("a", "basic", 2)],
  }

  expect credits_with(100, customer) == [20, paid]
}

test "each of a contract's credits stops at its own ceiling" {
  // Each license cost 100.00, and has used 10 of its 100 days.
  customer = Customer {
    name: "Acme",
    purchases: [purchase("P", "small", 2)],
    upgrades: [upgrade("U", "P", "large", 1, "2026-12-30")],
    contracts: [contract("C", "P", 2, days("2026-12-22", "2027-03-31"), 200)],
    installations: [installation("a", "basic", 2), installation("b", "pro", 4)],
  }

  expect credits_with(11.11, customer) == [99.99, 99.99]
  expect credits_with(11.12, customer) == [100, 100]
  expect credits_with(11.13, customer) == [100, 100]
  expect credits_with(100, customer) == [100, 100]
}

test "a bonus takes nothing of what a kept license uses or gets back" {
  // A license day costs 1.00. The kept license uses the term's 365, which is all that's left.
  customer = Customer {
    name: "Acme",
    purchases: [purchase("P", "small", 2, "2027-01-01")],
    contracts: [contract("C", "P", 2, days("2027-01-01", "2028-12-31"), 1462)],
    installations: [installation("a", "basic", 2)],
  }

  expect credits_with(0, customer) == [731, 366]
  expect credits_with(10, customer) == [731, 366]
  expect credits_with(100, customer) == [731, 366]
}

test "what's left of a contract's price, after kept licenses' credits too, goes in the order listed" {
  // One cent is left. P and V are each a cent below their ceilings, and U is a cent above its own.
  // W is kept, and is credited for the days that D pays for too.
  customer = Customer {
    name: "Acme",
    purchases: [purchase("P", "small", 6)],
    upgrades: [
      upgrade("U", "P", "small", 1, "2027-01-01"),
      upgrade("V", "P", "small", 2, "2027-01-01"),
      upgrade("W", "P", "retired", 1, "2027-01-01"),
    ],
    contracts: [
      contract("C", "P", 6, days("2026-12-31", "2027-01-09"), 0.09),
      contract("D", "W", 1, year(2027)),
    ],
    installations: [installation("a", "basic", 12)],
  }

  expect credits_with(0, customer) == [0.02, 0.02, 0.02, 0.02]
  expect credits_with(100, customer) == [0.03, 0.02, 0.02, 0.02]
}
