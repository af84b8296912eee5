// These tests are of the bonuses that would take a contract's credits above its price.
import ./customer { Customer }
import ./quote { Quote }
import ./samples { contract, date, days, installation, purchase, sample_terms, upgrade, year }
import ./terms { Catalog }
import ./units { Money }

fn credits_with(percent: Percent, customer: Customer) -> List<Price> {
  var terms = sample_terms()
  terms.trade_in.credit_bonus_percent = percent
  quote = Quote(Catalog(terms), customer, date("2027-01-01"))
  quote.support.flat_map(line => line.credits.map(credit => credit.amount))
}

test "a contract that's wholly unused gets its price back and no more, whatever another has left" {
  paid: Price = Money.units(each(0, 600_000, Int.max_value() - 2000))
  customer = Customer {
    name: "Acme",
    purchases: [purchase("P", "small", 1)],
    contracts: [
      contract("A", "P", 1, days("2026-01-11", "2027-01-10"), 365),
      contract("B", "P", 1, year(2027), paid),
    ],
    installations: [installation("a", "basic", 2)],
  }

  expect credits_with(100, customer) == [20, paid]
}

test "what's left of a contract's price goes to its credits in the order listed" {
  // Each license has used 10 of its 100 days, so 20.00 is left for bonuses.
  customer = Customer {
    name: "Acme",
    purchases: [purchase("P", "small", 2)],
    upgrades: [upgrade("U", "P", "large", 1, "2026-12-30")],
    contracts: [contract("C", "P", 2, days("2026-12-22", "2027-03-31"), 200)],
    installations: [installation("a", "basic", 2), installation("b", "pro", 4)],
  }

  expect credits_with(11.11, customer) == [99.99, 99.99]
  expect credits_with(11.12, customer) == [100, 100]
  expect credits_with(11.13, customer) == [100.01, 99.99]
  expect credits_with(100, customer) == [110, 90]
}

test "a bonus leaves room for a kept license's credit that's listed after it" {
  // A license day costs 1.00. The kept license uses the term's 365, which is all that's left.
  customer = Customer {
    name: "Acme",
    purchases: [purchase("P", "small", 2, "2027-01-01")],
    contracts: [contract("C", "P", 2, days("2027-01-01", "2028-12-31"), 1462)],
    installations: [installation("a", "basic", 2)],
  }

  expect credits_with(0, customer) == [731, 366]
  expect credits_with(10, customer) == [804.10, 366]
  expect credits_with(100, customer) == [1096, 366]
}
