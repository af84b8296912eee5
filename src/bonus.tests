// The bonus on surrendered licenses' credits. The worked cases come first, and then the bonuses
// that would take a credit above its ceiling, or a contract's credits above its price.
import ./cases { charges, credits, customer_with, example_customer, example_terms, lot, quote_for }
import ./customer { Customer }
import ./samples { contract, days, installation, purchase, sample_terms, upgrade, year }
import ./terms { Terms }
import ./units { Money, Price }

// The example's terms, with a bonus.
fn with_bonus(percent: Percent) -> Terms {
  var terms = example_terms()
  terms.trade_in.credit_bonus_percent = percent
  terms
}

// The amounts credited on the sample terms, with a bonus.
fn credits_with(percent: Percent, customer: Customer) -> List<Price> {
  var terms = sample_terms()
  terms.trade_in.credit_bonus_percent = percent
  quote = quote_for(customer, terms, on: "2027-01-01")
  quote.support.flat_map(line => line.credits.map(credit => credit.amount))
}

test "a bonus raises each of the example's credits, whether or not it buys cores" {
  buy = each(false, true)
  quote = quote_for(example_customer(), with_bonus(10), buy)
  expect credits(quote) == ["P-1 surrendered 740.46", "U-1 surrendered 493.63"]
  expect quote.totals.support_credits == 1234.09 and quote.totals.support_charges == 1646.09
  expect quote.totals.due == if buy { 33_692 } else { 21_152 }
}

test "a bonus of 0 is the same as none" {
  quote = quote_for(example_customer(), with_bonus(0))
  expect quote == quote_for(example_customer(), example_terms())
  expect quote.totals.due == 21_264.18
}

test "a kept license's credit gets no bonus" {
  lots = [lot("P", "Enterprise", 2, days("2026-04-01", "2029-03-31"), 36_000)]
  quote = quote_for(customer_with(lots, "Advanced", [8]), with_bonus(12.5))
  expect credits(quote) == ["P surrendered 13506.15", "P kept 5994.53"]
  expect quote.totals.due == -12_020.68
}

test "a bonus of 100 doubles a credit" {
  lots = [lot("P", "Enterprise", 1, days("2026-05-01", "2027-04-30"), 6000)]
  quote = quote_for(customer_with(lots, "Advanced", [8]), with_bonus(100))
  expect credits(quote) == ["P surrendered 986.30"] and quote.totals.due == 6493.70
}

test "a bonus of less than a cent is rounded away" {
  lots = [lot("P", "Enterprise", 1, days("2026-04-02", "2027-04-01"), 6000)]
  quote = quote_for(customer_with(lots, "Advanced", [8]), with_bonus(0.05))
  expect credits(quote) == ["P surrendered 16.43"] and quote.totals.due == 7463.57
}

test "a bonus does nothing for a license whose support has lapsed" {
  lots = [lot("P", "Enterprise", 1, days("2026-02-01", "2027-01-31"), 6000)]
  quote = quote_for(customer_with(lots, "Advanced", [8]), with_bonus(10))
  expect credits(quote) == [] and charges(quote) == ["P 969.86"] and quote.totals.due == 8449.86
}

test "a bonus doesn't come out of what was paid for a license that's kept" {
  lots = [lot("P", "Enterprise", 2, days("2027-04-01", "2028-03-31"), 12_000, "2027-04-01")]
  quote = quote_for(customer_with(lots, "Advanced", [8]), with_bonus(10))
  expect credits(quote) == ["P surrendered 6000.00"] and quote.totals.due == 1480
}

test "a license's bonus stops at the same amount whether or not another is surrendered" {
  lots = [lot("P", "Standard", 2, days("2027-03-01", "2028-02-29"), 1800, "2027-03-01")]
  var customer = customer_with(lots, "Team", [2])
  customer.upgrades.push(upgrade("U", "P", "Enterprise", 1, "2027-03-15"))
  customer.installations.push(installation("db", "Advanced", 12))

  without = quote_for(customer, with_bonus(25))
  expect credits(without) == ["P surrendered 900.00"] and without.totals.due == 289.59

  buying = quote_for(customer, with_bonus(25), buy: true)
  expect credits(buying) == ["P surrendered 900.00", "U surrendered 900.00"]
  expect buying.totals.due == 10_760
}

test "a credit's ceiling is rounded down to the cent" {
  lots = [lot("P", "Enterprise", 3, days("2027-03-31", "2028-03-31"), 20_000, "2027-03-31")]
  quote = quote_for(customer_with(lots, "Advanced", [8]), with_bonus(10))
  expect credits(quote) == ["P surrendered 6666.66"] and quote.totals.due == 813.34
}

test "a contract that's wholly unused gets its price back and no more, whatever another has left" {
  paid: Price = Money.units(each(0, 600_000, Int.max_value() - 2000))
  customer = Customer {
    name: "Acme",
    purchases: [purchase("P", "small", 1)],
    contracts: [
      contract("A", "P", 1, days("2026-01-11", "2027-01-10"), 365),
      contract("B", "P", 1, year(2027), paid),
    ],
    installations: [installation("a", "basic", 2)],
  }

  expect credits_with(100, customer) == [20, paid]
}

test "each of a contract's credits stops at its own ceiling" {
  // Each license cost 100.00, and has used 10 of its 100 days.
  customer = Customer {
    name: "Acme",
    purchases: [purchase("P", "small", 2)],
    upgrades: [upgrade("U", "P", "large", 1, "2026-12-30")],
    contracts: [contract("C", "P", 2, days("2026-12-22", "2027-03-31"), 200)],
    installations: [installation("a", "basic", 2), installation("b", "pro", 4)],
  }

  expect credits_with(11.11, customer) == [99.99, 99.99]
  expect credits_with(11.12, customer) == [100, 100]
  expect credits_with(11.13, customer) == [100, 100]
  expect credits_with(100, customer) == [100, 100]
}

test "a bonus takes nothing of what a kept license uses or gets back" {
  // A license day costs 1.00. The kept license uses the term's 365, which is all that's left.
  customer = Customer {
    name: "Acme",
    purchases: [purchase("P", "small", 2, "2027-01-01")],
    contracts: [contract("C", "P", 2, days("2027-01-01", "2028-12-31"), 1462)],
    installations: [installation("a", "basic", 2)],
  }

  expect credits_with(0, customer) == [731, 366]
  expect credits_with(10, customer) == [731, 366]
  expect credits_with(100, customer) == [731, 366]
}

test "what's left of a contract's price, after kept licenses' credits too, goes in the order listed" {
  // One cent is left. P and V are each a cent below their ceilings, and U is a cent above its own.
  // W is kept, and is credited for the days that D pays for too.
  customer = Customer {
    name: "Acme",
    purchases: [purchase("P", "small", 6)],
    upgrades: [
      upgrade("U", "P", "small", 1, "2027-01-01"),
      upgrade("V", "P", "small", 2, "2027-01-01"),
      upgrade("W", "P", "retired", 1, "2027-01-01"),
    ],
    contracts: [
      contract("C", "P", 6, days("2026-12-31", "2027-01-09"), 0.09),
      contract("D", "W", 1, year(2027)),
    ],
    installations: [installation("a", "basic", 12)],
  }

  expect credits_with(0, customer) == [0.02, 0.02, 0.02, 0.02]
  expect credits_with(100, customer) == [0.03, 0.02, 0.02, 0.02]
}
