// Which contract is credited when several paid for the same days of a kept license's support.
import ./cases { customer_with, example_terms, lot, quote_for, wider_terms }
import ./customer { Contract, Customer }
import ./samples { contract, date, days, purchase, sample_quote, upgrade, year }
import ./support { Credit }

// The first term, and that with the year before it.
const term = days("2027-04-01", "2028-03-31")
const two_years = days("2026-04-01", "2028-03-31")

// The credits for a license that was bought as P and upgraded to U, and is now kept.
fn credits_for(contracts: List<Contract>) -> List<Credit> {
  quote = sample_quote(Customer {
    name: "Acme",
    purchases: [purchase("P", "small", 1)],
    upgrades: [upgrade("U", "P", "large", 1)],
    contracts,
  })

  quote.support.flat_map(settlement => settlement.credits)
}

test "support for the old product is credited, and support for the new one stays" {
  var customer = customer_with([lot("P", "Standard", 1, two_years, 1800, "2026-04-01")], "Team", [])
  customer.upgrades.push(upgrade("U", "P", "Enterprise", 1, "2027-03-01"))
  customer.contracts.push(contract("B", "U", 1, term, 6000))
  quote = quote_for(customer, wider_terms())
  expect quote.support.flat_map(line => line.credits)
    == [Credit { contract: "S-P", period: term, amount: 901.23 }]
  expect quote.totals.due == -901.23
}

test "of one lot's contracts, the one that begins later is credited" {
  var customer = customer_with([lot("P", "Standard", 1, two_years, 1800, "2026-04-01")], "Team", [])
  customer.contracts.push(contract("B", "P", 1, term, 950))
  quote = quote_for(customer, wider_terms())
  expect quote.support.flat_map(line => line.credits)
    == [Credit { contract: "B", period: term, amount: 950 }]
  expect quote.totals.due == -950
}

test "an overlap that runs past the term is two credits, split at the renewal date" {
  var customer = customer_with([lot("P", "Enterprise", 1, term, 6000)], "Advanced", [])
  customer.contracts.push(contract("B", "P", 1, year(2028), 7320))
  quote = quote_for(customer, example_terms())
  expect quote.support.flat_map(line => line.credits) == [
    Credit { contract: "B", period: days("2028-01-01", "2028-03-31"), amount: 1820 },
    Credit { contract: "B", period: days("2028-04-01", "2028-12-31"), amount: 5500 },
  ]
  expect quote.totals.due == -7320
}

test "an overlap is credited to the older lot's contract, whichever begins or is listed first" {
  // Both cover U's one license. A was signed before the upgrade, and B after it.
  first_day = each("2026-12-30", "2026-12-31", "2027-01-01")
  a = Contract {
    ..contract("A", "P", 1, days("2026-12-31", "2027-12-31"), 366),
    signed: date("2021-01-01"),
  }

  b = contract("B", "U", 1, days(first_day, "2027-12-31"), 900)
  expect credits_for([a, b]) == [Credit { contract: "A", period: year(2027), amount: 365 }]
  expect credits_for([b, a]) == [Credit { contract: "A", period: year(2027), amount: 365 }]
}

test "an overlap in one lot is credited to the contract that begins later, or else is listed later" {
  a = contract("A", "U", 1, year(2027), 100)
  b = contract("B", "U", 1, year(2027), 900)
  earlier_b = Contract { ..b, period: days("2026-12-31", "2027-12-31") }
  expect credits_for([a, b]) == [Credit { contract: "B", period: year(2027), amount: 900 }]
  expect credits_for([b, a]) == [Credit { contract: "A", period: year(2027), amount: 100 }]
  expect credits_for([a, earlier_b]) == [Credit { contract: "A", period: year(2027), amount: 100 }]
}
