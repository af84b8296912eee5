import ./samples { contract, date, days, year }

// The licenses were bought on 2026-01-01, and the term is 2027.
fn support_with(all: [Contract]) -> (Support, History) {
  history = History {
    purchased: date("2026-01-01").day_number(),
    contracts: List.filled_by(all.size, at => at),
  }

  (Support(Customer { name: "Acme", contracts: all }, year(2027)), history)
}

// Settles two licenses, whose support costs 1.00 a day each.
fn settled(fate: Fate, all: [Contract]) -> (List<Charge>, List<Credit>) {
  (fresh, history) = support_with(all)
  var support = fresh
  support.settle(Holding { lot: "P", fate, licenses: 2, annual_support: 365 }, history)
  [settlement] = support.finish(0) else panic("one holding was settled")
  (settlement.charges, settlement.credits)
}

fn charge(first: Str, last: Str, amount: Price) -> Charge {
  Charge { period: days(first, last), amount }
}

fn credit(id: Str, first: Str, last: Str, amount: Price) -> Credit {
  Credit { contract: id, period: days(first, last), amount }
}

test "support that runs into the term is credited if surrendered, and extended if kept" {
  all = [contract("A", "P", 2, days("2026-12-22", "2027-01-10"), 100)]
  expect settled(:surrendered, all) == ([], [credit("A", "2027-01-01", "2027-01-10", 50)])
  expect settled(:kept, all) == ([charge("2027-01-11", "2027-12-31", 710)], [])
}

test "a kept license is credited for the days from the renewal date on" {
  all = [contract("A", "P", 2, days("2026-01-01", "2028-01-01"), 731)]
  expect settled(:kept, all) == ([], [credit("A", "2028-01-01", "2028-01-01", 1)])
}

test "a lapse is charged, even if a later contract has been bought" {
  all = [
    contract("A", "P", 2, days("2026-06-01", "2026-12-30")),
    contract("B", "P", 2, year(2027), 500),
  ]

  expect settled(:surrendered, all)
    == ([charge("2026-12-31", "2026-12-31", 2)], [credit("B", "2027-01-01", "2027-12-31", 500)])
}

test "a kept license isn't billed for a lapse before the conversion" {
  expect settled(:kept, [contract("A", "P", 2, days("2027-01-02", "2027-12-31"))])
    == ([charge("2027-01-01", "2027-01-01", 2)], [])
}

test "a license that never had support has lapsed since it was bought" {
  expect settled(:surrendered, []) == ([charge("2026-01-01", "2026-12-31", 730)], [])
}

test "support that ends on the eve of the conversion hasn't lapsed" {
  (last, lapsed) = each(("2026-12-31", 0), ("2026-12-30", 1))
  (support, history) = support_with([contract("A", "P", 2, days("2026-01-01", last))])
  expect support.lapsed_days(history) == lapsed
  expect support.is_running(history) == (lapsed == 0)
}

test "a contract for more license days than can be counted is refused" {
  expect support_with([contract("A", "P", Int.max_value(), year(2027))]) fails :too_large(_)
}
