import ./customer { Customer }
import ./samples { contract, date, purchase, upgrade, year }

// P is a purchase of ten. Four of those became U on 2022-01-01, and one of those V on 2024-06-01.
// Returns the contracts that paid for P, for U and for V.
fn traced(all: [Contract]) -> List<Text> {
  ledger = Ledger(Customer {
    name: "Acme",
    purchases: [purchase("P", "small", 10)],
    upgrades: [upgrade("U", "P", "large", 4), upgrade("V", "U", "huge", 1, "2024-06-01")],
  })

  contracts = Contracts(all, ledger)
  List.filled_by(
    3,
    lot => contracts.history(ledger, lot).contracts.map(at => "{all[at].id}").join(" "),
  )
}

test "support follows a license through its upgrades, and never the other way" {
  expect traced([contract("B", "U", 4, year(2024)), contract("A", "P", 10, year(2021))])
    == ["A", "B A", "B A"]
}

test "the latest lot's contracts come first, and each lot's by first day and then as listed" {
  expect traced([
    contract("A", "P", 10, year(2021)),
    contract("B", "P", 10, year(2020)),
    contract("C", "U", 4, year(2024)),
    contract("D", "V", 1, year(2026)),
    contract("E", "U", 4, year(2024)),
    contract("F", "V", 1, year(2025)),
  ]) == ["B A", "C E B A", "F D C E B A"]
}

test "a renewal doesn't cover the licenses that had already left its lot" {
  expect traced([contract("A", "P", 6, year(2023)), contract("B", "U", 3, year(2025))])
    == ["A", "B", ""]
}

test "a renewal that was signed before an upgrade covers it, even if it begins later" {
  early = Contract { ..contract("A", "P", 10, year(2023)), signed: date("2021-12-01") }
  expect traced([early]) == ["A", "A", "A"]
}

test "the quantity says whether an upgrade on the day of signing is covered" {
  expect traced([contract("A", "P", 10, year(2022))]) == ["A", "A", "A"]
  expect traced([contract("A", "P", 6, year(2022))]) == ["A", "", ""]
}

test "a contract may be signed between two upgrades of one day" {
  ledger = Ledger(Customer {
    name: "Acme",
    purchases: [purchase("P", "small", 4)],
    upgrades: [upgrade("U", "P", "large", 1), upgrade("V", "P", "large", 1)],
  })

  contracts = Contracts([contract("A", "P", 3, year(2022))], ledger)
  expect List.filled_by(3, lot => contracts.history(ledger, lot).contracts.size) == [1, 0, 1]
}

test "a contract is accepted for just the quantities that its lot had on the day of signing" {
  ledger = Ledger(Customer {
    name: "Acme",
    purchases: [purchase("P", "small", 10)],
    upgrades: [
      upgrade("W", "P", "large", 2, "2022-01-03"),
      upgrade("U", "P", "large", 2, "2022-01-01"),
      upgrade("V", "P", "large", 3, "2022-01-01"),
    ],
  })

  held: List<List<Int>> = [[10], [10, 8, 5], [5], [5, 3], [3]]
  for at, signed in date("2021-12-31").through(date("2022-01-04")) {
    for quantity in 1..=11 {
      all = [Contract { ..contract("A", "P", quantity, year(2023)), signed }]
      if held[at].has(quantity) {
        expect Contracts(all, ledger) succeeds
      } else {
        expect Contracts(all, ledger) fails :wrong_quantity(_, _, _, _)
      }
    }
  }
}

test "a contract that doesn't fit its lot is refused" {
  expect traced([contract("A", "P", 10, year(2023))]) fails :wrong_quantity("A", 10, "P", 6)
  expect traced([contract("A", "P", 5, year(2023))]) fails :wrong_quantity("A", 5, "P", 6)
  expect traced([contract("A", "U", 4, year(2021))]) fails :before_its_lot("A", "U")
  expect traced([contract("A", "Q", 1, year(2021))]) fails :unknown(:lot, "Q", "A")
  expect traced([
    contract("A", "P", 6, year(2023)),
    contract("A", "P", 6, year(2024)),
  ]) fails :listed_twice(:contract, "A")
}
