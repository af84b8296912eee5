fn days(start: DayNumber, end: Int) -> Period { Period.between(start, end) }

fn unused(contract: Size, start: DayNumber, end: Int) -> Unused {
  Unused { contract, period: days(start, end) }
}

test "a contract that already ends on the day is left alone" {
  expect align([days(0, 20)], 10, 20) == Alignment {}
}

test "a short contract is extended, and a long one is cut" {
  expect align([days(0, 19)], 10, 20) == Alignment { unpaid: [days(19, 20)] }
  expect align([days(0, 21)], 10, 20) == Alignment { unused: [unused(0, 20, 21)] }
}

test "holes are charged, and overlaps are credited to the later contract" {
  expect align([days(0, 5), days(12, 16), days(14, 25), days(30, 40)], 10, 20) == Alignment {
    unpaid: [days(10, 12)],
    unused: [unused(2, 14, 16), unused(2, 20, 25), unused(3, 30, 40)],
  }
}

test "a contract is credited around those before it, even if they begin later" {
  expect align([days(16, 18), days(12, 14), days(11, 25)], 10, 20) == Alignment {
    unpaid: [days(10, 11)],
    unused: [unused(2, 12, 14), unused(2, 16, 18), unused(2, 20, 25)],
  }
}

test "a run of days is one credit, however many contracts supersede it" {
  expect align([days(16, 18), days(12, 14), days(14, 16), days(0, 20)], 10, 20)
    == Alignment { unused: [unused(3, 12, 18)] }
}

test "if no day is needed, all that's left is credited" {
  expect align([days(0, 15), days(5, 12)], 10, 10)
    == Alignment { unused: [unused(0, 10, 15), unused(1, 10, 12)] }
}

test "with no contract, every day is charged" {
  expect align([], 10, 20) == Alignment { unpaid: [days(10, 20)] }
}
