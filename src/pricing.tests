import time { Date }
import ./samples { date, days }

test "whole years cost the annual price, whatever their length" {
  expect prorate(100, 3, days("2027-01-01", "2027-12-31")) == 300
  expect prorate(100, 3, days("2027-04-01", "2028-03-31")) == 300
  expect prorate(100, 3, days("2027-04-01", "2030-03-31")) == 900
  expect prorate(100, 3, days("2028-02-29", "2029-02-27")) == 300
}

test "other days cost their share of their year" {
  expect prorate(365, 1, days("2027-01-01", "2027-01-01")) == 1
  expect prorate(366, 1, days("2027-12-31", "2028-01-01")) == 2
  expect prorate(366, 1, days("2027-01-01", "2028-01-10")) == 376
  expect prorate(1.83, 1, days("2028-01-01", "2028-01-01")) == 0.01
  expect prorate(1.82, 1, days("2028-01-01", "2028-01-01")) == 0
}

type Offset = Int where 0 <= it <= 800
type Length = Int where 1 <= it <= 1500

test "a period costs what its days cost one by one, rounded once" (
  cents: u32,
  count: u8,
  offset: Offset,
  length: Length,
) {
  // The first days run from just before one leap day to well after it.
  first_day = date("2028-02-27").plus_days(offset) else panic("it's near 2028")
  last_day = first_day.plus_days(length - 1) else panic("it's near 2028")

  // Each day is a 365th or a 366th of a year, so these parts are whole.
  whole = 365 * 366
  var parts = 0, year = 0
  for day in first_day.through(last_day) {
    if day == birthday(first_day, year + 1) { year += 1 }
    parts += whole
      / (birthday(first_day, year + 1).day_number() - birthday(first_day, year).day_number())
  }

  exact = Int(cents) * count * parts
  expect prorate(Money.units(cents), count, Period { first_day, last_day }).units
    == (2 * exact + whole) / (2 * whole)
}

fn birthday(born: Date, age: Int) -> Date {
  Date.of(born.year + age, born.month, born.day) else date("{born.year + age}-02-28")
}

test "amounts and dates that are out of range are refused" {
  most: Price = Money.units(Int.max_value())
  expect prorate(most, 2, days("2027-01-01", "2027-12-31")) fails :too_large("a price")
  expect prorate(most, 1, days("2027-01-01", "2028-12-31")) fails :too_large("a price")
  expect prorate(1, 1, days("9999-01-01", "9999-01-31")) fails :too_large("a date")
  expect prorate(1, 1, days("9998-04-01", "9999-03-31")) == 1
  expect total([most, most], price => price) fails :too_large("a total")
}

expect percent_of(199.99, 12.5) == 25

test "a contract that's credited in pieces is credited to the cent" {
  var prepayment = Prepayment(100, 1, 3)
  expect prepayment.credit(1) == 33.33
  expect prepayment.credit(1) == 33.33
  expect prepayment.credit(1) == 33.34
}
