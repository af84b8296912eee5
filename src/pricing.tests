import ./samples { days }

test "whole years cost the annual price, whatever their length" {
  expect prorate(100, 3, days("2027-01-01", "2027-12-31")) == 300
  expect prorate(100, 3, days("2027-04-01", "2028-03-31")) == 300
  expect prorate(100, 3, days("2027-04-01", "2030-03-31")) == 900
  expect prorate(100, 3, days("2028-02-29", "2029-02-27")) == 300
}

test "other days cost their share of their year" {
  expect prorate(365, 1, days("2027-01-01", "2027-01-01")) == 1
  expect prorate(366, 1, days("2027-12-31", "2028-01-01")) == 2
  expect prorate(366, 1, days("2027-01-01", "2028-01-10")) == 376
  expect prorate(1.83, 1, days("2028-01-01", "2028-01-01")) == 0.01
  expect prorate(1.82, 1, days("2028-01-01", "2028-01-01")) == 0
}

test "amounts and dates that are out of range are refused" {
  most: Price = Money.units(Int.max_value())
  expect prorate(most, 2, days("2027-01-01", "2027-12-31")) fails :too_large("a price")
  expect prorate(most, 1, days("2027-01-01", "2028-12-31")) fails :too_large("a price")
  expect prorate(1, 1, days("9999-01-01", "9999-01-31")) fails :too_large("a date")
  expect total([most, most], price => price) fails :too_large("a total")
}

expect percent_of(199.99, 12.5) == 25

test "a contract that's credited in pieces is credited to the cent" {
  var prepayment = Prepayment(100, 3)
  expect prepayment.credit(1) == 33.33
  expect prepayment.credit(1) == 33.33
  expect prepayment.credit(1) == 33.34
}
