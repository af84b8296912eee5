// Turns days into money. All rounding of money is done here.
import ./period { Period }
import ./problem { Problem }
import ./units { Count, Money, Percent, Price, Quantity }

// The price of `count` things for a period. Each whole year costs the annual price, leap year or
// not, and the days after the last anniversary cost their share of the year that they're in.
pub fn prorate(annual: Price, count: Count, period: Period) -> Price {
  var years = period.last_day.year - period.first_day.year
  if anniversary(period, years) >= period.end() { years -= 1 }
  year_start = anniversary(period, years)
  year_days = anniversary(period, years + 1) - year_start

  days = years * year_days + period.end() - year_start
  yearly = annual.mul_div(count, 1, :floor) else fail Problem.too_large("a price")
  yearly.mul_div(days, year_days, :half_up) else fail Problem.too_large("a price")
}

fn anniversary(period: Period, years: Int) -> Int {
  date = period.first_day.plus_months(12 * years) else fail Problem.too_large("a date")
  date.day_number()
}

pub fn percent_of(price: Price, percent: Percent) -> Price {
  claim result <= price
  claim result.units == (price.units * percent.units + 5000) / 10_000

  price.mul_div(percent.units, 100 * 100, :half_up) else panic("a part is no more than the whole")
}

// The trade-in discount that a subscription of just these cores gets.
pub fn discount_on(
  cores: Count,
  annual_core_price: Price,
  percent: Percent,
  term: Period,
) -> Price {
  percent_of(prorate(annual_core_price, cores, term), percent)
}

// Unlike a discount, a bonus is rounded down. It takes the credit no higher than the ceiling.
pub fn bonus_on(credit: Price, percent: Percent, ceiling: Price) -> Price {
  claim result.units
    == min(credit.units * percent.units / 10_000, max(ceiling.units - credit.units, 0))

  if credit >= ceiling { return 0 }
  min(share_of(credit, percent.units, 100 * 100), ceiling - credit)
}

// This is rounded down.
pub fn share_of(price: Price, part: Count, whole: Quantity) -> Price {
  claim result.units == price.units * part / whole

  price.mul_div(part, whole, :floor) else panic("a part is no more than the whole")
}

pub fn total<T>(items: [T], amount_of: fn(T) -> Price) -> Price {
  claim if succeeds { result.units == items.sum(item => amount_of(item).units) }

  var sum: Price = 0
  for item in items {
    sum = sum.checked_add(amount_of(item)) else fail Problem.too_large("a total")
  }

  sum
}

// What was paid for a support contract, and how much of that has been given back. A *license day*
// is one day of support for one license.
pub type Prepayment {
  pub readonly paid: Price,
  pub readonly licenses: Quantity,
  pub readonly license_days: Quantity,
  pub readonly credited_days: Count = 0,
  pub readonly credited: Price = 0,  // What those days are worth, before any bonus.
  pub readonly bonuses: Price = 0,
}
  claim @credited.units + @bonuses.units <= @paid.units and @credited_days <= @license_days
  claim @credited.units == @paid.units * @credited_days / @license_days

pub fn Prepayment.new(paid: Price, licenses: Quantity, license_days: Quantity) -> Prepayment {
  claim result.paid == paid and result.licenses == licenses and result.license_days == license_days
  claim result.credited_days == 0 and result.bonuses == 0

  Prepayment { paid, licenses, license_days }
}

// Returns what these days are worth. It rounds the running total and not each credit, so a contract
// that's credited in many pieces loses less than a cent in all.
pub fn Prepayment.credit(edit self, license_days: Count) -> Price {
  require license_days <= @license_days - @credited_days
  proved require @bonuses == 0
  claim @paid == old @paid and @licenses == old @licenses and @license_days == old @license_days
  claim @credited == old @credited + result and @bonuses == 0
  claim @credited_days == old @credited_days + license_days
  claim if @credited_days == @license_days { @credited == @paid }

  before = @credited
  @credited_days += license_days
  @credited = share_of(@paid, @credited_days, @license_days)
  @credited - before
}

// The *ceiling* of a credit for this many licenses is what was paid for just those.
pub fn Prepayment.ceiling(self, licenses: Quantity) -> Price {
  share_of(@paid, licenses, @licenses)
}

pub fn Prepayment.left(self) -> Price { @paid - @credited - @bonuses }

// Returns as much of this bonus as the price has left.
pub fn Prepayment.grant(edit self, offered: Price) -> Price {
  claim @paid == old @paid and @licenses == old @licenses
  claim result == min(offered, (old self).left()) and @left() == (old self).left() - result

  bonus = min(offered, @left())
  @bonuses += bonus
  bonus
}
