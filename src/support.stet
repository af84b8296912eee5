// Settles the support of old licenses, so that it all comes up for renewal on one date.
import time { DayNumber }
import ./alignment { align, times_credited, times_in }
import ./contracts { History }
import ./customer { Contract }
import ./period { Period }
import ./pricing { Prepayment, prorate }
import ./problem { Problem }
import ./units { Count, Name, Price, Quantity }

pub type Fate = surrendered | kept

// The live licenses of one lot that share a fate. `annual_support` is the price for one of them.
pub data Holding { lot: Name, fate: Fate, licenses: Quantity, annual_support: Price }

pub data Settlement {
  lot: Name,
  fate: Fate,
  licenses: Quantity,
  charges: List<Charge>,
  credits: List<Credit>,
}

pub data Charge { period: Period, amount: Price }
pub data Credit { contract: Name, period: Period, amount: Price }

// One customer's support. The term runs from the conversion date to the day before renewal.
pub type Support {
  pub readonly term: Period,
  pub readonly contracts: List<Contract>,
  prepayments: List<Prepayment>,  // One for each contract.
}

pub fn Support.new(contracts: [Contract], term: Period) -> Support {
  prepayments = contracts.map(contract => {
    license_days = contract.quantity.checked_mul(contract.period.days())
      else fail Problem.too_large("contract {contract.id}")
    Prepayment(contract.paid, license_days)
  })

  Support { term, contracts, prepayments }
}

// How many days in a row went unpaid just before the conversion.
pub fn Support.lapsed_days(self, history: History) -> Count {
  @term.start() - @lapse_start(history)
}

// Whether support was bought for the eve of the conversion, or for any later day.
pub fn Support.is_running(self, history: History) -> Bool {
  @prepaid(history).any(period => period.end() >= @term.start())
}

// The first of the unpaid days that run up to the conversion, or the conversion if there are none.
fn Support.lapse_start(self, history: History) -> DayNumber {
  spec prepaid = @prepaid(history)
  claim min(history.purchased, @term.start()) <= result <= @term.start()
  claim every day in result..@term.start() { times_in(prepaid, day) == 0 }
  claim result <= history.purchased or any period in prepaid { period.has(result - 1) }

  var paid_until: Int = history.purchased
  for period in @prepaid(history) {
    if period.start() < @term.start() { paid_until = max(paid_until, period.end()) }
  }

  min(paid_until, @term.start())
}

fn Support.prepaid(self, history: History) -> List<Period> {
  history.contracts.map(at => @contracts[at].period)
}

// A surrendered license has to be paid up to the conversion, when the subscription takes over. A
// kept one needs support of its own through the term. It isn't traded, so it owes nothing for a
// lapse before the conversion.
pub fn Support.settle(edit self, holding: Holding, history: History) -> Settlement {
  spec prepaid = old @prepaid(history)
  spec term = old @term
  spec first = if holding.fate is :kept { term.start() } else { old @lapse_start(history) }

  // Each day from the first one to the renewal date is paid for once, and no later day is.
  claim if succeeds {
    every day: Int {
      if day >= first {
        result.times_paid(prepaid, term, day) == Int(day < term.end())
      }
    }
  }

  // Nobody is billed for a day that they've already paid for.
  claim if succeeds {
    every day: Int {
      times_in(prepaid, day) == 0 or result.times_charged(day) == 0
    }
  }

  claim if succeeds {
    result.lot == holding.lot
      and result.fate == holding.fate
      and result.licenses == holding.licenses
  }

  Holding { lot, fate, licenses, annual_support } = holding
  (start, end) = match fate {
    :surrendered => (@lapse_start(history), Int(@term.start()))
    :kept => (@term.start(), @term.end())
  }

  days = align(@prepaid(history), start, end)
  charges =
    days.unpaid.map(period => Charge { period, amount: prorate(annual_support, licenses, period) })

  var credits = List<Credit>()
  for done, unused in days.unused {
    invariant every day: Int {
      credits.count(credit => credit.period.has(day)) == times_credited(days.unused[..done], day)
    }

    at = history.contracts[unused.contract]
    amount = @prepayments[at].credit(licenses * unused.period.days())
    credits.push(Credit { contract: @contracts[at].id, period: unused.period, amount })
  }

  prove every day: Int {
    charges.count(charge => charge.period.has(day)) == times_in(days.unpaid, day)
  }

  Settlement { lot, fate, licenses, charges, credits }
}

// How often a day is paid for in the end, by the old contracts, the charges and the subscription.
spec fn Settlement.times_paid(self, prepaid: [Period], term: Period, day: Int) -> Int {
  times_in(prepaid, day)
    + @times_charged(day)
    + Int(@fate is :surrendered and term.has(day))
    - @credits.count(credit => credit.period.has(day))
}

spec fn Settlement.times_charged(self, day: Int) -> Int {
  @charges.count(charge => charge.period.has(day))
}
