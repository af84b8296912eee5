// Settles the support of old licenses, so that it all comes up for renewal on one date.
import time { DayNumber }
import ./alignment {
  Unused, align, are_own_days, are_spare_days, has_every_overlap, times_credited, times_in,
}
import ./bonus { add_bonuses, are_credited_with, are_raised }
import ./contracts { History, comes_before, have_distinct_ids }
import ./customer { Contract, Customer }
import ./lineage { distance, has_lapsed_for, has_support, is_covered, is_lapsed, times_prepaid }
import ./period { Period }
import ./pricing { Prepayment, prorate }
import ./problem { Problem }
import ./sums { count_by_positions }
import ./units { Count, Name, Percent, Price, Quantity }

part claims/support, proofs/support

pub type Fate = surrendered | kept

// The live licenses of one lot that share a fate. `annual_support` is the price for one of them.
pub data Holding { lot: Name, fate: Fate, licenses: Quantity, annual_support: Price }

pub data Settlement {
  lot: Name,
  fate: Fate,
  licenses: Quantity,
  charges: List<Charge>,
  credits: List<Credit>,
}

pub data Charge { period: Period, amount: Price }
pub data Credit { contract: Name, period: Period, amount: Price }

// One customer's support. The term runs from the conversion date to the day before renewal.
pub type Support {
  pub readonly term: Period,
  pub readonly contracts: List<Contract>,
  prepayments: Map<Text, Prepayment>,           // By the contract's id.
  pub readonly settled: List<Settlement> = [],  // Before any bonus.
  pub readonly records: ProofOnly<Customer>,
}
  claim @contracts == @records.contracts and have_distinct_ids(@contracts)
  claim are_for(@prepayments, @contracts)
  claim every contract in @contracts {
    @prepayments.get(contract.id) is some(prepayment)
      and prepayment.credited.units == cents_credited(@settled, contract.id)
      and prepayment.credited_days == days_credited(@settled, contract.id)
  }

pub fn Support.new(customer: Customer, term: Period) -> Support {
  proved require have_distinct_ids(customer.contracts)
  claim if succeeds {
    result.term == term and result.records == customer and result.settled == []
  }

  var prepayments = Map<Text, Prepayment>()
  for contract in customer.contracts {
    license_days = contract.quantity.checked_mul(contract.period.days())
      else fail Problem.too_large("contract {contract.id}")
    prepayments[contract.id] = Prepayment(contract.paid, contract.quantity, license_days)
  }

  Support { term, contracts: customer.contracts, prepayments, records: proof_only(customer) }
}

// How many days in a row went unpaid just before the conversion.
pub fn Support.lapsed_days(self, history: History) -> Count {
  claim every lot: Text {
    if @knows(history, lot) { has_lapsed_for(@records, lot, @term.start(), result) }
  }

  @term.start() - @lapse_start(history)
}

// Whether support was bought for the eve of the conversion, or for any later day.
pub fn Support.is_running(self, history: History) -> Bool {
  claim every lot: Text {
    if @knows(history, lot) { result == has_support(@records, lot, @term.start()) }
  }

  @prepaid(history).any(period => period.end() >= @term.start())
}

// The first of the unpaid days that run up to the conversion, or the conversion if there are none.
fn Support.lapse_start(self, history: History) -> DayNumber {
  spec prepaid = @prepaid(history)
  claim min(history.purchased, @term.start()) <= result <= @term.start()
  claim every day in result..@term.start() { times_in(prepaid, day) == 0 }
  claim result <= history.purchased or any period in prepaid { period.has(result - 1) }
  claim every lot: Text {
    if @knows(history, lot) {
      has_lapsed_for(@records, lot, @term.start(), @term.start() - result)
    }
  }

  var paid_until: Int = history.purchased
  for period in @prepaid(history) {
    if period.start() < @term.start() { paid_until = max(paid_until, period.end()) }
  }

  first = min(paid_until, @term.start())

  // The lapse goes no further back, since the day before was paid for or came before the purchase.
  prove first <= history.purchased or times_in(prepaid, first - 1) > 0

  first
}

fn Support.prepaid(self, history: History) -> List<Period> {
  claim every lot: Text {
    if @knows(history, lot) {
      every day: Int { times_in(result, day) == times_prepaid(@records, lot, day) }
    }
  } by {
    if @knows(history, lot) { pays_as_recorded(history, result, @records, lot) }
  }

  history.contracts.map(at => @contracts[at].period)
}

// A surrendered license has to be paid up to the conversion, when the subscription takes over. A
// kept one needs support of its own through the term. It isn't traded, so it owes nothing for a
// lapse before the conversion.
pub fn Support.settle(edit self, holding: Holding, history: History) {
  proved require @knows(history, holding.lot)
  claim @term == old @term and @records == old @records
  claim if succeeds {
    @settled.last() is some(added)
      and @settled == old @settled + [added]
      and added.pays_each_day_once(@records, @term)
      and added.credits_the_right_contracts(@records, @term)
      and added.lot == holding.lot
      and added.fate == holding.fate
      and added.licenses == holding.licenses
      and added.is_charged_at(holding.annual_support)
  }

  Holding { lot, fate, licenses, annual_support } = holding
  (start, end) = match fate {
    :surrendered => (@lapse_start(history), Int(@term.start()))
    :kept => (@term.start(), @term.end())
  }

  prepaid = @prepaid(history)
  days = align(prepaid, start, end)
  charges =
    days.unpaid.map(period => Charge { period, amount: prorate(annual_support, licenses, period) })

  prove every day: Int {
    charges.count(charge => charge.period.has(day)) == times_in(days.unpaid, day)
  }

  credits = credits_for(edit @prepayments, @contracts, history, days.unused, licenses)
  proof cover_the_same_days(credits, days.unused)
  settlement = Settlement { lot, fate, licenses, charges, credits }
  proof credits_as_recorded(settlement, days.unused, history, prepaid, @records, @term, start, end)
  @settled.push(settlement)
}

// Returns the settlements, with this bonus. No more can be made, since the bonuses come out of what
// all the credits have left.
pub fn Support.finish(take self, bonus_percent: Percent) -> List<Settlement> {
  claim are_raised(result, old @settled, bonus_percent)
  claim are_credited_with(bonus_percent, result, old @records)

  var settlements = take @settled
  add_bonuses(edit settlements, take @prepayments, bonus_percent)
  settlements
}

// Takes the unused days of this many licenses out of what was prepaid for each contract.
fn credits_for(
  edit prepayments: Map<Text, Prepayment>,
  contracts: [Contract],
  history: History,
  unused: [Unused],
  licenses: Quantity,
) -> List<Credit> {
  proved require have_distinct_ids(contracts), are_for(prepayments, contracts)
  claim are_for(prepayments, contracts)
  claim are_credits_for(result, unused, history, contracts)
  claim have_credited(prepayments, old prepayments, contracts, result, licenses)

  var credits = List<Credit>()
  for each in unused {
    invariant are_for(prepayments, contracts)

    contract = contracts[history.contracts[each.contract]]
    amount = prepayments[contract.id].credit(licenses * each.period.days())
    credits.push(Credit { contract: contract.id, period: each.period, amount })
  }

  credits
}
