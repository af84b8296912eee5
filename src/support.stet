// Settles the support of old licenses, so that it all comes up for renewal on one date.
import time { DayNumber }
import ./alignment {
  Unused, align, are_own_days, are_spare_days, has_every_overlap, times_credited, times_in,
}
import ./contracts { History, comes_before, have_distinct_ids }
import ./customer { Contract, Customer }
import ./lineage { distance, has_lapsed_for, has_support, is_covered, is_lapsed, times_prepaid }
import ./period { Period }
import ./pricing { Prepayment, prorate }
import ./problem { Problem }
import ./sums { count_by_positions }
import ./units { Count, Name, Price, Quantity }

part proofs/support

pub type Fate = surrendered | kept

// The live licenses of one lot that share a fate. `annual_support` is the price for one of them.
pub data Holding { lot: Name, fate: Fate, licenses: Quantity, annual_support: Price }

pub data Settlement {
  lot: Name,
  fate: Fate,
  licenses: Quantity,
  charges: List<Charge>,
  credits: List<Credit>,
}

pub data Charge { period: Period, amount: Price }
pub data Credit { contract: Name, period: Period, amount: Price }

// One customer's support. The term runs from the conversion date to the day before renewal.
pub type Support {
  pub readonly term: Period,
  pub readonly contracts: List<Contract>,
  prepayments: List<Prepayment>,  // One for each contract.
  pub readonly records: ProofOnly<Customer>,
  pub readonly settled: ProofOnly<List<Settlement>> = proof_only([]),
}
  claim @contracts == @records.contracts and have_distinct_ids(@contracts)
  claim are_for(@prepayments, @contracts)
  claim every at, contract in @contracts {
    @prepayments.get(at) is some(prepayment)
      and prepayment.credited.units == cents_credited(@settled, contract.id)
      and prepayment.credited_days == days_credited(@settled, contract.id)
  }

pub fn Support.new(customer: Customer, term: Period) -> Support {
  proved require have_distinct_ids(customer.contracts)
  claim if succeeds {
    result.term == term and result.records == customer and result.settled == []
  }

  prepayments = customer.contracts.map(contract => {
    license_days = contract.quantity.checked_mul(contract.period.days())
      else fail Problem.too_large("contract {contract.id}")
    Prepayment(contract.paid, license_days)
  })

  Support { term, contracts: customer.contracts, prepayments, records: proof_only(customer) }
}

// Whether this is the history of one of the customer's lots.
pub spec fn Support.knows(self, history: History, lot: Str) -> Bool {
  history.is_of(@records, @contracts, lot)
}

// How many days in a row went unpaid just before the conversion.
pub fn Support.lapsed_days(self, history: History) -> Count {
  claim every lot: Text {
    if @knows(history, lot) { has_lapsed_for(@records, lot, @term.start(), result) }
  }

  @term.start() - @lapse_start(history)
}

// Whether support was bought for the eve of the conversion, or for any later day.
pub fn Support.is_running(self, history: History) -> Bool {
  claim every lot: Text {
    if @knows(history, lot) { result == has_support(@records, lot, @term.start()) }
  }

  @prepaid(history).any(period => period.end() >= @term.start())
}

// The first of the unpaid days that run up to the conversion, or the conversion if there are none.
fn Support.lapse_start(self, history: History) -> DayNumber {
  spec prepaid = @prepaid(history)
  claim min(history.purchased, @term.start()) <= result <= @term.start()
  claim every day in result..@term.start() { times_in(prepaid, day) == 0 }
  claim result <= history.purchased or any period in prepaid { period.has(result - 1) }
  claim every lot: Text {
    if @knows(history, lot) {
      has_lapsed_for(@records, lot, @term.start(), @term.start() - result)
    }
  }

  var paid_until: Int = history.purchased
  for period in @prepaid(history) {
    if period.start() < @term.start() { paid_until = max(paid_until, period.end()) }
  }

  first = min(paid_until, @term.start())

  // The lapse goes no further back, since the day before was paid for or came before the purchase.
  prove first <= history.purchased or times_in(prepaid, first - 1) > 0

  first
}

fn Support.prepaid(self, history: History) -> List<Period> {
  claim every lot: Text {
    if @knows(history, lot) {
      every day: Int { times_in(result, day) == times_prepaid(@records, lot, day) }
    }
  } by {
    if @knows(history, lot) { pays_as_recorded(history, result, @records, lot) }
  }

  history.contracts.map(at => @contracts[at].period)
}

// A surrendered license has to be paid up to the conversion, when the subscription takes over. A
// kept one needs support of its own through the term. It isn't traded, so it owes nothing for a
// lapse before the conversion.
pub fn Support.settle(edit self, holding: Holding, history: History) -> Settlement {
  proved require @knows(history, holding.lot)
  claim @term == old @term and @records == old @records
  claim if succeeds { @settled == old @settled + [result] }
  claim if succeeds { result.pays_each_day_once(@records, @term) }
  claim if succeeds { result.credits_the_right_contracts(@records, @term) }
  claim if succeeds {
    result.lot == holding.lot
      and result.fate == holding.fate
      and result.licenses == holding.licenses
      and result.is_charged_at(holding.annual_support)
  }

  Holding { lot, fate, licenses, annual_support } = holding
  (start, end) = match fate {
    :surrendered => (@lapse_start(history), Int(@term.start()))
    :kept => (@term.start(), @term.end())
  }

  prepaid = @prepaid(history)
  days = align(prepaid, start, end)
  charges =
    days.unpaid.map(period => Charge { period, amount: prorate(annual_support, licenses, period) })

  prove every day: Int {
    charges.count(charge => charge.period.has(day)) == times_in(days.unpaid, day)
  }

  credits = credits_for(edit @prepayments, @contracts, history, days.unused, licenses)
  proof cover_the_same_days(credits, days.unused)
  settlement = Settlement { lot, fate, licenses, charges, credits }
  proof credits_as_recorded(settlement, days.unused, history, prepaid, @records, @term, start, end)
  @settled = proof_only(@settled + [settlement])
  settlement
}

// What's left of each contract's price after the credits so far, by the contract's id.
pub fn Support.uncredited(self) -> Map<Text, Price> {
  claim every contract in @contracts {
    result.get(contract.id)?.units == contract.paid.units - cents_credited(@settled, contract.id)
  }

  var left = Map<Text, Price>()
  for at, contract in @contracts {
    left[contract.id] = contract.paid - @prepayments[at].credited
  }

  left
}

// Takes the unused days of this many licenses out of what was prepaid for each contract.
fn credits_for(
  edit prepayments: List<Prepayment>,
  contracts: [Contract],
  history: History,
  unused: [Unused],
  licenses: Quantity,
) -> List<Credit> {
  proved require have_distinct_ids(contracts), are_for(prepayments, contracts)
  claim are_for(prepayments, contracts)
  claim are_credits_for(result, unused, history, contracts)
  claim have_credited(prepayments, old prepayments, contracts, result, licenses)

  var credits = List<Credit>()
  for each in unused {
    invariant are_for(prepayments, contracts)

    at = history.contracts[each.contract]
    amount = prepayments[at].credit(licenses * each.period.days())
    credits.push(Credit { contract: contracts[at].id, period: each.period, amount })
  }

  credits
}

// A contract's credits add up to the share of its price that their license days are of all that it
// bought, rounded down. That's never more than was paid.
pub spec fn is_credited_fairly(contract: Contract, settlements: [Settlement]) -> Bool {
  cents = cents_credited(settlements, contract.id)
  days = days_credited(settlements, contract.id)
  bought = contract.quantity * contract.period.days()
  cents <= contract.paid.units and days <= bought and cents == contract.paid.units * days / bought
}

pub spec fn cents_credited(settlements: [Settlement], contract: Str) -> Int {
  settlements.sum(each => cents_in(each.credits, contract))
}

spec fn days_credited(settlements: [Settlement], contract: Str) -> Int {
  settlements.sum(each => license_days_in(each.credits, contract, each.licenses))
}

pub spec fn cents_in(credits: [Credit], contract: Str) -> Int {
  credits.sum(each => if each.contract == contract { each.amount.units } else { 0 })
}

spec fn license_days_in(credits: [Credit], contract: Str, licenses: Int) -> Int {
  credits.sum(each => if each.contract == contract { licenses * each.period.days() } else { 0 })
}

// Each day of the term, and of a surrendered license's lapse, ends up paid for once, and no later
// day does. Earlier days are left alone, and nobody is billed for a day that they've already paid
// for.
internal spec fn Settlement.pays_each_day_once(self, customer: Customer, term: Period) -> Bool {
  every day: Int {
    prepaid = times_prepaid(customer, @lot, day)
    subscribed = Int(@fate is :surrendered and term.has(day))
    charged = @times_charged(day)
    credited = @credits.count(credit => credit.period.has(day))
    (prepaid == 0 or charged == 0)
      and if day >= term.start()
          or (@fate is :surrendered and is_lapsed(customer, @lot, term.start(), day)) {
            prepaid + subscribed + charged - credited == Int(day < term.end())
          } else {
            charged == 0 and credited == 0
          }
  }
}

// Each credit goes to a contract that paid for these licenses on those days, and none gets a day
// twice. They're listed by contract, in the order that says which one stays, and then by date.
internal spec fn Settlement.credits_the_right_contracts(
  self,
  customer: Customer,
  term: Period,
) -> Bool {
  every credit in @credits {
    any at in 0..customer.contracts.size { @is_due_to(credit, customer, at, term) }
  }
    and every at, credit in @credits {
      every earlier in @credits[..at] {
        earlier.contract != credit.contract or earlier.period.end() <= credit.period.start()
      }
    }
    and @lists_credits_by_contract(customer)
    and (@fate is :surrendered or @credits_the_superseded(customer, term))
}

spec fn Settlement.lists_credits_by_contract(self, customer: Customer) -> Bool {
  every b in 0..@credits.size {
    every a in 0..b {
      one = position_of(customer, @credits[a].contract)
      other = position_of(customer, @credits[b].contract)
      one == other or comes_before(customer, customer.contracts, @lot, one, other)
    }
  }
}

spec fn position_of(customer: Customer, contract: Str) -> Int {
  customer.contracts.find_where(each => each.id == contract) else customer.contracts.size
}

// No day of the term stays paid for by an older lot's contract when a later lot's paid for it too.
spec fn Settlement.credits_the_superseded(self, customer: Customer, term: Period) -> Bool {
  every older in customer.contracts {
    every day in term.start()..term.end() {
      if is_superseded(customer, @lot, older, day) {
        any credit in @credits { credit.contract == older.id and credit.period.has(day) }
      }
    }
  }
}

spec fn is_superseded(customer: Customer, lot: Str, older: Contract, day: Int) -> Bool {
  is_covered(customer, lot, older) and older.period.has(day) and any later in customer.contracts {
    is_covered(customer, lot, later)
      and later.period.has(day)
      and distance(customer, lot, later.lot) < distance(customer, lot, older.lot)
  }
}

// A kept license gets a day of the term back only from a contract that another comes before.
spec fn Settlement.is_due_to(
  self,
  credit: Credit,
  customer: Customer,
  at: Int,
  term: Period,
) -> Bool {
  contract = customer.contracts.get(at) else return false
  contract.id == credit.contract
    and is_covered(customer, @lot, contract)
    and contract.period.start() <= credit.period.start()
    and credit.period.end() <= contract.period.end()
    and if @fate is :kept {
      every day in credit.period.start()..min(credit.period.end(), term.end()) {
        is_paid_earlier(customer, @lot, at, day)
      }
    }
}

spec fn is_paid_earlier(customer: Customer, lot: Str, at: Int, day: Int) -> Bool {
  any other, contract in customer.contracts {
    is_covered(customer, lot, contract)
      and contract.period.has(day)
      and comes_before(customer, customer.contracts, lot, other, at)
  }
}

internal spec fn Settlement.is_charged_at(self, annual: Price) -> Bool {
  every charge in @charges {
    prorate(annual, @licenses, charge.period) returns amount and charge.amount == amount
  }
}

spec fn Settlement.times_charged(self, day: Int) -> Int {
  @charges.count(charge => charge.period.has(day))
}
