// Defines the terms of the claims about settling support.
part of support

// Whether this is the history of one of the customer's lots.
pub spec fn Support.knows(self, history: History, lot: Str) -> Bool {
  history.is_of(@records, @contracts, lot)
}

// A contract's credits add up to the share of its price that their license days are of all that it
// bought, rounded down. That's never more than was paid.
pub spec fn is_credited_fairly(contract: Contract, settlements: [Settlement]) -> Bool {
  cents = cents_credited(settlements, contract.id)
  days = days_credited(settlements, contract.id)
  bought = contract.quantity * contract.period.days()
  cents <= contract.paid.units and days <= bought and cents == contract.paid.units * days / bought
}

pub spec fn cents_credited(settlements: [Settlement], contract: Str) -> Int {
  settlements.sum(each => cents_in(each.credits, contract))
}

spec fn days_credited(settlements: [Settlement], contract: Str) -> Int {
  settlements.sum(each => license_days_in(each.credits, contract, each.licenses))
}

pub spec fn cents_in(credits: [Credit], contract: Str) -> Int {
  credits.sum(each => if each.contract == contract { each.amount.units } else { 0 })
}

spec fn license_days_in(credits: [Credit], contract: Str, licenses: Int) -> Int {
  credits.sum(each => if each.contract == contract { licenses * each.period.days() } else { 0 })
}

// Each day of the term, and of a surrendered license's lapse, ends up paid for once, and no later
// day does. Earlier days are left alone, and nobody is billed for a day that they've already paid
// for.
internal spec fn Settlement.pays_each_day_once(self, customer: Customer, term: Period) -> Bool {
  every day: Int {
    prepaid = times_prepaid(customer, @lot, day)
    subscribed = Int(@fate is :surrendered and term.has(day))
    charged = @times_charged(day)
    credited = @credits.count(credit => credit.period.has(day))
    (prepaid == 0 or charged == 0)
      and if day >= term.start()
          or (@fate is :surrendered and is_lapsed(customer, @lot, term.start(), day)) {
            prepaid + subscribed + charged - credited == Int(day < term.end())
          } else {
            charged == 0 and credited == 0
          }
  }
}

// Each credit goes to a contract that paid for these licenses on those days, and none gets a day
// twice. They're listed by contract, in the order that says which one stays, and then by date.
internal spec fn Settlement.credits_the_right_contracts(
  self,
  customer: Customer,
  term: Period,
) -> Bool {
  every credit in @credits {
    any at in 0..customer.contracts.size { @is_due_to(credit, customer, at, term) }
  }
    and every at, credit in @credits {
      every earlier in @credits[..at] {
        earlier.contract != credit.contract or earlier.period.end() <= credit.period.start()
      }
    }
    and @lists_credits_by_contract(customer)
    and (@fate is :surrendered or @credits_the_superseded(customer, term))
}

spec fn Settlement.lists_credits_by_contract(self, customer: Customer) -> Bool {
  every b in 0..@credits.size {
    every a in 0..b {
      one = position_of(customer, @credits[a].contract)
      other = position_of(customer, @credits[b].contract)
      one == other or comes_before(customer, customer.contracts, @lot, one, other)
    }
  }
}

spec fn position_of(customer: Customer, contract: Str) -> Int {
  customer.contracts.find_where(each => each.id == contract) else customer.contracts.size
}

// No day of the term stays paid for by an older lot's contract when a later lot's paid for it too.
spec fn Settlement.credits_the_superseded(self, customer: Customer, term: Period) -> Bool {
  every older in customer.contracts {
    every day in term.start()..term.end() {
      if is_superseded(customer, @lot, older, day) {
        any credit in @credits { credit.contract == older.id and credit.period.has(day) }
      }
    }
  }
}

spec fn is_superseded(customer: Customer, lot: Str, older: Contract, day: Int) -> Bool {
  is_covered(customer, lot, older) and older.period.has(day) and any later in customer.contracts {
    is_covered(customer, lot, later)
      and later.period.has(day)
      and distance(customer, lot, later.lot) < distance(customer, lot, older.lot)
  }
}

// A kept license gets a day of the term back only from a contract that another comes before.
spec fn Settlement.is_due_to(
  self,
  credit: Credit,
  customer: Customer,
  at: Int,
  term: Period,
) -> Bool {
  contract = customer.contracts.get(at) else return false
  contract.id == credit.contract
    and is_covered(customer, @lot, contract)
    and contract.period.start() <= credit.period.start()
    and credit.period.end() <= contract.period.end()
    and if @fate is :kept {
      every day in credit.period.start()..min(credit.period.end(), term.end()) {
        is_paid_earlier(customer, @lot, at, day)
      }
    }
}

spec fn is_paid_earlier(customer: Customer, lot: Str, at: Int, day: Int) -> Bool {
  any other, contract in customer.contracts {
    is_covered(customer, lot, contract)
      and contract.period.has(day)
      and comes_before(customer, customer.contracts, lot, other, at)
  }
}

internal spec fn Settlement.is_charged_at(self, annual: Price) -> Bool {
  every charge in @charges {
    prorate(annual, @licenses, charge.period) returns amount and charge.amount == amount
  }
}

spec fn Settlement.times_charged(self, day: Int) -> Int {
  @charges.count(charge => charge.period.has(day))
}
