part of support

// A history's periods pay for each day as often as the records say.
proof fn pays_as_recorded(history: History, prepaid: [Period], customer: Customer, lot: Str) {
  require history.is_of(customer, customer.contracts, lot)
  require prepaid == history.contracts.map(at => customer.contracts[at].period)
  claim every day: Int { times_in(prepaid, day) == times_prepaid(customer, lot, day) } by {
    count_by_positions(
      history.contracts,
      customer.contracts,
      each => is_covered(customer, lot, each),
      each => each.period.has(day),
    )
  }
}

spec fn are_for(prepayments: Map<Text, Prepayment>, contracts: [Contract]) -> Bool {
  every contract in contracts {
    prepayments.get(contract.id) is some(prepayment)
      and prepayment.paid == contract.paid
      and prepayment.licenses == contract.quantity
      and prepayment.license_days == contract.quantity * contract.period.days()
      and prepayment.bonuses == 0
  }
}

spec fn are_credits_for(
  credits: [Credit],
  unused: [Unused],
  history: History,
  contracts: [Contract],
) -> Bool {
  credits.size == unused.size and every i, each in credits {
    each.period == unused[i].period
      and history.contracts.get(unused[i].contract) is some(at)
      and contracts.get(at)?.id == each.contract
  }
}

spec fn have_credited(
  now: Map<Text, Prepayment>,
  before: Map<Text, Prepayment>,
  contracts: [Contract],
  credits: [Credit],
  licenses: Int,
) -> Bool {
  every contract in contracts {
    now.get(contract.id) is some(after)
      and before.get(contract.id) is some(earlier)
      and after.credited.units == earlier.credited.units + cents_in(credits, contract.id)
      and after.credited_days
        == earlier.credited_days + license_days_in(credits, contract.id, licenses)
  }
}

proof fn cover_the_same_days(credits: [Credit], unused: [Unused]) {
  require credits.size == unused.size,
    every at, each in credits { each.period == unused[at].period }
  claim every day: Int {
    credits.count(each => each.period.has(day)) == times_credited(unused, day)
  }

  if credits.size > 0 {
    cover_the_same_days(credits[..credits.size - 1], unused[..unused.size - 1])
  }
}

proof fn credits_as_recorded(
  settlement: Settlement,
  unused: [Unused],
  history: History,
  prepaid: [Period],
  customer: Customer,
  term: Period,
  start: Int,
  end: Int,
) {
  require history.is_of(customer, customer.contracts, settlement.lot),
    have_distinct_ids(customer.contracts)
  require prepaid == history.contracts.map(at => customer.contracts[at].period)
  require are_own_days(unused, prepaid, start), are_spare_days(unused, prepaid, end)
  require are_credits_for(settlement.credits, unused, history, customer.contracts)
  require settlement.fate is :surrendered or (start == term.start() and end == term.end())
  require has_every_overlap(unused, prepaid, start, end)
  claim settlement.credits_the_right_contracts(customer, term)

  prove every i, at in history.contracts {
    every day: Int {
      if times_in(prepaid[..i], day) > 0 { is_paid_earlier(customer, settlement.lot, at, day) }
    }
  }

  prove every i, credit in settlement.credits {
    settlement.is_due_to(credit, customer, history.contracts[unused[i].contract], term)
  }

  if settlement.fate is :kept {
    prove every at, older in customer.contracts {
      every day in start..end {
        if is_superseded(customer, settlement.lot, older, day) {
          any credit in settlement.credits {
            credit.contract == older.id and credit.period.has(day)
          }
        }
      }
    } by {
      if is_superseded(customer, settlement.lot, older, day) {
        comes_after_another(history, prepaid, customer, settlement.lot, at, day)
      }
    }
  }
}

// A superseded contract is further on in the history than another that paid for the day.
proof fn comes_after_another(
  history: History,
  prepaid: [Period],
  customer: Customer,
  lot: Str,
  at: Int,
  day: Int,
) {
  require history.is_of(customer, customer.contracts, lot)
  require prepaid == history.contracts.map(each => customer.contracts[each].period)
  require 0 <= at < customer.contracts.size,
    is_superseded(customer, lot, customer.contracts[at], day)
  claim any i, each in history.contracts {
    each == at and prepaid[i].has(day) and times_in(prepaid[..i], day) > 0
  }
}

internal proof fn Settlement.settles_the_same_days_as(
  self,
  other: Settlement,
  customer: Customer,
  term: Period,
) {
  require @lot == other.lot, @fate == other.fate, @charges == other.charges
  require @credits.size == other.credits.size,
    every at, each in @credits {
      each.contract == other.credits[at].contract and each.period == other.credits[at].period
    }

  require other.pays_each_day_once(customer, term),
    other.credits_the_right_contracts(customer, term)
  claim @pays_each_day_once(customer, term)
  claim @credits_the_right_contracts(customer, term)
}
