// Defines the terms of the claims about the bonus.
part of bonus

// The credits are fair ones that have then been raised. A contract gets all its bonuses, each in
// full or up to its credit's ceiling, or else exactly its price.
pub spec fn are_credited_with(percent: Percent, support: [Settlement], customer: Customer) -> Bool {
  any plain: List<Settlement> {
    are_raised(support, plain, percent) and every contract in customer.contracts {
      in_full = cents_credited(plain, contract.id) + cents_offered(plain, contract, percent)
      is_credited_fairly(contract, plain)
        and stay_within_their_ceilings(support, plain, contract)
        and cents_credited(support, contract.id) == min(in_full, contract.paid.units)
    }
  }
}

// Nothing differs but the amounts of surrendered licenses' credits.
pub spec fn are_raised(raised: [Settlement], plain: [Settlement], percent: Percent) -> Bool {
  raised.size == plain.size and every at, each in raised {
    each.lot == plain[at].lot
      and each.fate == plain[at].fate
      and each.licenses == plain[at].licenses
      and each.charges == plain[at].charges
      and have_bonuses(each.credits, plain[at].credits, percent)
      and (each.fate is :surrendered or each.credits == plain[at].credits)
  }
}

// Each credit is for the same contract and days. None is lowered, or gets more than its full bonus.
spec fn have_bonuses(raised: [Credit], plain: [Credit], percent: Percent) -> Bool {
  raised.size == plain.size and every at, each in raised {
    each.contract == plain[at].contract
      and each.period == plain[at].period
      and 0 <= each.amount.units - plain[at].amount.units <= full_bonus(plain[at], percent)
  }
}

// No credit that was raised has come to more than its ceiling.
pub spec fn stay_within_their_ceilings(
  raised: [Settlement],
  plain: [Settlement],
  contract: Contract,
) -> Bool {
  raised.size == plain.size and every at, each in raised {
    are_within_ceiling(each.credits, plain[at].credits, each.licenses, contract)
  }
}

spec fn are_within_ceiling(
  raised: [Credit],
  plain: [Credit],
  licenses: Int,
  contract: Contract,
) -> Bool {
  raised.size == plain.size and every at, each in raised {
    if each.contract == contract.id and each.amount > plain[at].amount {
      each.amount.units * contract.quantity <= contract.paid.units * licenses
    }
  }
}

spec fn full_bonus(credit: Credit, percent: Percent) -> Int {
  claim result >= 0

  credit.amount.units * percent.units / 10_000
}

// What a contract's bonuses would add up to, if only their credits' ceilings limited them.
pub spec fn cents_offered(plain: [Settlement], contract: Contract, percent: Percent) -> Int {
  plain.sum(each => match each.fate {
    :surrendered => cents_offered_on(each.credits, each.licenses, contract, percent)
    :kept => 0
  })
}

spec fn cents_offered_on(
  credits: [Credit],
  licenses: Int,
  contract: Contract,
  percent: Percent,
) -> Int {
  claim result >= 0

  ceiling = contract.paid.units * licenses / contract.quantity
  credits.sum(each => {
    is_below = each.contract == contract.id and each.amount.units < ceiling
    if is_below { min(full_bonus(each, percent), ceiling - each.amount.units) } else { 0 }
  })
}

// Each contract's credits got their bonuses, as far as their ceilings and its prepayment allowed.
spec fn are_paid_from(
  now: Map<Text, Prepayment>,
  before: Map<Text, Prepayment>,
  raised: [Credit],
  plain: [Credit],
  licenses: Int,
  percent: Percent,
) -> Bool {
  every contract: Contract {
    if is_prepaid(contract, before) {
      had = cents_left(before, contract.id)
      given = min(cents_offered_on(plain, licenses, contract, percent), had)
      is_prepaid(contract, now)
        and are_within_ceiling(raised, plain, licenses, contract)
        and cents_in(raised, contract.id) == cents_in(plain, contract.id) + given
        and cents_left(now, contract.id) == had - given
    }
  }
}

pub spec fn is_prepaid(contract: Contract, prepayments: Map<Text, Prepayment>) -> Bool {
  prepayments.get(contract.id) is some(prepayment)
    and prepayment.paid == contract.paid
    and prepayment.licenses == contract.quantity
}

spec fn cents_left(prepayments: Map<Text, Prepayment>, contract: Str) -> Int {
  prepayment = prepayments.get(contract) else return 0
  prepayment.paid.units - prepayment.credited.units - prepayment.bonuses.units
}
