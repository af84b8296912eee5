// Defines the terms of the claims about the bonus.
part of bonus

// Nothing differs but the amounts of surrendered licenses' credits.
pub spec fn are_raised(raised: [Settlement], plain: [Settlement], percent: Percent) -> Bool {
  raised.size == plain.size and every at, each in raised {
    each.lot == plain[at].lot
      and each.fate == plain[at].fate
      and each.licenses == plain[at].licenses
      and each.charges == plain[at].charges
      and have_bonuses(each.credits, plain[at].credits, percent)
      and (each.fate is :surrendered or each.credits == plain[at].credits)
  }
}

// Each credit is for the same contract and days. None is lowered, or gets more than its full bonus.
spec fn have_bonuses(raised: [Credit], plain: [Credit], percent: Percent) -> Bool {
  raised.size == plain.size and every at, each in raised {
    each.contract == plain[at].contract
      and each.period == plain[at].period
      and 0 <= each.amount.units - plain[at].amount.units <= full_bonus(plain[at], percent)
  }
}

// No credit that was raised has come to more than its contract cost for its own licenses.
pub spec fn stay_within_their_cost(
  raised: [Settlement],
  plain: [Settlement],
  contract: Contract,
) -> Bool {
  raised.size == plain.size and every at, each in raised {
    are_within_cost(each.credits, plain[at].credits, each.licenses, contract)
  }
}

spec fn are_within_cost(
  raised: [Credit],
  plain: [Credit],
  licenses: Int,
  contract: Contract,
) -> Bool {
  raised.size == plain.size and every at, each in raised {
    if each.contract == contract.id and each.amount > plain[at].amount {
      each.amount.units * contract.quantity <= contract.paid.units * licenses
    }
  }
}

spec fn full_bonus(credit: Credit, percent: Percent) -> Int {
  claim result >= 0

  credit.amount.units * percent.units / 10_000
}

// What a contract's bonuses would add up to, if only their credits' ceilings limited them.
pub spec fn cents_offered(plain: [Settlement], contract: Contract, percent: Percent) -> Int {
  plain.sum(each => match each.fate {
    :surrendered => cents_offered_on(each.credits, each.licenses, contract, percent)
    :kept => 0
  })
}

spec fn cents_offered_on(
  credits: [Credit],
  licenses: Int,
  contract: Contract,
  percent: Percent,
) -> Int {
  claim result >= 0

  ceiling = contract.paid.units * licenses / contract.quantity
  credits.sum(each => {
    is_below = each.contract == contract.id and each.amount.units < ceiling
    if is_below { min(full_bonus(each, percent), ceiling - each.amount.units) } else { 0 }
  })
}

spec fn cents_left(uncredited: Map<Text, Price>, contract: Str) -> Int {
  uncredited.get(contract)?.units else 0
}
