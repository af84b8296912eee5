// Adds a bonus to the credits for support that's handed back with a surrendered license.
import ./customer { Contract }
import ./pricing { bonus_on }
import ./support { Credit, Settlement, cents_credited, cents_in }
import ./units { Percent, Price }

// No contract is credited for more than was paid, so its bonuses come out of what's `uncredited` of
// its price, in the order listed. That's only known once all the licenses have been settled.
pub fn add_bonuses(
  edit settlements: List<Settlement>,
  take uncredited: Map<Text, Price>,
  percent: Percent,
) {
  spec plain = old settlements
  claim are_raised(settlements, plain, percent)
  claim every id: Text {
    cents_credited(settlements, id)
      == cents_credited(plain, id)
        + min(cents_offered(plain, id, percent), cents_left(old uncredited, id))
  }

  for at, edit settlement in settlements {
    // The settlements before this one have been raised, and the rest are as they were.
    invariant are_raised(settlements[..at], plain[..at], percent)
    invariant settlements[at..] == plain[at..]
    invariant every id: Text {
      given = min(cents_offered(plain[..at], id, percent), cents_left(old uncredited, id))
      cents_credited(settlements[..at], id) == cents_credited(plain[..at], id) + given
        and cents_left(uncredited, id) == cents_left(old uncredited, id) - given
    }

    if settlement.fate is :surrendered { raise(edit settlement.credits, edit uncredited, percent) }
  }
}

fn raise(edit credits: List<Credit>, edit uncredited: Map<Text, Price>, percent: Percent) {
  spec plain = old credits
  claim have_bonuses(credits, plain, percent)
  claim every id: Text {
    given = min(cents_offered_on(plain, id, percent), cents_left(old uncredited, id))
    cents_in(credits, id) == cents_in(plain, id) + given
      and cents_left(uncredited, id) == cents_left(old uncredited, id) - given
  }

  for at, edit credit in credits {
    invariant have_bonuses(credits[..at], plain[..at], percent)
    invariant every id: Text {
      given = min(cents_offered_on(plain[..at], id, percent), cents_left(old uncredited, id))
      cents_in(credits[..at], id) == cents_in(plain[..at], id) + given
        and cents_left(uncredited, id) == cents_left(old uncredited, id) - given
    }

    bonus = min(bonus_on(credit.amount, percent), uncredited[credit.contract])
    credit.amount += bonus
    uncredited[credit.contract] -= bonus
  }
}

// Nothing differs but the amounts of surrendered licenses' credits.
pub spec fn are_raised(raised: [Settlement], plain: [Settlement], percent: Percent) -> Bool {
  raised.size == plain.size and every at, each in raised {
    each.lot == plain[at].lot
      and each.fate == plain[at].fate
      and each.licenses == plain[at].licenses
      and each.charges == plain[at].charges
      and have_bonuses(each.credits, plain[at].credits, percent)
      and (each.fate is :surrendered or each.credits == plain[at].credits)
  }
}

// Each credit is for the same contract and days. None is lowered, or gets more than its full bonus.
spec fn have_bonuses(raised: [Credit], plain: [Credit], percent: Percent) -> Bool {
  raised.size == plain.size and every at, each in raised {
    each.contract == plain[at].contract
      and each.period == plain[at].period
      and 0 <= each.amount.units - plain[at].amount.units <= full_bonus(plain[at], percent)
  }
}

// No credit that was raised has come to more than its contract cost for its own licenses.
pub spec fn stay_within_their_cost(
  raised: [Settlement],
  plain: [Settlement],
  contract: Contract,
) -> Bool {
  raised.size == plain.size and every at, each in raised {
    are_within_cost(each.credits, plain[at].credits, each.licenses, contract)
  }
}

spec fn are_within_cost(
  raised: [Credit],
  plain: [Credit],
  licenses: Int,
  contract: Contract,
) -> Bool {
  raised.size == plain.size and every at, each in raised {
    if each.contract == contract.id and each.amount > plain[at].amount {
      each.amount.units * contract.quantity <= contract.paid.units * licenses
    }
  }
}

spec fn full_bonus(credit: Credit, percent: Percent) -> Int {
  claim result >= 0

  credit.amount.units * percent.units / 10_000
}

// What a contract's bonuses would add up to, if its price were no limit.
pub spec fn cents_offered(plain: [Settlement], contract: Str, percent: Percent) -> Int {
  plain.sum(each => {
    if each.fate is :surrendered { cents_offered_on(each.credits, contract, percent) } else { 0 }
  })
}

spec fn cents_offered_on(credits: [Credit], contract: Str, percent: Percent) -> Int {
  claim result >= 0

  credits.sum(each => if each.contract == contract { full_bonus(each, percent) } else { 0 })
}

spec fn cents_left(uncredited: Map<Text, Price>, contract: Str) -> Int {
  uncredited.get(contract)?.units else 0
}
