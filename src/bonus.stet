// Adds a bonus to the credits for support that's handed back with a surrendered license.
import ./contracts { have_distinct_ids }
import ./customer { Contract }
import ./pricing { bonus_on, share_of }
import ./support { Credit, Settlement, cents_credited, cents_in }
import ./units { Percent, Price, Quantity }

part claims/bonus

// A bonus stops at its credit's *ceiling*, which is what the contract cost for just those licenses.
//
// Rounding can leave a credit a cent above its ceiling, so that alone wouldn't keep a contract's
// credits within its price. Its bonuses also come out of what's `uncredited` of that, in the order
// listed. That's only known once all the licenses have been settled.
pub fn add_bonuses(
  edit settlements: List<Settlement>,
  contracts: [Contract],
  take uncredited: Map<Text, Price>,
  percent: Percent,
) {
  spec plain = old settlements
  proved require have_distinct_ids(contracts)
  claim are_raised(settlements, plain, percent)
  claim every contract in contracts { stay_within_their_cost(settlements, plain, contract) }
  claim every contract in contracts {
    cents_credited(settlements, contract.id)
      == cents_credited(plain, contract.id)
        + min(cents_offered(plain, contract, percent), cents_left(old uncredited, contract.id))
  }

  by_id: Map<Text, Contract> = Map.of(contracts, contract => (contract.id, contract))
  for at, edit settlement in settlements {
    // The settlements before this one have been raised, and the rest are as they were.
    invariant are_raised(settlements[..at], plain[..at], percent)
    invariant settlements[at..] == plain[at..]
    invariant every _, contract in by_id {
      stay_within_their_cost(settlements[..at], plain[..at], contract)
    }

    invariant every id, contract in by_id {
      given = min(cents_offered(plain[..at], contract, percent), cents_left(old uncredited, id))
      cents_credited(settlements[..at], id) == cents_credited(plain[..at], id) + given
        and cents_left(uncredited, id) == cents_left(old uncredited, id) - given
    }

    if settlement.fate is :surrendered {
      raise(edit settlement.credits, settlement.licenses, by_id, edit uncredited, percent)
    }
  }
}

fn raise(
  edit credits: List<Credit>,
  licenses: Quantity,
  contracts: Map<Text, Contract>,
  edit uncredited: Map<Text, Price>,
  percent: Percent,
) {
  spec plain = old credits
  proved require every id, contract in contracts { contract.id == id }
  claim have_bonuses(credits, plain, percent)
  claim every _, contract in contracts { are_within_cost(credits, plain, licenses, contract) }
  claim every id, contract in contracts {
    given =
      min(cents_offered_on(plain, licenses, contract, percent), cents_left(old uncredited, id))
    cents_in(credits, id) == cents_in(plain, id) + given
      and cents_left(uncredited, id) == cents_left(old uncredited, id) - given
  }

  for at, edit credit in credits {
    invariant have_bonuses(credits[..at], plain[..at], percent)
    invariant every _, contract in contracts {
      are_within_cost(credits[..at], plain[..at], licenses, contract)
    }

    invariant every id, contract in contracts {
      offered = cents_offered_on(plain[..at], licenses, contract, percent)
      given = min(offered, cents_left(old uncredited, id))
      cents_in(credits[..at], id) == cents_in(plain[..at], id) + given
        and cents_left(uncredited, id) == cents_left(old uncredited, id) - given
    }

    Contract { paid, quantity, .. } = contracts[credit.contract]
    ceiling = share_of(paid, licenses, quantity)
    bonus = min(bonus_on(credit.amount, percent, ceiling), uncredited[credit.contract])
    credit.amount += bonus
    uncredited[credit.contract] -= bonus
  }
}
