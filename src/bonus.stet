// Adds a bonus to the credits for support that's handed back with a surrendered license.
import ./customer { Contract, Customer }
import ./pricing { Prepayment, bonus_on }
import ./support { Credit, Settlement, cents_credited, cents_in, is_credited_fairly }
import ./units { Percent, Quantity }

part claims/bonus

// A bonus stops at its credit's ceiling. Rounding can leave a credit a cent above that, so the
// ceilings alone wouldn't keep a contract's credits within its price. Its bonuses also come out of
// what its prepayment has left, in the order listed, so all the licenses have to be settled first.
pub fn add_bonuses(
  edit settlements: List<Settlement>,
  take prepayments: Map<Text, Prepayment>,
  percent: Percent,
) {
  spec plain = old settlements
  claim are_raised(settlements, plain, percent)
  claim every contract: Contract {
    if is_prepaid(contract, old prepayments) {
      stay_within_their_ceilings(settlements, plain, contract)
        and cents_credited(settlements, contract.id)
          == cents_credited(plain, contract.id)
            + min(cents_offered(plain, contract, percent), cents_left(old prepayments, contract.id))
    }
  }

  for at, edit settlement in settlements {
    // The settlements before this one have been raised, and the rest are as they were.
    invariant are_raised(settlements[..at], plain[..at], percent)
    invariant settlements[at..] == plain[at..]
    invariant every contract: Contract {
      if is_prepaid(contract, old prepayments) {
        had = cents_left(old prepayments, contract.id)
        given = min(cents_offered(plain[..at], contract, percent), had)
        is_prepaid(contract, prepayments)
          and stay_within_their_ceilings(settlements[..at], plain[..at], contract)
          and cents_credited(settlements[..at], contract.id)
            == cents_credited(plain[..at], contract.id) + given
          and cents_left(prepayments, contract.id) == had - given
      }
    }

    if settlement.fate is :surrendered {
      raise(edit settlement.credits, settlement.licenses, edit prepayments, percent)
    }
  }
}

fn raise(
  edit credits: List<Credit>,
  licenses: Quantity,
  edit prepayments: Map<Text, Prepayment>,
  percent: Percent,
) {
  spec plain = old credits
  claim have_bonuses(credits, plain, percent)
  claim are_paid_from(prepayments, old prepayments, credits, plain, licenses, percent)

  for at, edit credit in credits {
    invariant have_bonuses(credits[..at], plain[..at], percent)
    invariant are_paid_from(
      prepayments,
      old prepayments,
      credits[..at],
      plain[..at],
      licenses,
      percent,
    )

    edit prepayment = prepayments[credit.contract]
    offered = bonus_on(credit.amount, percent, prepayment.ceiling(licenses))
    credit.amount += prepayment.grant(offered)
  }
}
