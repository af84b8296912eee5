// Adds a bonus to the credits for support that's handed back with a surrendered license.
import ./pricing { bonus_on }
import ./support { Credit, Settlement }
import ./units { Percent, Price }

// No contract is credited for more than was paid, so its bonuses come out of what's `uncredited` of
// its price, in the order listed. That's only known once all the licenses have been settled.
pub fn add_bonuses(
  edit settlements: List<Settlement>,
  take uncredited: Map<Text, Price>,
  percent: Percent,
) {
  for edit settlement in settlements {
    if settlement.fate is :surrendered { raise(edit settlement.credits, edit uncredited, percent) }
  }
}

fn raise(edit credits: List<Credit>, edit uncredited: Map<Text, Price>, percent: Percent) {
  for edit credit in credits {
    bonus = min(bonus_on(credit.amount, percent), uncredited[credit.contract])
    credit.amount += bonus
    uncredited[credit.contract] -= bonus
  }
}
