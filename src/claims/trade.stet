// Defines the rules that `Trade.new` and `Quote.new` claim of licenses and installations.
part of trade

// Each of a lot's live licenses is either surrendered or kept, and no other is.
internal spec fn Trade.accounts_for(self, lots: [Lot]) -> Bool {
  @rights.size == lots.size and every at, right in @rights {
    right.lot == lots[at].id
      and right.product == lots[at].product
      and right.quantity == lots[at].quantity
      and right.surrendered + right.kept == lots[at].live
      and right.upgraded + right.surrendered + right.kept == right.quantity
  }
}

// Each installation is listed once, as covered or as a gap, with just the whole cores that it
// needs. One that's covered gets each of those once, from a share or by buying it.
internal spec fn Trade.places_each(self, installations: [Installation], terms: Terms) -> Bool {
  every id: Text {
    times_listed(@covered, @gaps, id) == installations.count(each => each.id == id)
  }
    and every covered in @covered {
      covered.shares.sum(share => share.cores.units)
          == (covered.cores - covered.bought_cores) * 1000
        and any installation in installations { is_need_of(covered.need(), installation, terms) }
    }
    and every gap in @gaps {
      any installation in installations { is_need_of(gap, installation, terms) }
    }
}

// An installation is a gap just if its edition isn't for sale, and its cores, with those of the
// ones that are covered before it, are more than all the live licenses of that edition convert to.
internal spec fn Trade.serves_in_order(
  self,
  installations: [Installation],
  terms: Terms,
  for_sale: Set<Text>,
) -> Bool {
  every at, each in installations {
    taken = installations[..at].sum(earlier => @served(earlier, each.edition, terms))
    fits = 1000 * (taken + cores_needed(each, terms)) <= @supply(each.edition)
    @is_gap(each.id) == not (fits or for_sale.has(each.edition))
  }
}

// An edition that's for sale has no gap, and no other has a bought core.
internal spec fn Trade.buys_only_in(self, for_sale: Set<Text>) -> Bool {
  every each in @covered { each.bought_cores == 0 or for_sale.has(each.edition) }
    and every gap in @gaps { not for_sale.has(gap.edition) }
}

// Nobody is left with a gap that their other licenses could have filled.
internal spec fn Trade.leaves_no_gap_that_fits(self) -> Bool {
  every gap in @gaps {
    1000 * (cores_of(@covered, gap.edition) + gap.cores) > @supply(gap.edition)
  }
}

// The whole cores of an edition that these installations have.
pub spec fn cores_of(covered: [Covered], edition: Str) -> Int {
  covered.sum(each => if each.edition == edition { each.cores } else { 0 })
}

// Those of them that come from licenses.
pub spec fn traded_cores(covered: [Covered], edition: Str) -> Int {
  covered.sum(each => if each.edition == edition { each.cores - each.bought_cores } else { 0 })
}

// What all the live licenses convert to in an edition, in thousandths of a core.
spec fn Trade.supply(self, edition: Str) -> Int { @rights.sum(right => right.supply(edition)) }

spec fn Right.supply(self, edition: Str) -> Int {
  if @conversion?.edition == edition { @worth(@surrendered + @kept) } else { 0 }
}

spec fn Trade.is_gap(self, id: Str) -> Bool { @gaps.any(gap => gap.installation == id) }

spec fn Trade.served(self, installation: Installation, edition: Str, terms: Terms) -> Int {
  is_served = installation.edition == edition and not @is_gap(installation.id)
  if is_served { cores_needed(installation, terms) } else { 0 }
}

// The cores that installations get from a lot are of its edition, and are paid for by its
// surrendered licenses. One license fewer wouldn't be enough.
internal spec fn Trade.is_backed_by_licenses(self) -> Bool {
  every right in @rights {
    @covered.sum(covered => taken_from(covered.shares, right.lot)) == right.cores_assigned.units
      and right.cores_assigned.units <= right.worth(right.surrendered)
      and (right.surrendered == 0
        or right.worth(right.surrendered - 1) < right.cores_assigned.units)
  }
    and every covered in @covered {
      every share in covered.shares {
        share.cores >= 0 and any right in @rights {
          right.lot == share.lot and right.conversion?.edition == covered.edition
        }
      }
    }
}

// The rules for choosing and drawing on licenses that depend on each lot's lapse.
internal spec fn Trade.chooses_by(self, lapsed_days: [Count], for_sale: Set<Text>) -> Bool {
  @spares_the_longer_lapses(lapsed_days, for_sale)
    and @surrenders_the_best_first(lapsed_days, for_sale)
    and @breaks_ties_by(lapsed_days, for_sale)
    and @draws_in_turn(lapsed_days)
}

// No license is surrendered if its edition's other surrendered licenses, with the kept ones that
// have a shorter lapse, could cover the traded cores.
spec fn Trade.spares_the_longer_lapses(self, lapsed_days: [Count], for_sale: Set<Text>) -> Bool {
  lapsed_days.size == @rights.size and every at, right in @rights {
    if right.surrendered > 0 and right.conversion is some(Conversion { edition, .. }) {
      on_hand = range_list(0, @rights.size).sum(lot => {
        @worth_on_hand(lot, lapsed_days[at], lapsed_days, edition, for_sale)
      })

      on_hand - right.worth(1) < 1000 * traded_cores(@covered, edition)
    }
  }
}

// What a lot could cover without another lapse of `days` or more being charged. In an edition
// that's for sale, its kept licenses count only if they're paid up, since a lapse may be passed
// over.
spec fn Trade.worth_on_hand(
  self,
  lot: Int,
  days: Int,
  lapsed_days: [Count],
  edition: Str,
  for_sale: Set<Text>,
) -> Int {
  right = @rights.get(lot) else return 0
  lapse = lapsed_days.get(lot) else return 0
  if right.conversion?.edition != edition { return 0 }
  could_stand_in = lapse < days and (lapse == 0 or not for_sale.has(edition))
  right.worth(right.surrendered) + if could_stand_in { right.worth(right.kept) } else { 0 }
}

spec fn paid_up_supply(rights: [Right], lapsed_days: [Count], at: Int, edition: Str) -> Int {
  right = rights.get(at) else return 0
  if lapsed_days.get(at) == 0 { right.supply(edition) } else { 0 }
}

spec fn lapsed_surrendered(rights: [Right], lapsed_days: [Count], at: Int, edition: Str) -> Int {
  right = rights.get(at) else return 0
  counts = lapsed_days.get(at) != 0 and right.conversion?.edition == edition
  if counts { right.worth(right.surrendered) } else { 0 }
}

// No license is surrendered while one of the same edition that's worth more is kept, unless the
// kept one has a longer lapse, or has any lapse in an edition that's for sale.
spec fn Trade.surrenders_the_best_first(self, lapsed_days: [Count], for_sale: Set<Text>) -> Bool {
  lapsed_days.size == @rights.size and every a, right in @rights {
    if right.surrendered > 0 and right.conversion is some(conversion) {
      every b, other in @rights {
        other.kept == 0
          or other.conversion?.edition != conversion.edition
          or other.worth(1) <= right.worth(1)
          or lapsed_days[b] > lapsed_days[a]
          or (lapsed_days[b] > 0 and for_sale.has(conversion.edition))
      }
    }
  }
}

// Of an edition's surrendered lots, only the last has cores that aren't used. That's the one that's
// worth least, then the most lapsed, and then the one that's listed last.
spec fn Trade.draws_in_turn(self, lapsed_days: [Count]) -> Bool {
  lapsed_days.size == @rights.size and every a, right in @rights {
    if right.surrendered > 0 and right.conversion is some(conversion) {
      every b, last in @rights {
        if last.unused(conversion.edition) > 0 and last.worth(1) >= right.worth(1) {
          last.worth(1) == right.worth(1)
            and (lapsed_days[a] < lapsed_days[b] or (lapsed_days[a] == lapsed_days[b] and a <= b))
        }
      }
    }
  }
}

// Of equally valuable licenses, the least lapsed go first, and then those that are listed first.
// But one whose lapse is weighed may have been passed over.
spec fn Trade.breaks_ties_by(self, lapsed_days: [Count], for_sale: Set<Text>) -> Bool {
  lapsed_days.size == @rights.size and every a, right in @rights {
    every b, other in @rights {
      if right.surrendered > 0 and other.kept > 0 and right.conversion == other.conversion {
        lapsed_days[a] < lapsed_days[b]
          or (lapsed_days[a] == lapsed_days[b] and a <= b)
          or (lapsed_days[b] > 0 and other.is_in(for_sale))
      }
    }
  }
}

spec fn Right.is_in(self, editions: Set<Text>) -> Bool {
  @conversion is some(conversion) and editions.has(conversion.edition)
}

// An edition's unused cores come to less than any license that's surrendered for it, so the
// customer couldn't have held that one back.
internal spec fn Trade.wastes_no_license(self) -> Bool {
  every right in @rights {
    if right.surrendered > 0 {
      right.conversion is some(conversion)
        and @rights.sum(each => each.unused(conversion.edition)) < right.worth(1)
    }
  }
}

// What the surrendered licenses are worth beyond the cores assigned, in thousandths of a core.
spec fn Right.unused(self, edition: Str) -> Int {
  if @conversion?.edition == edition { @worth(@surrendered) - @cores_assigned.units } else { 0 }
}

internal spec fn Right.follows(self, terms: Terms, lapsed_days: Int) -> Bool {
  is_offer(terms, @product, lapsed_days, @conversion, @obstacle)
}

// What this many of the lot's licenses convert to, in thousandths of a core.
spec fn Right.worth(self, licenses: Int) -> Int {
  if @conversion is some(conversion) { licenses * conversion.cores.units } else { 0 }
}

spec fn Covered.need(self) -> Need {
  Need { installation: @installation, edition: @edition, cores: @cores }
}

// The fewest whole cores that are both what the installation runs on and its edition's minimum.
spec fn cores_needed(installation: Installation, terms: Terms) -> Int {
  minimum = terms.edition(installation.edition)?.minimum_cores else 1
  max((installation.cores.units + 999) / 1000, minimum)
}

spec fn is_need_of(need: Need, installation: Installation, terms: Terms) -> Bool {
  need.installation == installation.id
    and need.edition == installation.edition
    and need.cores * 1000 >= installation.cores.units
    and need.cores == cores_needed(installation, terms)
    and terms.edition(need.edition) is not none
}

spec fn times_listed(covered: [Covered], gaps: [Need], id: Str) -> Int {
  covered.count(each => each.installation == id) + gaps.count(gap => gap.installation == id)
}

spec fn are_separated(placements: [Placement], covered: [Covered], gaps: [Need]) -> Bool {
  every id: Text {
    times_listed(covered, gaps, id) == placements.count(each => each.need.installation == id)
  }
    and every lot: Text {
      covered.sum(each => taken_from(each.shares, lot)) == assigned_from(placements, lot)
    }
    and every each in covered {
      any placement in placements {
        placement.need == each.need()
          and placement.bought == each.bought_cores
          and placement.shares == each.shares
      }
    }
    and every gap in gaps {
      any placement in placements { placement.need == gap and placement.shares is none }
    }
    and every placement in placements { placement.shares is not none or gaps.has(placement.need) }
    and every edition: Text {
      traded_cores(covered, edition) == served(placements, edition)
    }
    and every edition: Text {
      cores_of(covered, edition) + needed(gaps, edition)
        == needed(placements.map(each => each.need), edition)
    }
}
