// Defines the terms of the claims about covering installations.
part of coverage

// Each need has its placement, and their shares are just what was drawn from the stocks, in turn.
pub spec fn Coverage.is_drawn_for(self, needs: [Need]) -> Bool {
  @placements.size == needs.size
    and every at, placement in @placements { placement.need == needs[at] }
    and every placement in @placements { placement.is_whole(@stocks) }
    and every stock in @stocks {
      assigned_from(@placements, stock.lot.id) == stock.drawn.units
        and 0 <= stock.drawn.units <= stock.worth(stock.surrendered())
    }
    and are_drawn_in_turn(@stocks)
}

// An edition's undrawn cores come to less than any license that's surrendered, even with the kept
// licenses that have a shorter lapse.
pub spec fn have_none_to_spare(stocks: [Stock]) -> Bool {
  every stock in stocks {
    if stock.surrendered() > 0 {
      stock.conversion is some(conversion)
        and left(stocks, conversion.edition) < stock.worth(1)
        and left_with_shorter_lapses(stocks, conversion.edition, stock.lapsed_days) < stock.worth(1)
    }
  }
}

pub spec fn left_with_shorter_lapses(stocks: [Stock], edition: Str, days: Int) -> Int {
  left(stocks, edition)
    + held_back_cores(stocks, edition)
    - held_back_with_lapse_at_least(stocks, edition, days)
}

// If it's covered, it has exactly the cores that it needs. Those that aren't bought are from lots
// that convert to its edition.
pub spec fn Placement.is_whole(self, stocks: [Stock]) -> Bool {
  if @shares is some(shares) {
    shares.sum(share => share.cores.units) == (@need.cores - @bought) * 1000
      and every share in shares {
        share.cores >= 0 and any stock in stocks {
          stock.lot.id == share.lot and stock.converts_to(@need.edition)
        }
      }
  }
}

// It's only a gap if what's left of these stocks, kept or not, couldn't cover it.
pub spec fn Placement.is_covered_or_too_big(self, stocks: [Stock]) -> Bool {
  if @shares is none {
    left(stocks, @need.edition) + held_back_cores(stocks, @need.edition) < @need.cores * 1000
  }
}

// Each is a gap just if its cores and those served before it are more than its edition has. In an
// edition that's for sale, it buys the difference instead.
pub spec fn are_served_in_order(
  placements: [Placement],
  stocks: [Stock],
  for_sale: Set<Text>,
) -> Bool {
  every at, each in placements {
    wanted = served(placements[..at], each.need.edition) + each.need.cores
    supply = left(stocks, each.need.edition)
    if for_sale.has(each.need.edition) {
      each.shares is not none and each.bought == max(wanted - supply / 1000, 0)
    } else {
      each.bought == 0 and (each.shares is none) == (1000 * wanted > supply)
    }
  }
}

// The most whole cores of an edition that the needs could get from these stocks.
pub spec fn tradable(needs: [Need], stocks: [Stock], edition: Str) -> Int {
  min(needed(needs, edition), left(stocks, edition) / 1000)
}

// The whole cores of an edition that these placements get from licenses.
pub spec fn served(placements: [Placement], edition: Str) -> Int {
  placements.sum(placement => placement.served(edition))
}

pub spec fn Placement.served(self, edition: Str) -> Int {
  if @shares is not none and @need.edition == edition { @need.cores - @bought } else { 0 }
}

// The thousandths of a core that all the placements take from a lot.
pub spec fn assigned_from(placements: [Placement], lot: Str) -> Int {
  placements.sum(placement => if placement.shares is some(shares) {
    taken_from(shares, lot)
  } else {
    0
  })
}
