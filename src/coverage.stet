// Decides which installations the old licenses cover.
import ./pool {
  Need, Pool, Share, Stock, are_drawn_in_turn, are_same_licenses, have_distinct_lots, left,
  taken_from,
}

pub data Placement { need: Need, shares: List<Share>? }  // A gap's shares are none.

// There's a placement for each need, and the stocks say what was drawn for all of them.
pub data Coverage { placements: List<Placement>, stocks: List<Stock> }

// Serves the needs in order. One that doesn't fit takes nothing, so later ones may still be met.
pub fn assign(stocks: [Stock], needs: [Need]) -> Coverage {
  proved require have_distinct_lots(stocks), stocks.all(stock => stock.drawn == 0)
  claim if succeeds {
    are_same_licenses(result.stocks, stocks)
      and result.placements.size == needs.size
      and every at, placement in result.placements { placement.need == needs[at] }
  }

  claim if succeeds {
    every placement in result.placements {
      placement.is_whole(stocks) and placement.is_covered_or_too_big(result.stocks)
    }
  }

  claim if succeeds {
    every stock in result.stocks {
      assigned_from(result.placements, stock.lot) == stock.drawn.units
        and 0 <= stock.drawn.units <= stock.worth(stock.licenses)
    }
  }

  claim if succeeds { are_served_in_order(result.placements, stocks) }
  claim if succeeds { are_drawn_in_turn(result.stocks) }
  claim if succeeds {
    every edition: Text {
      left(result.stocks, edition)
        == left(stocks, edition) - 1000 * served(result.placements, edition)
    }
  }

  var supply = Pool(stocks), placements = List<Placement>()
  for at, need in needs {
    invariant placements.size == at
      and every i, placement in placements { placement.need == needs[i] }

    // Every core that has left a stock is in one of the placements.
    invariant every stock in supply.stocks {
      assigned_from(placements, stock.lot) == stock.drawn.units
    }

    invariant every edition: Text {
      left(supply.stocks, edition) == left(stocks, edition) - 1000 * served(placements, edition)
    }

    invariant are_served_in_order(placements, stocks)

    shares = supply.cover(need)
    placements.push(Placement { need, shares })
  }

  Coverage { placements, stocks: supply.stocks }
}

// If it's covered, it has exactly the cores that it needs, from lots that convert to its edition.
pub spec fn Placement.is_whole(self, stocks: [Stock]) -> Bool {
  if @shares is some(shares) {
    shares.sum(share => share.cores.units) == @need.cores * 1000 and every share in shares {
      share.cores >= 0
        and any stock in stocks { stock.lot == share.lot and stock.converts_to(@need.edition) }
    }
  }
}

// It's only a gap if what's left of these stocks couldn't cover it.
pub spec fn Placement.is_covered_or_too_big(self, stocks: [Stock]) -> Bool {
  if @shares is none { left(stocks, @need.edition) < @need.cores * 1000 }
}

// Each is a gap just if its cores and those served before it are more than its edition has.
pub spec fn are_served_in_order(placements: [Placement], stocks: [Stock]) -> Bool {
  every at, each in placements {
    wanted = served(placements[..at], each.need.edition) + each.need.cores
    (each.shares is none) == (1000 * wanted > left(stocks, each.need.edition))
  }
}

// The whole cores of an edition that these placements cover.
pub spec fn served(placements: [Placement], edition: Str) -> Int {
  placements.sum(placement => placement.served(edition))
}

pub spec fn Placement.served(self, edition: Str) -> Int {
  if @shares is not none and @need.edition == edition { @need.cores } else { 0 }
}

// The thousandths of a core that all the placements take from a lot.
pub spec fn assigned_from(placements: [Placement], lot: Str) -> Int {
  placements.sum(placement => if placement.shares is some(shares) {
    taken_from(shares, lot)
  } else {
    0
  })
}
