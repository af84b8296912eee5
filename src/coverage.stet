// Decides which installations the old licenses cover, and which cores are bought.
import ./buying { cores_to_buy }
import ./pool {
  Need, Pool, Share, are_drawn_in_turn, are_same_licenses, cores_by_edition, have_distinct_lots,
  left, needed, taken_from, units_of, whole_cores,
}
import ./stock { Stock }
import ./surrender {
  are_chosen_in_turn, are_split_from, held_back_cores, held_back_with_lapse_at_least, hold_back,
}
import ./units { Cores, Count }

part claims/coverage, proofs/coverage

pub data Placement { need: Need, bought: Count, shares: List<Share>? }  // A gap's shares are none.

// There's a placement for each need, and the stocks say what was drawn for all of them. The
// licenses that they don't keep are surrendered.
pub data Coverage { placements: List<Placement>, stocks: List<Stock> }

// Serves the needs in order. One that doesn't fit buys what it lacks, if its edition is for sale.
// Otherwise it takes nothing, so later ones may still be met.
pub fn assign(take stocks: List<Stock>, needs: [Need], for_sale: Set<Text>) -> Coverage {
  spec counted = old stocks
  proved require have_distinct_lots(stocks),
    stocks.all(stock => stock.held_back == 0 and stock.drawn == 0)
  claim if succeeds {
    are_split_from(result.stocks, counted) and result.is_drawn_for(needs)
  }

  claim if succeeds { are_served_in_order(result.placements, counted, for_sale) }
  claim if succeeds {
    every placement in result.placements { placement.is_covered_or_too_big(result.stocks) }
  }

  claim if succeeds {
    are_chosen_in_turn(result.stocks) and have_none_to_spare(result.stocks)
  }

  claim if succeeds {
    every edition: Text {
      left(result.stocks, edition) + held_back_cores(result.stocks, edition)
        == left(counted, edition) - 1000 * served(result.placements, edition)
    }
  }

  claim if succeeds {
    every edition: Text {
      not for_sale.has(edition)
        or served(result.placements, edition) == tradable(needs, counted, edition)
    }
  }

  // Only spare cores are held back, so the same needs still fit.
  spare = spare_cores(stocks, needs, for_sale)
  chosen = hold_back(stocks, spare)
  spec surrendered = chosen
  coverage = draw(chosen, needs, for_sale)
  proof splits_the_cores(surrendered, counted)
  proof keeps_the_same(coverage.stocks, surrendered)
  proof serves_the_same(coverage.placements, needs, surrendered, counted, for_sale)
  proof takes_all_it_can(needs, counted, for_sale)
  coverage
}

// The cores that each edition would have left, if all its counted licenses were surrendered.
fn spare_cores(stocks: [Stock], needs: [Need], for_sale: Set<Text>) -> Map<Text, Cores> {
  proved require stocks.all(stock => stock.drawn == 0)
  claim if succeeds {
    every edition: Text {
      is_spare(units_of(result, edition), needs, stocks, for_sale, edition)
    }
  }

  var spare = cores_by_edition(stocks)
  for at, need in needs {
    invariant every edition: Text {
      is_spare(units_of(spare, edition), needs[..at], stocks, for_sale, edition)
    }

    traded = need.cores - cores_to_buy(need, spare, for_sale)
    if 0 < traded <= whole_cores(spare, need.edition) { spare[need.edition] -= Cores(traded) }
  }

  spare
}

fn draw(take stocks: List<Stock>, needs: [Need], for_sale: Set<Text>) -> Coverage {
  proved require have_distinct_lots(stocks), stocks.all(stock => stock.drawn == 0)
  claim if succeeds {
    are_same_licenses(result.stocks, old stocks) and result.is_drawn_for(needs)
  }

  claim if succeeds { are_served_in_order(result.placements, old stocks, for_sale) }
  claim if succeeds {
    every edition: Text {
      left(result.stocks, edition)
        == left(old stocks, edition) - 1000 * served(result.placements, edition)
    }
  }

  var supply = Pool(stocks), placements = List<Placement>()
  for at, need in needs {
    invariant placements.size == at
      and every i, placement in placements { placement.need == needs[i] }

    // Every core that has left a stock is in one of the placements.
    invariant every stock in supply.stocks {
      assigned_from(placements, stock.lot.id) == stock.drawn.units
    }

    invariant every edition: Text {
      left(supply.stocks, edition) == left(old stocks, edition) - 1000 * served(placements, edition)
    }

    bought = cores_to_buy(need, supply.available, for_sale)
    shares = supply.cover(need.edition, need.cores - bought)
    placements.push(Placement { need, bought, shares })
  }

  Coverage { placements, stocks: supply.stocks }
}
