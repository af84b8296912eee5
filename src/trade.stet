// The trade itself: which licenses are given up, and which installations they cover.
import ./buying {
  counted_ahead, is_counted_in_turn, is_weighed, saves_a_core, tradeoff_in, weigh_lapses,
}
import ./coverage {
  Placement, are_served_in_order, assign, assigned_from, have_none_to_spare, served, tradable,
}
import ./customer { Installation }
import ./directory { Directory }
import ./ledger { Lot }
import ./period { Period }
import ./pool { Need, Share, are_drawn_in_turn, have_distinct_lots, left, needed, taken_from }
import ./stock { Stock, is_offer }
import ./sums { sum_in_step }
import ./surrender {
  are_chosen_in_turn, are_split_from, held_back_cores, held_back_with_lapse_at_least,
}
import ./terms { Catalog, Conversion, Obstacle, Terms }
import ./units { Cores, Count, Name, Quantity }

part claims/trade, claims/trade_buying, proofs/trade, proofs/trade_buying

pub data Trade { rights: List<Right>, covered: List<Covered>, gaps: List<Need> }

// What becomes of one lot's licenses.
pub data Right {
  lot: Name,
  product: Name,
  quantity: Quantity,
  upgraded: Count,
  surrendered: Count,
  kept: Count,
  conversion: Conversion?,  // This is none if there's an obstacle.
  obstacle: Obstacle?,
  cores_assigned: Cores,
}

pub data Covered {
  installation: Name,
  edition: Name,
  cores: Quantity,
  bought_cores: Count = 0,  // These are among its cores, and the shares make up the rest.
  shares: List<Share>,
}

// There's a stock for each lot, and src/stock.stet says what becomes of it.
internal fn Trade.new(
  catalog: Catalog,
  take stocks: List<Stock>,
  installations: [Installation],
  for_sale: Set<Text>,
  term: Period,
) -> Trade {
  spec lots = (old stocks).map(stock => stock.lot)
  spec lapsed_days = (old stocks).map(stock => stock.lapsed_days)
  proved require have_distinct_lots(stocks), every stock in stocks { stock.is_new(catalog.terms) }

  claim if succeeds { result.accounts_for(lots) }
  claim if succeeds { result.places_each(installations, catalog.terms) }
  claim if succeeds {
    every at, right in result.rights { right.follows(catalog.terms, lapsed_days[at]) }
  }

  claim if succeeds { result.is_backed_by_licenses() }
  claim if succeeds {
    result.serves_in_order(installations, catalog.terms, for_sale)
  }

  claim if succeeds { result.buys_only_in(for_sale) }
  claim if succeeds { result.leaves_no_gap_that_fits() }
  claim if succeeds { result.wastes_no_license() }
  claim if succeeds { result.chooses_by(lapsed_days, for_sale) }
  claim if succeeds { result.buys_by(lapsed_days, for_sale, catalog.terms, term) }

  needs = needs_of(catalog, installations)
  weigh_lapses(edit stocks, catalog, needs, for_sale, term)
  spec weighed = stocks
  assigned = assign(stocks, needs, for_sale)
  (covered, gaps) = separate(assigned.placements)
  trade = Trade { rights: assigned.stocks.map(right_to), covered, gaps }
  proof supply_is_left(trade, weighed, for_sale)
  proof trades_the_rest(trade, for_sale)
  proof wastes_none(trade, assigned.stocks, lapsed_days, for_sale)
  proof spares_each_longer_lapse(trade, weighed, assigned.stocks, lapsed_days, for_sale)
  proof chooses_in_turn(trade, assigned.stocks, lapsed_days, for_sale)
  proof uses_each_in_turn(trade, assigned.stocks, lapsed_days, for_sale)
  proof keeps_the_order(trade, assigned.placements, weighed, installations, catalog.terms, for_sale)
  proof covers_each_need(trade, assigned.placements, needs, for_sale)
  prove every edition: Text { left(assigned.stocks, edition) >= 0 }
  proof surrenders_the_counted(weighed, assigned.stocks, needs, for_sale)
  proof buys_no_more(trade, weighed, assigned.stocks, lapsed_days, for_sale)
  proof weighs_each_lapse(trade, weighed, lapsed_days, needs, for_sale, catalog.terms, term)
  trade
}

fn needs_of(catalog: Catalog, installations: [Installation]) -> List<Need> {
  claim if succeeds {
    result.size == installations.size
      and every at, need in result { is_need_of(need, installations[at], catalog.terms) }
  }

  claim if succeeds {
    every a in 0..installations.size {
      every b in 0..a { installations[a].id != installations[b].id }
    }
  }

  _ = Directory(:installation, installations.map(installation => installation.id))
  installations.map(each => Need {
    installation: each.id,
    edition: each.edition,
    cores: catalog.edition(each.edition, each.id).cores_for(each.cores),
  })
}

fn separate(placements: [Placement]) -> (List<Covered>, List<Need>) {
  claim are_separated(placements, result.0, result.1)

  var covered = List<Covered>(), gaps = List<Need>()
  for at, placement in placements {
    invariant are_separated(placements[..at], covered, gaps)

    Need { installation, edition, cores } = placement.need
    bought_cores = placement.bought
    match placement.shares {
      some(shares) => covered.push(Covered { installation, edition, cores, bought_cores, shares })
      none => gaps.push(placement.need)
    }
  }

  (covered, gaps)
}

fn right_to(stock: Stock) -> Right {
  Right {
    lot: stock.lot.id,
    product: stock.lot.product,
    quantity: stock.lot.quantity,
    upgraded: stock.lot.quantity - stock.lot.live,
    surrendered: stock.surrendered(),
    kept: stock.kept(),
    conversion: stock.conversion,
    obstacle: stock.obstacle,
    cores_assigned: stock.drawn,
  }
}
