part of trade

proof fn supply_is_left(trade: Trade, stocks: [Stock]) {
  require trade.rights.size == stocks.size
  require every at, right in trade.rights {
    right.conversion == stocks[at].conversion
      and right.surrendered + right.kept == stocks[at].licenses
      and stocks[at].drawn == 0
  }

  claim every edition: Text { trade.supply(edition) == left(stocks, edition) }
}

// The ids are distinct, so the gaps say which placement each installation had.
proof fn keeps_the_order(
  trade: Trade,
  placements: [Placement],
  stocks: [Stock],
  installations: [Installation],
  terms: Terms,
) {
  require are_separated(placements, trade.covered, trade.gaps)
  require are_served_in_order(placements, stocks)
  require every edition: Text { trade.supply(edition) == left(stocks, edition) }
  require placements.size == installations.size
  require every at, each in placements { is_need_of(each.need, installations[at], terms) }
  require every a in 0..installations.size {
    every b in 0..a { installations[a].id != installations[b].id }
  }

  claim trade.serves_in_order(installations, terms)

  prove every at, each in installations {
    installations[..at].sum(earlier => trade.served(earlier, each.edition, terms))
      == served(placements[..at], each.edition)
  } by {
    sum_in_step(
      installations[..at],
      placements[..at],
      earlier => trade.served(earlier, each.edition, terms),
      placement => placement.served(each.edition),
    )
  }
}

// Only the last stock that an edition draws on can be partly used, and it's worth the least.
proof fn wastes_none(trade: Trade, stocks: [Stock]) {
  spec rights = trade.rights

  require are_drawn_in_turn(stocks), rights.size == stocks.size
  require every at, right in rights {
    right.conversion == stocks[at].conversion
      and right.surrendered + right.kept == stocks[at].licenses
      and right.cores_assigned == stocks[at].drawn
      and 0 <= right.cores_assigned.units <= right.worth(right.surrendered)
      and (right.surrendered == 0
        or right.worth(right.surrendered - 1) < right.cores_assigned.units)
  }

  claim trade.wastes_no_license()

  prove every b, right in rights {
    if right.surrendered > 0 and right.conversion is some(conversion) {
      rights.sum(each => each.unused(conversion.edition)) < right.worth(1)
    }
  } by {
    if right.surrendered > 0 and right.conversion is some(conversion) {
      prove every a, each in rights { each.unused(conversion.edition) < right.worth(1) } by {
        cases goes_first(stocks, a, b)
      }

      // Of any two lots, the one that went first was used up before the other was touched.
      prove every y in 0..rights.size {
        every x in 0..y {
          rights[x].unused(conversion.edition) == 0 or rights[y].unused(conversion.edition) == 0
        }
      } by {
        // Either of the two may have gone first.
        cases goes_first(stocks, x, y)
      }

      // So the edition's unused cores are all in one lot.
      sum_of_one(rights, each => each.unused(conversion.edition), right.worth(1))
    }
  }
}
