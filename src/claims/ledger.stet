// Defines the terms of the claims about the lots.
part of ledger

// A number that's smaller for a lot's source than for the lot.
pub spec fn Ledger.rank(self, lot: Int) -> Int {
  claim 0 <= result <= @lots.size

  rank_in(@order, lot)
}

spec fn rank_in(order: [u32], lot: Int) -> Int { order.find_where(each => each == lot) else 0 }

spec fn has_sources_first(lots: [Lot], order: [u32]) -> Bool {
  order.size == lots.size and every at, lot in lots {
    if lot.source is some(source) { rank_in(order, source) < rank_in(order, at) }
  }
}

// A purchase has no source, and an upgrade's is the lot that it names.
spec fn are_linked(lots: [Lot], customer: Customer) -> Bool {
  bought = customer.purchases.size
  every at, lot in lots {
    if at < bought {
      lot.source is none
    } else {
      lot.source is some(source)
        and lots.get(source)?.id == customer.upgrades.get(at - bought)?.from
    }
  }
}

// There's a lot for each purchase and each upgrade, and no two have the same id.
pub spec fn lists_each_once(lots: [Lot], customer: Customer) -> Bool {
  bought = customer.purchases.size
  lots.size == bought + customer.upgrades.size
    and every at, purchase in customer.purchases {
      lots[at].id == purchase.id
        and lots[at].date == purchase.date
        and lots[at].product == purchase.product
        and lots[at].quantity == purchase.quantity
    }
    and every at, upgrade in customer.upgrades {
      lots[bought + at].id == upgrade.id
        and lots[bought + at].date == upgrade.date
        and lots[bought + at].product == upgrade.product
        and lots[bought + at].quantity == upgrade.quantity
    }
    and every a in 0..lots.size {
      every b in 0..a { lots[a].id != lots[b].id }
    }
}
