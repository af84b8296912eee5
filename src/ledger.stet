// Works out which of a customer's old licenses are still live.
import graph
import time { Date }
import ./customer { Customer, consumed }
import ./directory { Directory }
import ./problem { Problem }
import ./units { Count, Name, Quantity }

// The licenses that one purchase or one upgrade granted.
pub data Lot {
  id: Name,
  date: Date,
  product: Name,
  quantity: Quantity,
  live: Count,           // Those that no upgrade has consumed.
  source: Size? = none,  // For an upgrade, the position of the lot that it drew on.
}

// The lots of the purchases come first, and then those of the upgrades, each in the order given.
pub type Ledger { pub readonly lots: List<Lot>, pub readonly ids: Directory }

pub fn Ledger.new(customer: Customer) -> Ledger {
  claim if succeeds { lists_each_once(result.lots, customer) }
  claim if succeeds {
    every lot in result.lots {
      lot.live == lot.quantity - consumed(customer.upgrades, lot.id)
    }
  }

  var lots = customer.purchases.map(p => whole_lot(p.id, p.date, p.product, p.quantity))
    + customer.upgrades.map(u => whole_lot(u.id, u.date, u.product, u.quantity))
  ids = Directory(:lot, lots.map(lot => lot.id))

  for at, upgrade in customer.upgrades {
    invariant every lot in lots {
      lot.live == lot.quantity - consumed(customer.upgrades[..at], lot.id)
    }

    invariant every i, lot in lots { lot.id == ids.names[i] }

    source = ids.find(upgrade.from, upgrade.id)
    if upgrade.date < lots[source].date { fail Problem.before_its_lot(upgrade.id, upgrade.from) }
    if upgrade.quantity > lots[source].live { fail Problem.upgraded_too_often(upgrade.from) }
    lots[source].live -= upgrade.quantity
    lots[customer.purchases.size + at].source = source
  }

  refuse_cycles(lots)
  Ledger { lots, ids }
}

// There's a lot for each purchase and each upgrade, and no two have the same id.
pub spec fn lists_each_once(lots: [Lot], customer: Customer) -> Bool {
  bought = customer.purchases.size
  lots.size == bought + customer.upgrades.size
    and every at, purchase in customer.purchases {
      lots[at].id == purchase.id
        and lots[at].date == purchase.date
        and lots[at].product == purchase.product
        and lots[at].quantity == purchase.quantity
    }
    and every at, upgrade in customer.upgrades {
      lots[bought + at].id == upgrade.id
        and lots[bought + at].date == upgrade.date
        and lots[bought + at].product == upgrade.product
        and lots[bought + at].quantity == upgrade.quantity
    }
    and every a in 0..lots.size {
      every b in 0..a { lots[a].id != lots[b].id }
    }
}

fn whole_lot(id: Name, date: Date, product: Name, quantity: Quantity) -> Lot {
  Lot { id, date, product, quantity, live: quantity }
}

// Upgrades that share a date could name each other, and so grant licenses that nobody bought.
fn refuse_cycles(lots: [Lot]) {
  sources = graph.Graph.of(lots, (edges, lot) => {
    if lot.source is some(source) { edges.add(source) }
  })

  _ = sources.reverse_toposort() catch cycle { fail Problem.upgrade_cycle(lots[cycle.nodes[0]].id) }
}
