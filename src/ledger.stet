// Works out which of a customer's old licenses are still live.
import graph
import time { Date }
import ./customer { Customer, consumed }
import ./directory { Directory }
import ./lineage { origin, origin_within, upgrade_to }
import ./problem { Problem }
import ./units { Count, Name, Quantity }

part claims/ledger, proofs/ledger

// The licenses that one purchase or one upgrade granted.
pub data Lot {
  id: Name,
  date: Date,
  product: Name,
  quantity: Quantity,
  live: Count,           // Those that no upgrade has consumed.
  source: Size? = none,  // For an upgrade, the position of the lot that it drew on.
}

// The lots of the purchases come first, and then those of the upgrades, each in the order given.
pub type Ledger {
  pub readonly lots: List<Lot>,
  pub readonly ids: Directory,
  pub readonly records: ProofOnly<Customer>,
  order: ProofOnly<List<u32>>,  // The positions of the lots, each after that of its source.
}
  claim lists_each_once(@lots, @records) and are_linked(@lots, @records)
  claim @ids.names == @lots.map(lot => lot.id)
  claim has_sources_first(@lots, @order)

pub fn Ledger.new(customer: Customer) -> Ledger {
  claim if succeeds {
    result.records == customer and lists_each_once(result.lots, customer)
  }

  claim if succeeds {
    every lot in result.lots { origin(customer, lot.id) is not none }
  }

  claim if succeeds {
    result.lots.sum(lot => lot.live) == customer.purchases.sum(purchase => purchase.quantity)
  }

  claim if succeeds {
    every lot in result.lots {
      lot.live == lot.quantity - consumed(customer.upgrades, lot.id)
    }
  }

  var lots = customer.purchases.map(p => whole_lot(p.id, p.date, p.product, p.quantity))
    + customer.upgrades.map(u => whole_lot(u.id, u.date, u.product, u.quantity))
  ids = Directory(:lot, lots.map(lot => lot.id))

  for at, upgrade in customer.upgrades {
    invariant every lot in lots {
      lot.live == lot.quantity - consumed(customer.upgrades[..at], lot.id)
    }

    invariant lots.sum(lot => lot.live)
      == customer.purchases.sum(each => each.quantity)
        + customer.upgrades[at..].sum(each => each.quantity)
    invariant lots[..customer.purchases.size].all(lot => lot.source is none)
    invariant every i, each in customer.upgrades[..at] {
      lots[customer.purchases.size + i].source is some(from)
        and from < lots.size
        and ids.names[from] == each.from
    }

    source = ids.find(upgrade.from, upgrade.id)
    if upgrade.date < lots[source].date { fail Problem.before_its_lot(upgrade.id, upgrade.from) }
    if upgrade.quantity > lots[source].live { fail Problem.upgraded_too_often(upgrade.from) }
    lots[source].live -= upgrade.quantity
    lots[customer.purchases.size + at].source = source
  }

  order = order_by_descent(lots)
  ledger = Ledger { lots, ids, records: proof_only(customer), order: proof_only(order) }
  prove every at, lot in ledger.lots { origin(customer, lot.id) is not none } by {
    ledger.has_origin(at, ledger.lots.size)
  }

  ledger
}

fn whole_lot(id: Name, date: Date, product: Name, quantity: Quantity) -> Lot {
  Lot { id, date, product, quantity, live: quantity }
}

// Upgrades that share a date could name each other, and so grant licenses that nobody bought.
// This fails if they do.
fn order_by_descent(lots: [Lot]) -> List<u32> {
  claim if succeeds { has_sources_first(lots, result) }

  var edges = List<(Int, Int)>()
  for at, lot in lots {
    invariant every i, earlier in lots[..at] {
      if earlier.source is some(source) { edges.has((i, source)) }
    }

    if lot.source is some(source) { edges.push((at, source)) }
  }

  sources =
    graph.Graph.from_edges(lots.size, edges) else fail Problem.too_large("the number of lots")
  sources.reverse_toposort() catch cycle { fail Problem.upgrade_cycle(lots[cycle.nodes[0]].id) }
}
