// Works out which of a customer's old licenses are still live.
import graph
import time { Date }
import ./customer { Customer, consumed }
import ./directory { Directory }
import ./lineage { origin, origin_within, upgrade_to }
import ./problem { Problem }
import ./units { Count, Name, Quantity }

part proofs/ledger

// The licenses that one purchase or one upgrade granted.
pub data Lot {
  id: Name,
  date: Date,
  product: Name,
  quantity: Quantity,
  live: Count,           // Those that no upgrade has consumed.
  source: Size? = none,  // For an upgrade, the position of the lot that it drew on.
}

// The lots of the purchases come first, and then those of the upgrades, each in the order given.
pub type Ledger {
  pub readonly lots: List<Lot>,
  pub readonly ids: Directory,
  pub readonly records: ProofOnly<Customer>,
  order: ProofOnly<List<u32>>,  // The positions of the lots, each after that of its source.
}
  claim lists_each_once(@lots, @records) and are_linked(@lots, @records)
  claim @ids.names == @lots.map(lot => lot.id)
  claim has_sources_first(@lots, @order)

pub fn Ledger.new(customer: Customer) -> Ledger {
  claim if succeeds {
    result.records == customer and lists_each_once(result.lots, customer)
  }

  claim if succeeds {
    every lot in result.lots { origin(customer, lot.id) is not none }
  }

  claim if succeeds {
    result.lots.sum(lot => lot.live) == customer.purchases.sum(purchase => purchase.quantity)
  }

  claim if succeeds {
    every lot in result.lots {
      lot.live == lot.quantity - consumed(customer.upgrades, lot.id)
    }
  }

  var lots = customer.purchases.map(p => whole_lot(p.id, p.date, p.product, p.quantity))
    + customer.upgrades.map(u => whole_lot(u.id, u.date, u.product, u.quantity))
  ids = Directory(:lot, lots.map(lot => lot.id))

  for at, upgrade in customer.upgrades {
    invariant every lot in lots {
      lot.live == lot.quantity - consumed(customer.upgrades[..at], lot.id)
    }

    invariant lots.sum(lot => lot.live)
      == customer.purchases.sum(each => each.quantity)
        + customer.upgrades[at..].sum(each => each.quantity)
    invariant lots[..customer.purchases.size].all(lot => lot.source is none)
    invariant every i, each in customer.upgrades[..at] {
      lots[customer.purchases.size + i].source is some(from)
        and from < lots.size
        and ids.names[from] == each.from
    }

    source = ids.find(upgrade.from, upgrade.id)
    if upgrade.date < lots[source].date { fail Problem.before_its_lot(upgrade.id, upgrade.from) }
    if upgrade.quantity > lots[source].live { fail Problem.upgraded_too_often(upgrade.from) }
    lots[source].live -= upgrade.quantity
    lots[customer.purchases.size + at].source = source
  }

  order = order_by_descent(lots)
  ledger = Ledger { lots, ids, records: proof_only(customer), order: proof_only(order) }
  prove every at, lot in ledger.lots { origin(customer, lot.id) is not none } by {
    ledger.has_origin(at, ledger.lots.size)
  }

  ledger
}

// A number that's smaller for a lot's source than for the lot.
pub spec fn Ledger.rank(self, lot: Int) -> Int {
  claim 0 <= result <= @lots.size

  rank_in(@order, lot)
}

spec fn rank_in(order: [u32], lot: Int) -> Int { order.find_where(each => each == lot) else 0 }

spec fn has_sources_first(lots: [Lot], order: [u32]) -> Bool {
  order.size == lots.size and every at, lot in lots {
    if lot.source is some(source) { rank_in(order, source) < rank_in(order, at) }
  }
}

// A purchase has no source, and an upgrade's is the lot that it names.
spec fn are_linked(lots: [Lot], customer: Customer) -> Bool {
  bought = customer.purchases.size
  every at, lot in lots {
    if at < bought {
      lot.source is none
    } else {
      lot.source is some(source)
        and lots.get(source)?.id == customer.upgrades.get(at - bought)?.from
    }
  }
}

// There's a lot for each purchase and each upgrade, and no two have the same id.
pub spec fn lists_each_once(lots: [Lot], customer: Customer) -> Bool {
  bought = customer.purchases.size
  lots.size == bought + customer.upgrades.size
    and every at, purchase in customer.purchases {
      lots[at].id == purchase.id
        and lots[at].date == purchase.date
        and lots[at].product == purchase.product
        and lots[at].quantity == purchase.quantity
    }
    and every at, upgrade in customer.upgrades {
      lots[bought + at].id == upgrade.id
        and lots[bought + at].date == upgrade.date
        and lots[bought + at].product == upgrade.product
        and lots[bought + at].quantity == upgrade.quantity
    }
    and every a in 0..lots.size {
      every b in 0..a { lots[a].id != lots[b].id }
    }
}

fn whole_lot(id: Name, date: Date, product: Name, quantity: Quantity) -> Lot {
  Lot { id, date, product, quantity, live: quantity }
}

// Upgrades that share a date could name each other, and so grant licenses that nobody bought.
// This fails if they do.
fn order_by_descent(lots: [Lot]) -> List<u32> {
  claim if succeeds { has_sources_first(lots, result) }

  var edges = List<(Int, Int)>()
  for at, lot in lots {
    invariant every i, earlier in lots[..at] {
      if earlier.source is some(source) { edges.has((i, source)) }
    }

    if lot.source is some(source) { edges.push((at, source)) }
  }

  sources =
    graph.Graph.from_edges(lots.size, edges) else fail Problem.too_large("the number of lots")
  sources.reverse_toposort() catch cycle { fail Problem.upgrade_cycle(lots[cycle.nodes[0]].id) }
}
