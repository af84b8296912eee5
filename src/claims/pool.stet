// Defines the terms of the claims about drawing cores from stocks.
part of pool

// The thousandths of a core of this edition that haven't been drawn.
pub spec fn left(stocks: [Stock], edition: Str) -> Int { stocks.sum(stock => stock.left(edition)) }

// The whole cores of an edition that these needs come to.
pub spec fn needed(needs: [Need], edition: Str) -> Int {
  claim result >= 0

  needs.sum(need => if need.edition == edition { need.cores } else { 0 })
}

pub spec fn units_of(cores: Map<Text, Cores>, edition: Str) -> Int {
  (cores.get(edition) else 0).units
}

// The thousandths of a core that these shares take from a lot.
pub spec fn taken_from(shares: [Share], lot: Str) -> Int {
  shares.sum(share => if share.lot == lot { share.cores.units } else { 0 })
}

pub spec fn have_distinct_lots(stocks: [Stock]) -> Bool {
  every a in 0..stocks.size {
    every b in 0..a { stocks[a].lot.id != stocks[b].lot.id }
  }
}

spec fn are_queues_for(queues: Map<Text, Deque<Size>>, stocks: [Stock]) -> Bool {
  every edition, queue in queues {
    every at in queue { at < stocks.size and stocks[at].converts_to(edition) }
  }
}

// A stock isn't touched until those that go before it are used up.
pub spec fn are_drawn_in_turn(stocks: [Stock]) -> Bool {
  every b, later in stocks {
    if later.drawn > 0 and later.conversion is some(conversion) {
      every a, earlier in stocks {
        not goes_first(stocks, a, b) or earlier.left(conversion.edition) == 0
      }
    }
  }
}

// Each stock that has cores left is in its edition's queue, in the order of licenses.
spec fn are_queued_in_turn(queues: Map<Text, Deque<Size>>, stocks: [Stock]) -> Bool {
  every at in 0..stocks.size { is_queued(queues, stocks, at) }
    and every _, queue in queues { is_in_turn(queue, stocks) }
}

spec fn is_queued(queues: Map<Text, Deque<Size>>, stocks: [Stock], at: Size) -> Bool {
  if stocks.get(at) is some(stock)
      and stock.conversion is some(conversion)
      and stock.left(conversion.edition) > 0 {
    queues.get(conversion.edition) is some(queue) and queue.has(at)
  }
}

spec fn is_in_turn(queue: Deque<Size>, stocks: [Stock]) -> Bool {
  every b in 0..queue.size {
    every a in 0..b { goes_first(stocks, queue[a], queue[b]) }
  }
}

// Whether the two lists differ only in what's been drawn.
pub spec fn are_same_licenses(now: [Stock], before: [Stock]) -> Bool {
  now.size == before.size
    and every at, stock in now { stock == Stock { ..before[at], drawn: stock.drawn } }
}

// One edition has this many thousandths of a core less left, and the others have the same.
spec fn have_less_left(now: [Stock], before: [Stock], edition: Str, drawn: Int) -> Bool {
  every other: Text {
    left(now, other) == left(before, other) - if other == edition { drawn } else { 0 }
  }
}

// The shares come from lots of the right edition, and are exactly what was drawn from each.
pub spec fn were_drawn(shares: [Share], edition: Str, before: [Stock], after: [Stock]) -> Bool {
  before.size == after.size
    and every share in shares {
      share.cores >= 0
        and any stock in before { stock.lot.id == share.lot and stock.converts_to(edition) }
    }
    and if have_distinct_lots(before) {
      every at, stock in before {
        after[at].drawn.units == stock.drawn.units + taken_from(shares, stock.lot.id)
      }
    }
}
