// Turns licenses into cores, and assigns those to installations.
import ./problem { Problem }
import ./terms { Conversion }
import ./units { Cores, Count, Name, Quantity }

// The live licenses of one lot, and the cores that have been drawn from them.
pub data Stock {
  lot: Name,
  licenses: Count,          // Those that may be drawn on.
  kept: Count = 0,          // Those that have been held back.
  conversion: Conversion?,  // This is none if they can't be traded in.
  lapsed_days: Count = 0,
  drawn: Cores = 0,
}

// The whole cores that an installation has to have.
pub data Need { installation: Name, edition: Name, cores: Quantity }

// The part of an installation's cores that comes from one lot.
pub data Share { lot: Name, cores: Cores }

pub type Pool {
  pub readonly stocks: List<Stock>,
  // For each edition, the cores that are left, and the stocks that have them, with the next last.
  pub readonly available: Map<Text, Cores>,
  queues: Map<Text, List<Size>>,
}
  claim every stock in @stocks { 0 <= stock.drawn.units <= stock.worth(stock.licenses) }
  claim every edition: Text { units_of(@available, edition) == left(@stocks, edition) }
  claim are_queues_for(@queues, @stocks), are_queued_in_turn(@queues, @stocks)
  claim are_drawn_in_turn(@stocks)

// What this many of the stock's licenses convert to, in thousandths of a core.
pub spec fn Stock.worth(self, licenses: Int) -> Int {
  if @conversion is some(conversion) { licenses * conversion.cores.units } else { 0 }
}

pub spec fn Stock.converts_to(self, edition: Str) -> Bool {
  @conversion is some(conversion) and conversion.edition == edition
}

// The thousandths of a core of this edition that haven't been drawn.
pub spec fn left(stocks: [Stock], edition: Str) -> Int { stocks.sum(stock => stock.left(edition)) }

pub spec fn Stock.left(self, edition: Str) -> Int {
  if @converts_to(edition) { @worth(@licenses) - @drawn.units } else { 0 }
}

// The whole cores of an edition that these needs come to.
pub spec fn needed(needs: [Need], edition: Str) -> Int {
  claim result >= 0

  needs.sum(need => if need.edition == edition { need.cores } else { 0 })
}

pub spec fn units_of(cores: Map<Text, Cores>, edition: Str) -> Int {
  (cores.get(edition) else 0).units
}

// The thousandths of a core that these shares take from a lot.
pub spec fn taken_from(shares: [Share], lot: Str) -> Int {
  shares.sum(share => if share.lot == lot { share.cores.units } else { 0 })
}

pub spec fn have_distinct_lots(stocks: [Stock]) -> Bool {
  every a in 0..stocks.size {
    every b in 0..a { stocks[a].lot != stocks[b].lot }
  }
}

spec fn are_queues_for(queues: Map<Text, List<Size>>, stocks: [Stock]) -> Bool {
  every edition, queue in queues {
    every at in queue { at < stocks.size and stocks[at].converts_to(edition) }
  }
}

// Whether the stock at `a` is to be drawn on before the one at `b`, if they're of one edition.
pub spec fn goes_first(stocks: [Stock], a: Int, b: Int) -> Bool {
  one = stocks.get(a) else return false
  other = stocks.get(b) else return false
  if one.worth(1) != other.worth(1) { return one.worth(1) > other.worth(1) }
  if one.lapsed_days != other.lapsed_days { return one.lapsed_days < other.lapsed_days }
  a < b
}

// A stock isn't touched until those that go before it are used up.
pub spec fn are_drawn_in_turn(stocks: [Stock]) -> Bool {
  every b, later in stocks {
    if later.drawn > 0 and later.conversion is some(conversion) {
      every a, earlier in stocks {
        not goes_first(stocks, a, b) or earlier.left(conversion.edition) == 0
      }
    }
  }
}

// Each stock that has cores left is in its edition's queue, whose last one goes first.
spec fn are_queued_in_turn(queues: Map<Text, List<Size>>, stocks: [Stock]) -> Bool {
  every at in 0..stocks.size { is_queued(queues, stocks, at) }
    and every _, queue in queues { is_in_turn(queue, stocks) }
}

spec fn is_queued(queues: Map<Text, List<Size>>, stocks: [Stock], at: Size) -> Bool {
  if stocks.get(at) is some(stock)
      and stock.conversion is some(conversion)
      and stock.left(conversion.edition) > 0 {
    queues.get(conversion.edition) is some(queue) and queue.has(at)
  }
}

spec fn is_in_turn(queue: [Size], stocks: [Stock]) -> Bool {
  every a in 0..queue.size {
    every b in 0..a { goes_first(stocks, queue[a], queue[b]) }
  }
}

// Whether the two lists differ only in what's been drawn.
pub spec fn are_same_licenses(now: [Stock], before: [Stock]) -> Bool {
  now.size == before.size
    and every at, stock in now { stock == Stock { ..before[at], drawn: stock.drawn } }
}

// One edition has this many thousandths of a core less left, and the others have the same.
spec fn have_less_left(now: [Stock], before: [Stock], edition: Str, drawn: Int) -> Bool {
  every other: Text {
    left(now, other) == left(before, other) - if other == edition { drawn } else { 0 }
  }
}

pub fn Pool.new(take stocks: List<Stock>) -> Pool {
  require stocks.all(stock => stock.drawn == 0)
  claim if succeeds { result.stocks == stocks }

  Pool { available: cores_by_edition(stocks), queues: queues_for(stocks), stocks }
}

pub fn cores_by_edition(stocks: [Stock]) -> Map<Text, Cores> {
  proved require every stock in stocks { stock.drawn == 0 }
  claim if succeeds {
    every edition: Text { units_of(result, edition) == left(stocks, edition) }
  }

  var available = Map<Text, Cores>()
  for stock in stocks {
    Conversion { edition, cores } = stock.conversion else continue
    worth = cores.units.checked_mul(stock.licenses)
      else fail Problem.too_large("the number of cores from lot {stock.lot}")
    available[edition] = Cores.units(worth).checked_add(available.get(edition) else 0)
      else fail Problem.too_large("the number of cores of {edition}")
  }

  available
}

pub fn whole_cores(available: Map<Text, Cores>, edition: Str) -> Int {
  (available.get(edition) else 0).to_int(:floor)
}

// The stock with the highest priority goes first. That's the one whose licenses are worth most,
// then the one with the shortest lapse, and then the one that's listed first.
pub fn priority(stocks: [Stock], at: Size) -> (Cores, Int, Int) {
  (stocks[at].conversion?.cores else 0, -stocks[at].lapsed_days, -at)
}

fn queues_for(stocks: [Stock]) -> Map<Text, List<Size>> {
  proved require every stock in stocks { stock.drawn == 0 }
  claim are_queues_for(result, stocks), are_queued_in_turn(result, stocks)

  var order: List<Size> = List.filled_by(stocks.size, at => at)
  order.sort_by(at => priority(stocks, at))
  prove is_in_turn(order, stocks)

  var queues = Map<Text, List<Size>>()
  for done, at in order {
    invariant every earlier in order[..done] { is_queued(queues, stocks, earlier) }
    invariant every _, queue in queues { is_in_turn(queue, stocks) }
    invariant every _, queue in queues {
      every each in queue { order[..done].has(each) }
    }

    conversion = stocks[at].conversion else continue
    if stocks[at].licenses > 0 { queues.get_or_insert(conversion.edition, []).push(at) }
  }

  queues
}

// Draws this many whole cores of an edition. If too few are left, it draws nothing.
pub fn Pool.cover(edit self, edition: Str, cores: Count) -> List<Share>? {
  claim are_same_licenses(@stocks, old @stocks)
  claim (result is none) == (left(old @stocks, edition) < cores * 1000)
  claim if result is none { @stocks == old @stocks }
  claim if result is some(shares) {
    shares.sum(share => share.cores.units) == cores * 1000
      and were_drawn(shares, edition, old @stocks, @stocks)
      and have_less_left(@stocks, old @stocks, edition, cores * 1000)
  }

  if cores > whole_cores(@available, edition) { return none }

  var shares = List<Share>(), wanted = Cores(cores)
  while wanted > 0 {
    invariant are_same_licenses(@stocks, old @stocks)
    invariant have_less_left(@stocks, old @stocks, edition, cores * 1000 - wanted.units)
    invariant shares.sum(share => share.cores.units) + wanted.units == cores * 1000
    invariant were_drawn(shares, edition, old @stocks, @stocks)

    share = @draw(edition, wanted)
    wanted -= share.cores
    shares.push(share)
  }

  shares
}

// The shares come from lots of the right edition, and are exactly what was drawn from each.
pub spec fn were_drawn(shares: [Share], edition: Str, before: [Stock], after: [Stock]) -> Bool {
  before.size == after.size
    and every share in shares {
      share.cores >= 0
        and any stock in before { stock.lot == share.lot and stock.converts_to(edition) }
    }
    and if have_distinct_lots(before) {
      every at, stock in before {
        after[at].drawn.units == stock.drawn.units + taken_from(shares, stock.lot)
      }
    }
}

// Draws as much of `wanted` as the edition's next stock has.
fn Pool.draw(edit self, edition: Str, wanted: Cores) -> Share {
  require wanted > 0
  claim are_same_licenses(@stocks, old @stocks)
  claim have_less_left(@stocks, old @stocks, edition, result.cores.units)
  claim result.cores <= wanted and were_drawn([result], edition, old @stocks, @stocks)

  at = @queues[edition].last() else panic("a stock stays in its queue while it has cores")
  conversion = @stocks[at].conversion else panic("only a stock that converts is in a queue")
  remaining = conversion.cores * @stocks[at].licenses - @stocks[at].drawn
  cores = min(wanted, remaining)

  @stocks[at].drawn += cores
  @available[edition] -= cores
  if cores == remaining { _ = @queues[edition].pop() }
  Share { lot: @stocks[at].lot, cores }
}
