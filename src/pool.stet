// Turns licenses into cores, and assigns those to installations.
import ./problem { Problem }
import ./stock { Stock, goes_first, order_of_licenses }
import ./terms { Conversion }
import ./units { Cores, Count, Name, Quantity }

part claims/pool

// The whole cores that an installation has to have.
pub data Need { installation: Name, edition: Name, cores: Quantity }

// The part of an installation's cores that comes from one lot.
pub data Share { lot: Name, cores: Cores }

pub type Pool {
  pub readonly stocks: List<Stock>,
  // For each edition, the cores that are left, and the stocks that have them, in turn.
  pub readonly available: Map<Text, Cores>,
  queues: Map<Text, Deque<Size>>,
}
  claim every stock in @stocks { 0 <= stock.drawn.units <= stock.worth(stock.surrendered()) }
  claim every edition: Text { units_of(@available, edition) == left(@stocks, edition) }
  claim are_queues_for(@queues, @stocks), are_queued_in_turn(@queues, @stocks)
  claim are_drawn_in_turn(@stocks)

pub fn Pool.new(take stocks: List<Stock>) -> Pool {
  require stocks.all(stock => stock.drawn == 0)
  claim if succeeds { result.stocks == stocks }

  Pool { available: cores_by_edition(stocks), queues: queues_for(stocks), stocks }
}

pub fn cores_by_edition(stocks: [Stock]) -> Map<Text, Cores> {
  proved require every stock in stocks { stock.drawn == 0 }
  claim if succeeds {
    every edition: Text { units_of(result, edition) == left(stocks, edition) }
  }

  var available = Map<Text, Cores>()
  for stock in stocks {
    Conversion { edition, cores } = stock.conversion else continue
    worth = cores.units.checked_mul(stock.surrendered())
      else fail Problem.too_large("the number of cores from lot {stock.lot.id}")
    available[edition] = Cores.units(worth).checked_add(available.get(edition) else 0)
      else fail Problem.too_large("the number of cores of {edition}")
  }

  available
}

pub fn whole_cores(available: Map<Text, Cores>, edition: Str) -> Int {
  (available.get(edition) else 0).to_int(:floor)
}

fn queues_for(stocks: [Stock]) -> Map<Text, Deque<Size>> {
  proved require every stock in stocks { stock.drawn == 0 }
  claim are_queues_for(result, stocks), are_queued_in_turn(result, stocks)

  order = order_of_licenses(stocks)
  var queues = Map<Text, Deque<Size>>()
  for done, at in order {
    invariant every earlier in order[..done] { is_queued(queues, stocks, earlier) }
    invariant every _, queue in queues { is_in_turn(queue, stocks) }
    invariant every _, queue in queues {
      every each in queue { order[..done].has(each) }
    }

    conversion = stocks[at].conversion else continue
    if stocks[at].surrendered() > 0 {
      queues.get_or_insert(conversion.edition, Deque()).push_back(at)
    }
  }

  queues
}

// Draws this many whole cores of an edition. If too few are left, it draws nothing.
pub fn Pool.cover(edit self, edition: Str, cores: Count) -> List<Share>? {
  claim are_same_licenses(@stocks, old @stocks)
  claim (result is none) == (left(old @stocks, edition) < cores * 1000)
  claim if result is none { @stocks == old @stocks }
  claim if result is some(shares) {
    shares.sum(share => share.cores.units) == cores * 1000
      and were_drawn(shares, edition, old @stocks, @stocks)
      and have_less_left(@stocks, old @stocks, edition, cores * 1000)
  }

  if cores > whole_cores(@available, edition) { return none }

  var shares = List<Share>(), wanted = Cores(cores)
  while wanted > 0 {
    invariant are_same_licenses(@stocks, old @stocks)
    invariant have_less_left(@stocks, old @stocks, edition, cores * 1000 - wanted.units)
    invariant shares.sum(share => share.cores.units) + wanted.units == cores * 1000
    invariant were_drawn(shares, edition, old @stocks, @stocks)

    share = @draw(edition, wanted)
    wanted -= share.cores
    shares.push(share)
  }

  shares
}

// Draws as much of `wanted` as the edition's next stock has.
fn Pool.draw(edit self, edition: Str, wanted: Cores) -> Share {
  require wanted > 0
  claim are_same_licenses(@stocks, old @stocks)
  claim have_less_left(@stocks, old @stocks, edition, result.cores.units)
  claim result.cores <= wanted and were_drawn([result], edition, old @stocks, @stocks)

  at = @queues[edition].first() else panic("a stock stays in its queue while it has cores")
  conversion = @stocks[at].conversion else panic("only a stock that converts is in a queue")
  remaining = conversion.cores * @stocks[at].surrendered() - @stocks[at].drawn
  cores = min(wanted, remaining)

  @stocks[at].drawn += cores
  @available[edition] -= cores
  if cores == remaining {
    spec queue = @queues[edition]
    @queues[edition].pop_front()

    // The rest of the queue moves up by one, and so stays in turn.
    prove every i in 0..@queues[edition].size { @queues[edition][i] == queue[i + 1] }
    prove is_in_turn(@queues[edition], old @stocks)
  }

  Share { lot: @stocks[at].lot.id, cores }
}
