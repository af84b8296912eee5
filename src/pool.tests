import ./samples { stock_of }
import ./units { SomeCores }

fn stock(lot: Str, licenses: Count, cores: SomeCores, edition: Str = "basic") -> Stock {
  stock_of(lot, licenses, Conversion { edition, cores })
}

fn Pool.ask(edit self, cores: Quantity, edition: Str = "basic") -> Text {
  shares = @cover(edition, cores) else return "gap"
  shares.map(share => "{share.lot} {share.cores.text().without_trailing_zeros()}").join(", ")
}

fn Pool.drawn(self) -> List<Cores> { @stocks.map(each => each.drawn) }

test "parts of cores from different lots add up to a whole one" {
  var pool = Pool([stock("A", 1, 2.5), stock("B", 1, 2.5)])
  expect pool.ask(5) == "A 2.5, B 2.5"
  expect pool.drawn() == [2.5, 2.5]
}

test "part of a core covers nothing" {
  var pool = Pool([stock("A", 1, 2.999)])
  expect pool.ask(3) == "gap"
  expect pool.drawn() == [0]
  expect pool.ask(2) == "A 2"
  expect pool.ask(1) == "gap"
}

test "cores come only from licenses that convert to the edition" {
  var pool = Pool([stock("A", 1, 8, "pro"), stock_of("B", 9, none)])
  expect pool.ask(1) == "gap"
  expect pool.ask(1, "pro") == "A 1"
  expect pool.drawn() == [1, 0]
}

test "the most valuable licenses go first, then the least lapsed, then the first listed" {
  lapsed = Stock { ..stock("A", 1, 2), lapsed_days: 9 }
  var pool = Pool([lapsed, stock("B", 1, 2), stock("C", 1, 2), stock("D", 1, 8)])
  expect pool.ask(13) == "D 8, B 2, C 2, A 1"
}

test "a lot that was all upgraded has no share" {
  var pool = Pool([stock("A", 0, 8), stock("B", 1, 2)])
  expect pool.ask(1) == "B 1"
}

test "more cores than can be counted are refused" {
  expect Pool([stock("A", Int.max_value(), 2)]) fails :too_large(_)
  expect Pool([stock("A", Int.max_value(), 0.001), stock("B", 1, 1)]) fails :too_large(_)
}
