import ./units { SomeCores }

fn stock(lot: Str, licenses: Count, cores: SomeCores, edition: Str = "basic") -> Stock {
  Stock { lot, licenses, conversion: Conversion { edition, cores } }
}

fn Pool.ask(edit self, cores: Quantity, edition: Str = "basic") -> Text {
  shares = @cover(Need { installation: "db", edition, cores }) else return "gap"
  shares.map(share => "{share.lot} {share.cores.text().without_trailing_zeros()}").join(", ")
}

fn Pool.given_up(self) -> List<Int> { @stocks.map(each => each.surrendered()) }

test "parts of cores from different lots add up to a whole one" {
  var pool = Pool([stock("A", 1, 2.5), stock("B", 1, 2.5)])
  expect pool.ask(5) == "A 2.5, B 2.5"
  expect pool.given_up() == [1, 1]
}

test "part of a core covers nothing" {
  var pool = Pool([stock("A", 1, 2.999)])
  expect pool.ask(3) == "gap"
  expect pool.given_up() == [0]
  expect pool.ask(2) == "A 2"
  expect pool.ask(1) == "gap"
}

test "cores come only from licenses that convert to the edition" {
  var pool = Pool([stock("A", 1, 8, "pro"), Stock { lot: "B", licenses: 9, conversion: none }])
  expect pool.ask(1) == "gap"
  expect pool.ask(1, "pro") == "A 1"
  expect pool.given_up() == [1, 0]
}

test "the most valuable licenses go first, then the least lapsed, then the first listed" {
  lapsed = Stock { ..stock("A", 1, 2), lapsed_days: 9 }
  var pool = Pool([lapsed, stock("B", 1, 2), stock("C", 1, 2), stock("D", 1, 8)])
  expect pool.ask(13) == "D 8, B 2, C 2, A 1"
}

test "a lot that was all upgraded has no share" {
  var pool = Pool([stock("A", 0, 8), stock("B", 1, 2)])
  expect pool.ask(1) == "B 1"
}

test "more cores than can be counted are refused" {
  expect Pool([stock("A", Int.max_value(), 2)]) fails :too_large(_)
  expect Pool([stock("A", Int.max_value(), 0.001), stock("B", 1, 1)]) fails :too_large(_)
}

type Few = Int where 0 <= it <= 4
type Small = Int where 1 <= it <= 12

test "no smaller number of licenses would cover as much, and no gap could be filled" (
  lots: [(Few, Small); 3],
  needs: List<Small>,
) {
  // Each lot has a number of licenses, and what one is worth in quarters of a core.
  var pool =
    Pool(List.filled_by(3, at => stock("L{at}", lots[at].0, Cores.units(250 * lots[at].1))))
  var covered = 0, gaps = List<Int>()
  for cores in needs {
    if pool.ask(cores) == "gap" { gaps.push(cores) } else { covered += cores }
  }

  quarters = lots.sum(((licenses, worth)) => licenses * worth)
  expect gaps.all(cores => 4 * (covered + cores) > quarters)

  var enough = List<Int>()
  for a in 0..=lots[0].0 {
    for b in 0..=lots[1].0 {
      for c in 0..=lots[2].0 {
        if a * lots[0].1 + b * lots[1].1 + c * lots[2].1 >= 4 * covered { enough.push(a + b + c) }
      }
    }
  }

  expect enough.min() == pool.given_up().sum()
}
