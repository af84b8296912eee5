import ./customer { Customer }
import ./ledger { Ledger }
import ./samples { installation, purchase, sample_terms, upgrade, year }

// Of three small licenses, which are worth 2.5 basic cores each, one became a large one, worth 8
// pro.
fn trade_for(installations: [Installation], lapsed_days: Count = 0) -> Trade {
  ledger = Ledger(Customer {
    name: "Acme",
    purchases: [purchase("P", "small", 3)],
    upgrades: [upgrade("U", "P", "large", 1)],
  })

  catalog = Catalog(sample_terms())
  stocks = [Stock(catalog, ledger.lots[0], lapsed_days), Stock(catalog, ledger.lots[1], 0)]
  Trade(catalog, stocks, installations, Set(), year(2027))
}

fn Trade.fates(self) -> List<(Int, Int, Int)> {
  @rights.map(right => (right.upgraded, right.surrendered, right.kept))
}

test "an upgraded license counts as its new product only" {
  trade = trade_for([installation("a", "basic", 7), installation("b", "pro", 8)])
  expect trade.gaps == [Need { installation: "a", edition: "basic", cores: 7 }]
  expect trade.covered == [
    Covered { installation: "b", edition: "pro", cores: 8, shares: [Share { lot: "U", cores: 8 }] },
  ]
  expect trade.fates() == [(1, 0, 2), (0, 1, 0)]
}

test "licenses that no installation needs are kept" {
  expect trade_for([]).fates() == [(1, 0, 2), (0, 0, 1)]
  expect trade_for([installation("a", "basic", 2)]).fates() == [(1, 1, 1), (0, 0, 1)]
  expect trade_for([installation("a", "basic", 2.1)]).fates() == [(1, 2, 0), (0, 0, 1)]
}

test "a lot whose support lapsed for too long covers nothing" {
  trade = trade_for([installation("a", "basic", 1)], 31)
  expect trade.covered == [] and trade.rights[0].obstacle == :lapsed_too_long
}

test "an installation has to have its own id, and a known edition" {
  expect trade_for([
    installation("a", "basic", 1),
    installation("a", "pro", 1),
  ]) fails :listed_twice(:installation, "a")
  expect trade_for([installation("a", "gold", 1)]) fails :unknown(:edition, "gold", "a")
}
