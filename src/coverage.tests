import ./samples { stock_of }
import ./terms { Conversion }
import ./units { Quantity }

// Serves these needs from eight cores.
fn place(sizes: [Quantity], for_sale: List<Text> = []) -> List<Placement> {
  stock = stock_of("P", 2, Conversion { edition: "basic", cores: 4 })
  needs = sizes.map(cores => Need { installation: "db", edition: "basic", cores })
  assign([stock], needs, Set.of(for_sale)).placements
}

fn covered(sizes: [Quantity]) -> List<Bool> {
  place(sizes).map(placement => placement.shares is not none)
}

test "earlier installations are served first" {
  expect covered([]) == []
  expect covered([8, 4, 4]) == [true, false, false]
  expect covered([4, 4, 8]) == [true, true, false]
}

test "a gap takes nothing from the installations after it" {
  expect covered([6, 3, 2, 1]) == [true, false, true, false]
  expect covered([Int.max_value(), 8]) == [false, true]
}

test "where cores are for sale, an installation takes what's left and buys the rest" {
  expect place([6, 3, 2], ["basic"]).map(each => Int(each.bought)) == [0, 1, 2]
  expect place([Int.max_value()], ["basic"])[0].bought == Int.max_value() - 8
  expect place([6, 3, 2], ["pro"]) == place([6, 3, 2])
}
