import ./terms { Conversion }
import ./units { Quantity }

// Says which of these needs eight cores cover.
fn covered(sizes: [Quantity]) -> List<Bool> {
  stock = Stock { lot: "P", licenses: 2, conversion: Conversion { edition: "basic", cores: 4 } }
  needs = sizes.map(cores => Need { installation: "db", edition: "basic", cores })
  assign([stock], needs).placements.map(placement => placement.shares is not none)
}

test "earlier installations are served first" {
  expect covered([]) == []
  expect covered([8, 4, 4]) == [true, false, false]
  expect covered([4, 4, 8]) == [true, true, false]
}

test "a gap takes nothing from the installations after it" {
  expect covered([6, 3, 2, 1]) == [true, false, true, false]
  expect covered([Int.max_value(), 8]) == [false, true]
}
