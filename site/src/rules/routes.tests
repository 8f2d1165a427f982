// A map on which only the given tiles can be stepped on, and routes begin at tile 100.
fn fares_with(tolls: [(Spot, Int)]) -> List<Fare> {
  var fares = List.filled(tile_count, Fare { start: none, toll: none })
  fares[100].start = 10
  for (spot, toll) in tolls { fares[spot].toll = toll }
  fares
}

test "a route adds its tolls to the cost of beginning, and can't cross a gap" {
  routes = cheapest(fares_with([(101, 1), (102, 2), (104, 0)]))
  expect routes[102] == Route { path: [100, 101, 102], cost: 13 }
  expect routes[103] is none and routes[104] is none
}

test "a longer way round is taken if it's cheaper" {
  routes = cheapest(fares_with([(101, 5), (102, 0), (77, 0), (78, 1)]))
  expect routes[102] == Route { path: [100, 77, 78, 102], cost: 11 }
}
