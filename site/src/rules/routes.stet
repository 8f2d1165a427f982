// One search answers every question about water: where the tide reaches, how many mills lie between
// a ditch and the sea, and which mill drains a field. It finds the cheapest route to each tile.
import ./grid { Spot, neighbors, tile_count, touches }

// What it costs for a route to begin on a tile, and to step onto it. None means that it can't.
pub data Fare { start: Int?, toll: Int? }

pub data Route { path: List<Spot>, cost: Int }

// Whether each tile of the path touches the one before.
pub spec fn is_unbroken(path: [Spot]) -> Bool {
  path.size > 0 and every i in 1..path.size { touches(path[i - 1], path[i]) }
}

pub spec fn is_allowed(fares: [Fare], path: [Spot]) -> Bool {
  fares.size == tile_count
    and is_unbroken(path)
    and fares[path[0]].start is not none
    and every i in 1..path.size { fares[path[i]].toll is not none }
}

pub spec fn cost_of(fares: [Fare], path: [Spot]) -> Int {
  require fares.size == tile_count and path.size > 0

  if path.size == 1 { return fares[path[0]].start else 0 }
  cost_of(fares, path[..path.size - 1]) + (fares[path[path.size - 1]].toll else 0)
}

pub spec fn is_route_to(fares: [Fare], route: Route, spot: Int) -> Bool {
  is_allowed(fares, route.path)
    and route.path[route.path.size - 1] == spot
    and route.cost == cost_of(fares, route.path)
}

pub spec fn costs_at_most(route: Route?, limit: Int) -> Bool {
  route is some(found) and found.cost <= limit
}

// Every route is a real one, and for the first `begun` tiles, it's no worse than beginning there.
spec fn are_sound(fares: [Fare], routes: [Route?], begun: Int) -> Bool {
  fares.size == tile_count and routes.size == tile_count and every spot: Spot {
    (if routes[spot] is some(route) { is_route_to(fares, route, spot) })
      and (if spot < begun and fares[spot].start is some(start) {
        costs_at_most(routes[spot], start)
      })
  }
}

// No neighbor of this tile would be better off with a route through it.
pub spec fn is_settled(fares: [Fare], routes: [Route?], spot: Spot) -> Bool {
  require fares.size == tile_count and routes.size == tile_count

  every next: Spot {
    if touches(spot, next) and routes[spot] is some(route) and fares[next].toll is some(toll) {
      costs_at_most(routes[next], route.cost + toll)
    }
  }
}

const highest_fare = 99

// No toll pays a route to go round in circles, and no fare is so high that a sum could overflow.
spec fn are_modest(fares: [Fare]) -> Bool {
  every fare in fares {
    (fare.start else 0) <= highest_fare and 0 <= (fare.toll else 0) <= highest_fare
  }
}

// How much cheaper the routes could still get. Having no route counts as dearer than having any.
spec fn slack(routes: [Route?]) -> Int {
  routes.sum(route => (route?.cost else (Int.max_value() + 1)) - Int.min_value())
}

// Returns the cheapest route to each tile, or none for a tile that can't be reached.
pub fn cheapest(fares: [Fare]) -> List<Route?> {
  proved require fares.size == tile_count and are_modest(fares)
  claim terminates
  claim never panics
  claim result.size == tile_count
  claim every spot: Spot { is_settled(fares, result, spot) }
  claim every spot: Spot {
    if result[spot] is some(route) { is_route_to(fares, route, spot) }
  }

  claim every path: [Spot] {
    if is_allowed(fares, path) {
      costs_at_most(result[path[path.size - 1]], cost_of(fares, path))
    }
  }

  // This is why adding a toll can't overflow.
  prove every path: [Spot] {
    if path.size > 0 { cost_of(fares, path) <= highest_fare * path.size }
  }

  var routes: List<Route?> = List.filled(tile_count, none), waiting = Deque<Spot>()
  for spot in 0..tile_count {
    invariant are_sound(fares, routes, spot)

    // Every tile that has a route is waiting to pass it on.
    invariant every other: Spot { waiting.has(other) or routes[other] is none }

    cost = fares[spot].start else continue
    routes[spot] = Route { path: [spot], cost }
    waiting.push_back(spot)
  }

  while waiting.pop_front() is some(spot) {
    invariant are_sound(fares, routes, tile_count)
    invariant every other: Spot { waiting.has(other) or is_settled(fares, routes, other) }
    decreases slack(routes) + waiting.size

    spec work_left = slack(routes) + waiting.size
    route = copy routes[spot] else continue
    around = neighbors(spot)
    for at, next in around {
      invariant are_sound(fares, routes, tile_count)
      invariant every other: Spot {
        other == spot or waiting.has(other) or is_settled(fares, routes, other)
      }

      invariant slack(routes) + waiting.size <= work_left
      invariant waiting.has(spot) or (routes[spot] is some(now) and now.cost == route.cost)
      invariant every done in around[..at] {
        if fares[done].toll is some(toll) { costs_at_most(routes[done], route.cost + toll) }
      }

      cost = route.cost + (fares[next].toll else continue)
      if routes[next] is some(known) and known.cost <= cost { continue }
      routes[next] = Route { path: route.path + [next], cost }
      waiting.push_back(next)
    }
  }

  prove every path: [Spot] {
    if is_allowed(fares, path) {
      costs_at_most(routes[path[path.size - 1]], cost_of(fares, path))
    }
  } by {
    none_is_cheaper(fares, routes, path)
  }

  routes
}

proof fn none_is_cheaper(fares: [Fare], routes: [Route?], path: [Spot]) {
  require are_sound(fares, routes, tile_count) and is_allowed(fares, path)
  require every spot: Spot { is_settled(fares, routes, spot) }
  claim costs_at_most(routes[path[path.size - 1]], cost_of(fares, path))

  if path.size > 1 { none_is_cheaper(fares, routes, path[..path.size - 1]) }
}
