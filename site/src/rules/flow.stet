// The three ways that water moves: in with the tide, along a chain of mills, and across a basin to
// the mill that drains it. Each is defined as a kind of path, and then found by the same search.
import ./grid { Spot, tile_count, touches }
import ./land { Land }
import ./routes { Fare, Route, cheapest, cost_of, costs_at_most, is_allowed, is_unbroken }

// A way for the tide to come in from the open sea without meeting a wall.
pub spec fn is_leak(tiles: Land, path: [Spot]) -> Bool {
  is_unbroken(path)
    and tiles[path[0]].ground == :open_sea
    and every i in 1..path.size { not tiles[path[i]].is_wall() }
}

pub spec fn tide_reaches(tiles: Land, spot: Spot) -> Bool {
  any path: [Spot] { is_leak(tiles, path) and path[path.size - 1] == spot }
}

// An unbroken line of ditches and mills that begins in the sea.
pub spec fn is_chain(tiles: Land, path: [Spot]) -> Bool {
  is_unbroken(path)
    and tide_reaches(tiles, path[0])
    and every i in 1..path.size { tiles[path[i]].work.carries_water }
}

pub spec fn mills_along(tiles: Land, chain: [Spot]) -> Int {
  require chain.size > 0

  chain[1..].count(spot => tiles[spot].work.is_mill)
}

// A way from a mill across the floor of a basin that the mill stands in or beside.
pub spec fn is_intake(tiles: Land, path: [Spot]) -> Bool {
  is_unbroken(path)
    and tiles[path[0]].work.is_mill
    and (every i in 0..path.size { not tide_reaches(tiles, path[i]) })
    and every i in 1..path.size { not tiles[path[i]].is_wall() }
}

pub spec fn are_tides(tiles: Land, tides: [Route?]) -> Bool {
  tides.size == tile_count
    and every spot: Spot { (tides[spot] is not none) == tide_reaches(tiles, spot) }
}

pub fn find_tides(tiles: Land) -> List<Route?> {
  claim are_tides(tiles, result)

  fares = tiles.map(tile => Fare {
    start: if tile.ground == :open_sea { 0 } else { none },
    toll: if tile.is_wall() { none } else { 0 },
  })

  cheapest(fares)
}

// Each tile has the chain with the fewest mills, since water would run back down any shortcut.
pub spec fn are_chains(tiles: Land, chains: [Route?]) -> Bool {
  chains.size == tile_count
    and (every spot: Spot {
      if chains[spot] is some(Route { path, cost }) {
        is_chain(tiles, path) and path[path.size - 1] == spot and cost == mills_along(tiles, path)
      }
    })
    and every path: [Spot] {
      if is_chain(tiles, path) {
        costs_at_most(chains[path[path.size - 1]], mills_along(tiles, path))
      }
    }
}

// A mill takes its water from at most one level below any water beside it, and a ditch from none.
pub spec fn lift_one_level(tiles: Land, chains: [Route?]) -> Bool {
  chains.size == tile_count and every outlet: Spot {
    every spot: Spot {
      if touches(outlet, spot)
          and tiles[spot].work.carries_water
          and chains[outlet] is some(above) {
        costs_at_most(chains[spot], above.cost + (if tiles[spot].work.is_mill { 1 } else { 0 }))
      }
    }
  }
}

pub fn find_chains(tiles: Land, tides: [Route?]) -> List<Route?> {
  proved require are_tides(tiles, tides)
  claim are_chains(tiles, result)
  claim lift_one_level(tiles, result)

  fares = List.filled_by(tile_count, spot => Fare {
    start: if tides[spot] is none { none } else { 0 },
    toll: if tiles[spot].work.is_mill { 1 } else if tiles[spot].work == :ditch { 0 } else { none },
  })

  // Only mills charge a toll, so the cheapest route is the chain with the fewest.
  prove every path: [Spot] {
    if path.size > 0 { cost_of(fares, path) == mills_along(tiles, path) }
  }

  cheapest(fares)
}

// Each tile is drained by the mill with the longest chain. The cost is minus that many mills.
pub spec fn are_intakes(tiles: Land, chains: [Route?], intakes: [Route?]) -> Bool {
  chains.size == tile_count
    and intakes.size == tile_count
    and (every spot: Spot {
      if intakes[spot] is some(Route { path, cost }) {
        is_intake(tiles, path)
          and path[path.size - 1] == spot
          and chains[path[0]] is some(chain)
          and cost == -chain.cost
      }
    })
    and every path: [Spot] {
      if is_intake(tiles, path) and chains[path[0]] is some(chain) {
        costs_at_most(intakes[path[path.size - 1]], -chain.cost)
      }
    }
}

pub fn find_intakes(tiles: Land, tides: [Route?], chains: [Route?]) -> List<Route?> {
  proved require are_tides(tiles, tides) and are_chains(tiles, chains)
  claim are_intakes(tiles, chains, result)

  fares = List.filled_by(tile_count, spot => {
    is_enclosed = tides[spot] is none
    Fare {
      start: if is_enclosed and tiles[spot].work.is_mill and chains[spot] is some(chain) {
        -chain.cost
      } else {
        none
      },
      toll: if is_enclosed and not tiles[spot].is_wall() { 0 } else { none },
    }
  })

  // Crossing a basin is free, so all that counts is which mill a route begins at.
  prove every path: [Spot] {
    if path.size > 0 { cost_of(fares, path) == (fares[path[0]].start else 0) }
  }

  cheapest(fares)
}

// Whether there's a way from one tile to the other that meets no wall.
pub spec fn share_a_basin(tiles: Land, from: Spot, to: Spot) -> Bool {
  any path: [Spot] {
    is_unbroken(path)
      and path[0] == from
      and path[path.size - 1] == to
      and every i in 1..path.size { not tiles[path[i]].is_wall() }
  }
}

pub fn basin_of(tiles: Land, from: Spot) -> List<Spot> {
  claim every spot: Spot { result.has(spot) == share_a_basin(tiles, from, spot) }
  claim result.has(from)

  ways = cheapest(List.filled_by(tile_count, spot => Fare {
    start: if spot == from { 0 } else { none },
    toll: if tiles[spot].is_wall() { none } else { 0 },
  }))

  grid.spots_where(spot => ways[spot] is not none)
}
