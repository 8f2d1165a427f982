// Where the water stands. That depends on nothing but the land, so it's worked out afresh each
// time.
import ./flow { are_chains, are_intakes, are_tides, is_chain, is_intake, is_leak, mills_along }
import ./grid { Spot, spots_where, touches }
import ./land { Land }
import ./routes { Route }

pub type Water {
  pub readonly tiles: Land,
  tides: List<Route?>,
  chains: List<Route?>,
  intakes: List<Route?>,
}
  claim are_tides(@tiles, @tides)
  claim are_chains(@tiles, @chains) and flow.lift_one_level(@tiles, @chains)
  claim are_intakes(@tiles, @chains, @intakes)

pub fn Water.new(tiles: Land) -> Water {
  claim result.tiles == tiles
  claim terminates
  claim never panics

  tides = flow.find_tides(tiles)
  chains = flow.find_chains(tiles, tides)
  intakes = flow.find_intakes(tiles, tides, chains)
  Water { tiles, tides, chains, intakes }
}

pub fn Water.is_tidal(self, spot: Spot) -> Bool {
  claim result == flow.tide_reaches(@tiles, spot)

  @tides[spot] is not none
}

// How many levels below the sea the mills keep the water in this tile's basin.
pub fn Water.level(self, spot: Spot) -> Int { -(@intakes[spot]?.cost else 0) }

pub fn Water.covers(self, spot: Spot) -> Bool {
  not @tiles[spot].is_wall() and @tiles[spot].depth > @level(spot)
}

// Whether this is dry land below the sea. A wall isn't, though no water covers it.
pub fn Water.is_drained(self, spot: Spot) -> Bool {
  not @tiles[spot].is_wall() and not @covers(spot)
}

pub fn Water.drained(self) -> List<Spot> {
  claim every spot: Spot { result.has(spot) == @is_drained(spot) }

  spots_where(spot => @is_drained(spot))
}

// The tiles that go under when the water changes from the one to the other.
pub fn flooded(before: Water, after: Water) -> List<Spot> {
  claim every spot: Spot {
    result.has(spot) == (not before.covers(spot) and after.covers(spot))
  }

  spots_where(spot => not before.covers(spot) and after.covers(spot))
}

// For a mill or a ditch that's joined to the sea, how many levels down it takes its water from.
pub fn Water.lift(self, spot: Spot) -> Int? {
  claim if result is some(levels) {
    any chain: [Spot] {
      is_chain(@tiles, chain)
        and chain[chain.size - 1] == spot
        and mills_along(@tiles, chain) == levels
    }
  }

  claim if result is none and not @is_tidal(spot) {
    every chain: [Spot] {
      not (is_chain(@tiles, chain) and chain[chain.size - 1] == spot)
    }
  }

  if @is_tidal(spot) { none } else { @chains[spot]?.cost }
}

// The mill at the inner end of the chain that drains this tile's basin.
pub fn Water.mill_for(self, spot: Spot) -> Spot? {
  intake = try @intakes[spot]
  intake.path[0]
}

// The tiles that lead from the sea to this mill or ditch. There are none if it's cut off.
pub fn Water.chain_to(self, spot: Spot) -> List<Spot> { @chains[spot]?.path else [] }

// The marks go by `covers`, and the fields by `is_drained`, so the two have to agree.
pub proof fn a_tile_is_a_wall_or_wet_or_dry(water: Water, spot: Spot) {
  claim if water.tiles[spot].is_wall() {
    not water.covers(spot) and not water.is_drained(spot)
  } else {
    water.covers(spot) != water.is_drained(spot)
  }
}

// A basin drains only if it's fully enclosed: the sea covers every tile that it has a way into.
pub proof fn a_gap_lets_the_sea_in(water: Water, path: [Spot]) {
  require is_leak(water.tiles, path)
  claim not water.is_drained(path[path.size - 1])
}

// It also needs an unbroken chain to the sea, with a mill for every level that the ground lies
// below it.
pub proof fn dry_land_has_a_mill_for_each_level(water: Water, spot: Spot) {
  claim if water.is_drained(spot) {
    water.intakes[spot] is some(Route { path, .. })
      and is_intake(water.tiles, path)
      and path[path.size - 1] == spot
      and water.chains[path[0]] is some(chain)
      and is_chain(water.tiles, chain.path)
      and chain.path[chain.path.size - 1] == path[0]
      and mills_along(water.tiles, chain.path) >= water.tiles[spot].depth
  }
}

// Those two things are enough, unless a shortcut with too few mills lets the water run back.
pub proof fn enough_mills_drain_a_basin(water: Water, chain: [Spot], intake: [Spot], spot: Spot) {
  require is_intake(water.tiles, intake) and intake[intake.size - 1] == spot
  require is_chain(water.tiles, chain) and chain[chain.size - 1] == intake[0]
  require every other: [Spot] {
    if is_chain(water.tiles, other) and other[other.size - 1] == intake[0] {
      mills_along(water.tiles, other) >= water.tiles[spot].depth
    }
  }

  claim not water.covers(spot)
}

// No mill lifts more than one level into any water beside it, and a ditch lifts nothing.
pub proof fn no_mill_lifts_more_than_one_level(water: Water, spot: Spot, outlet: Spot) {
  require touches(outlet, spot) and water.tiles[spot].work.carries_water

  spec most = if water.tiles[spot].work.is_mill { 1 } else { 0 }
  claim if water.lift(spot) is some(low) and water.is_tidal(outlet) { low <= most }
  claim if water.lift(spot) is some(low) and water.lift(outlet) is some(high) { low - high <= most }

  if water.is_tidal(outlet) {
    sea: [Spot] = [outlet]
    prove is_chain(water.tiles, sea) and mills_along(water.tiles, sea) == 0
  }
}

// A basin is never drawn lower than the level that its mill takes water from.
pub proof fn a_basin_stands_at_the_level_of_its_mill(water: Water, spot: Spot) {
  claim match water.mill_for(spot) {
    some(mill) => water.lift(mill) == water.level(spot)
    none => water.level(spot) == 0
  }
}

// The water's level depends only on the walls and the works, so sinking land doesn't take it down.
pub proof fn the_same_works_keep_the_same_levels(first: Water, second: Water) {
  require every spot: Spot {
    (a, b) = (first.tiles[spot], second.tiles[spot])
    a.ground == b.ground and a.work == b.work
  }

  claim every spot: Spot { first.level(spot) == second.level(spot) }

  prove every path: [Spot] { is_leak(first.tiles, path) == is_leak(second.tiles, path) }
  prove every spot: Spot {
    flow.tide_reaches(first.tiles, spot) == flow.tide_reaches(second.tiles, spot)
  }

  prove every path: [Spot] { is_chain(first.tiles, path) == is_chain(second.tiles, path) }
  prove every path: [Spot] {
    if path.size > 0 {
      mills_along(first.tiles, path) == mills_along(second.tiles, path)
    }
  }

  prove every spot: Spot { first.chains[spot]?.cost == second.chains[spot]?.cost }
  prove every path: [Spot] {
    is_intake(first.tiles, path) == is_intake(second.tiles, path)
  }
}
