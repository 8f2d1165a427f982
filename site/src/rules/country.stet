// What the player has made: how it ranks, and the rings in which it was won.
import ./flow { basin_of, share_a_basin }
import ./game { Game, Rules, decade_count }
import ./grid { Spot, spots_where }
import ./land { Land }
import ./water { Water }

// A country is judged by its harvest. If it were by its acres, the best last move would be to dig
// away all of its inner rings.
pub table Rank | title: Str          | if_calm: Int | if_stormy: Int {
  village      | "A fishing village" | 0            | 0
  farm         | "A farm"            | 45           | 45
  parish       | "A parish"          | 90           | 90
  province     | "A province"        | 150          | 150
  country      | "A small country"   | 220          | 220
  republic     | "A golden republic" | 340          | 275
}

pub fn Rank.least_harvest(self, rules: Rules) -> Int {
  if rules.has_storms { @if_stormy } else { @if_calm }
}

pub fn rank_for(harvest: Int, rules: Rules) -> Rank {
  Rank.all.last_where(rank => rank.least_harvest(rules) <= harvest) else :village
}

pub fn next_rank(harvest: Int, rules: Rules) -> Rank? {
  Rank.all.first_where(rank => rank.least_harvest(rules) > harvest)
}

// The land that was won in one decade, and is still dry.
pub type Ring { pub readonly key decade: Int, pub readonly spots: List<Spot> }
  claim 0 <= @decade < decade_count
  claim not @spots.is_empty()

pub fn rings(water: Water) -> List<Ring> {
  claim every later in 0..result.size {
    every earlier in 0..later { result[earlier].decade < result[later].decade }
  }

  claim every ring in result {
    every spot: Spot { ring.spots.has(spot) == is_in_ring(water, spot, ring.decade) }
  }

  claim every decade in 0..decade_count {
    every spot: Spot {
      if is_in_ring(water, spot, decade) {
        any ring in result { ring.decade == decade }
      }
    }
  }

  var found = List<Ring>()
  for decade in 0..decade_count {
    spots = spots_where(spot => water.is_drained(spot) and water.tiles[spot].won_in == decade)
    if not spots.is_empty() { found.push(Ring { decade, spots }) }
  }

  found
}

spec fn is_in_ring(water: Water, spot: Spot, decade: Int) -> Bool {
  water.is_drained(spot) and water.tiles[spot].won_in == decade
}

// The last map leaves out no dry land, and shows none twice.
pub proof fn a_finished_country_is_all_in_rings(end: Game, spot: Spot) {
  require end.is_over() and Water(end.tiles).is_drained(spot)

  spec found = rings(Water(end.tiles))
  claim any ring in found { ring.spots.has(spot) }
  claim every later in 0..found.size {
    every earlier in 0..later {
      not (found[earlier].spots.has(spot) and found[later].spots.has(spot))
    }
  }

  prove end.tiles[spot].won_in is some(decade) and is_in_ring(Water(end.tiles), spot, decade)
}

// The ring's land in each basin that it lies in.
pub fn Ring.by_basin(self, tiles: Land) -> List<Ring> {
  claim every part in result {
    part.decade == @decade and every spot: Spot {
      part.spots.has(spot) == (@spots.has(spot) and share_a_basin(tiles, part.spots[0], spot))
    }
  }

  // No basin is left out, and none comes twice.
  claim every spot in @spots {
    any part in result { part.spots.has(spot) }
  }

  claim every later in 0..result.size {
    every earlier in 0..later { not result[earlier].spots.has(result[later].spots[0]) }
  }

  var parts = List<Ring>()
  for first in @spots {
    if parts.any(part => part.spots.has(first)) { continue }
    rest = basin_of(tiles, first).filter(spot => spot != first and @spots.has(spot))
    parts.push(Ring { decade: @decade, spots: [first] + rest })
  }

  parts
}

const ring_names: [Str; decade_count] = [
  "Oudeland", "Beemster", "Purmer", "Wormer", "Schermer", "Zijpe", "Starnmeer", "Wieringen",
  "Koegras", "Nieuwland",
]

pub fn Ring.name(self) -> Str {
  claim never panics

  ring_names[@decade]
}

// The tile that's best surrounded by the rest of the ring.
pub fn Ring.heart(self) -> Spot {
  claim never panics
  claim @spots.has(result)

  @heart_where(_ => true) else panic("a ring is never empty")
}

// The same, among the tiles that are free.
pub fn Ring.heart_where(self, is_free: pure fn(Spot) -> Bool) -> Spot? {
  @spots.filter(is_free).max_by(spot => @spots.sum(other => closeness(grid.distance(spot, other))))
}

table closeness(distance: Int) -> Int {
  0    => 16
  1    => 9
  2    => 4
  3    => 1
  else => 0
}
