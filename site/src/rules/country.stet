// What the player has made: how it ranks, and the rings in which it was won.
import ./game { decade_count }
import ./grid { Spot, spots_where }
import ./water { Water }

// A country is judged by its harvest. If it were by its acres, the best last move would be to dig
// away all of its inner rings.
pub table Rank | title: Str          | least_harvest: Int {
  village      | "A fishing village" | 0
  farm         | "A farm"            | 45
  parish       | "A parish"          | 90
  province     | "A province"        | 150
  country      | "A small country"   | 220
  republic     | "A golden republic" | 340
}

pub fn rank_for(harvest: Int) -> Rank {
  Rank.all.last_where(rank => rank.least_harvest <= harvest) else :village
}

pub fn next_rank(harvest: Int) -> Rank? {
  Rank.all.first_where(rank => rank.least_harvest > harvest)
}

// The land that was won in one decade, and is still dry.
pub data Ring { key decade: Int, spots: List<Spot> }

pub fn rings(water: Water) -> List<Ring> {
  claim every i in 1..result.size { result[i - 1].decade < result[i].decade }
  claim every ring in result {
    every spot: Spot { ring.spots.has(spot) == is_in_ring(water, spot, ring.decade) }
  }

  claim every decade in 0..decade_count {
    every spot: Spot {
      if is_in_ring(water, spot, decade) {
        any ring in result { ring.decade == decade }
      }
    }
  }

  var found = List<Ring>()
  for decade in 0..decade_count {
    spots = spots_where(spot => water.is_drained(spot) and water.tiles[spot].won_in == decade)
    if not spots.is_empty() { found.push(Ring { decade, spots }) }
  }

  found
}

spec fn is_in_ring(water: Water, spot: Spot, decade: Int) -> Bool {
  water.is_drained(spot) and water.tiles[spot].won_in == decade
}

const ring_names: [Str; decade_count] = [
  "Oudeland", "Beemster", "Purmer", "Wormer", "Schermer", "Zijpe", "Starnmeer", "Wieringen",
  "Koegras", "Nieuwland",
]

pub fn Ring.name(self) -> Str { ring_names[@decade] }

// The tile that's best surrounded by the rest of the ring, where there's room for its name.
pub fn Ring.heart(self) -> Spot {
  best = @spots.max_by(spot => @spots.sum(other => max(0, 4 - grid.distance(spot, other)).pow(2)))
  best else panic("a ring is never empty")
}
