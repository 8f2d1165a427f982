import random
import ../rules/flow { basin_of }
import ../rules/helpers { middle, ringed_flat }
import ../rules/water { Water }

test "a ring has one number in each of its basins, and one name at most" (seed: u32) {
  var rng = random.new(seed), tiles = ringed_flat(1, 6)
  tiles[middle].ground = :village
  for spot in grid.ring_around(middle, 6) { tiles[spot].work = :mill_on_dike }
  for spot in grid.spots_where(spot => grid.distance(spot, middle) is 1..=5) {
    if rng.below(2) == 0 { tiles[spot].work = :dike } else { tiles[spot].won_in = 3 * rng.below(3) }
  }

  rings = country.rings(Water(tiles))
  labels = place(rings, tiles)
  for i, ring in rings {
    own = labels.filter(label => label.number == i + 1)
    expect own.all(label => ring.spots.has(label.spot)) and own.count(label => label.has_name) <= 1
    for spot in ring.spots {
      basin = basin_of(tiles, spot)
      expect own.count(label => basin.has(label.spot)) == 1
    }
  }

  areas = labels.map(area_of) + [village_area()]
  expect areas.all(area => areas.count(other => other.touches(area)) == 1)
}
