import ./grid { Spot, all_spots, is_on_rim, ring_around }
import ./land { Depth, Land, Tile }

// The middle of the map. Adding n to a spot moves n tiles east.
pub const middle: Spot = 247

pub fn bare_flat(depth: Depth) -> Land {
  all_spots.map(spot => Tile { ground: if is_on_rim(spot) { :open_sea } else { :flat }, depth })
}

// A level flat with one ring of dikes around its middle.
pub fn ringed_flat(depth: Depth, radius: Int) -> Land {
  var tiles = bare_flat(depth)
  for spot in ring_around(middle, radius) { tiles[spot].work = :dike }
  tiles
}
