// Makes a tidal flat from a seed: shallows around the village, with creeks, banks and a few dunes.
import math { tau }
import random
import ./grid { Spot, all_spots, distance }
import ./land { Depth, Land, Tile }

pub const village: Spot = grid.tile_count / 2

// The ground this near the village is always shallow and clear, so every coast has an easy first
// ring.
pub const first_ring_radius = 3

const dune_ridges = 4
const ridge_length = 3

// The coast's shape is a sum of waves, and these are their phases.
data Shape { phases: List<F64> }

pub fn generate(seed: u32) -> Land {
  claim every tile in result {
    tile.work == :nothing and not tile.has_stump and tile.age == 0 and tile.won_in is none
  }

  // The sea surrounds the flat, so no basin can use the edge of the map as a wall.
  claim every spot: Spot {
    if grid.is_on_rim(spot) { result[spot].ground == :open_sea }
  }

  var rng = random.new(seed)
  shape = Shape { phases: List.filled_by(7, _ => rng.float() * tau) }
  var tiles: Land = all_spots.map(spot => shape.tile_at(spot))
  for _ in 0..dune_ridges { raise_dunes(edit tiles, edit rng) }
  tiles
}

fn Shape.tile_at(self, spot: Spot) -> Tile {
  if spot == village { return Tile { ground: :village } }
  if distance(spot, village) <= first_ring_radius { return Tile { ground: :flat } }

  // These run from -1 to 1 across the map.
  x = F64(grid.column_of(spot)) / F64(grid.short_row) - 1.0
  y = F64(2 * grid.row_of(spot)) / F64(grid.row_count - 1) - 1.0
  way_out = (x * x + y * y).sqrt() / @shore(y.atan2(x))
  if way_out > 1.0 or grid.is_on_rim(spot) {
    return Tile { ground: :open_sea, depth: land.deepest }
  }

  Tile { ground: :flat, depth: @depth(x, y, way_out) }
}

// How far the flat stretches in this direction.
fn Shape.shore(self, angle: F64) -> F64 {
  0.94
    + 0.09 * (3.0 * angle + @phases[0]).sin()
    + 0.06 * (5.0 * angle + @phases[1]).sin()
    - 0.06 * (4.0 * angle).cos()
}

fn Shape.depth(self, x: F64, y: F64, way_out: F64) -> Depth {
  banks = (5.0 * x + 2.0 * y + @phases[2]).sin() * (4.5 * y - 1.5 * x + @phases[3]).sin()
  ripples = (9.0 * x + @phases[4]).sin() * (8.0 * y + @phases[5]).sin()
  creeks = max(0.0, (3.0 * y.atan2(x) + 3.0 * way_out + @phases[6]).sin() - 0.6)
  (0.55 + 2.6 * way_out + 0.8 * banks + 0.2 * ripples + 2.2 * creeks).floor().to_int_clamped(1, 3)
}

// A dune is a wall that costs nothing, so a ridge of them is a good place to end a dike.
fn raise_dunes(edit tiles: Land, edit rng: random.Rng) {
  dunes = all_spots.filter(spot => tiles[spot].ground == :dune)
  sites = all_spots.filter(
    spot => suits_a_dune(tiles, spot) and dunes.all(dune => distance(dune, spot) > 6)
  )
  start = rng.choice(sites) else return
  step = grid.steps[rng.below(6)]
  for i in 0..ridge_length {
    spot = Spot.of(start + i * step) else return
    if not suits_a_dune(tiles, spot) { return }
    tiles[spot] = Tile { ground: :dune }
  }
}

fn suits_a_dune(tiles: Land, spot: Spot) -> Bool {
  tiles[spot].ground == :flat
    and tiles[spot].depth < 3
    and distance(spot, village) > first_ring_radius + 2
}
