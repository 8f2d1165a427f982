// The map is a grid of hexagons, numbered in reading order. Long and short rows take turns, so the
// step from a tile to each of its neighbors is the same everywhere. A step off the end of a row
// wraps around to another, which does no harm, because the rim of the map is all open sea.

pub const short_row = 23
pub const long_row = short_row + 1
pub const row_count = 21
pub const tile_count = row_count * short_row + (row_count + 1) / 2

// The place of a tile on the map.
pub type Spot = Int where 0 <= it < tile_count

// The steps to a tile's six neighbors, clockwise from the east.
pub const steps = [1, long_row, short_row, -1, -long_row, -short_row]

pub const all_spots: List<Spot> = List.filled_by(tile_count, i => Spot(i))

pub fn touches(a: Spot, b: Spot) -> Bool {
  gap = (a - b).abs()
  gap == 1 or gap == short_row or gap == long_row
}

pub fn neighbors(spot: Spot) -> List<Spot> {
  claim every other: Spot { result.has(other) == touches(spot, other) }

  steps.filter_map(step => Spot.of(spot + step))
}

pub fn spots_where(is_wanted: pure fn(Spot) -> Bool) -> List<Spot> {
  claim every spot: Spot { result.has(spot) == is_wanted(spot) }

  // This follows from that, but a caller's proof would have to point to a tile to show it.
  claim result.is_empty() == every spot: Spot { not is_wanted(spot) }

  var found = List<Spot>()
  for spot in 0..tile_count {
    invariant every other: Spot { found.has(other) == (other < spot and is_wanted(other)) }

    if is_wanted(spot) { found.push(spot) }
  }

  found
}

pub fn row_of(spot: Spot) -> Int { 2 * spot / (short_row + long_row) }

// Columns are half a tile wide, so even rows use the even ones and odd rows the odd ones.
pub fn column_of(spot: Spot) -> Int { 2 * spot % (short_row + long_row) }

pub fn spot_at(column: Int, row: Int) -> Spot? {
  claim every spot: Spot {
    (result == spot) == (column_of(spot) == column and row_of(spot) == row)
  }

  if not (0 <= column < short_row + long_row) or (column + row) % 2 != 0 { return none }
  Spot.of((row * (short_row + long_row) + column) / 2)
}

pub fn is_on_rim(spot: Spot) -> Bool {
  not (0 < row_of(spot) < row_count - 1 and 1 < column_of(spot) < 2 * short_row - 1)
}

// The number of steps from one tile to another.
pub fn distance(a: Spot, b: Spot) -> Int {
  rows = (row_of(a) - row_of(b)).abs()
  columns = (column_of(a) - column_of(b)).abs()
  rows + max(0, columns - rows) / 2
}

// Away from the rim, a tile touches just the six that are drawn around it.
pub proof fn tiles_touch_as_hexagons_do(spot: Spot, other: Spot) {
  require not is_on_rim(spot)

  spec apart = ((row_of(spot) - row_of(other)).abs(), (column_of(spot) - column_of(other)).abs())
  claim touches(spot, other) == (apart is (0, 2) | (1, 1))
  claim touches(other, spot) == touches(spot, other)
}

// The tiles that are `radius` steps from `center`, clockwise. They have to be on the map.
pub fn ring_around(center: Spot, radius: Int) -> List<Spot> {
  var ring = List<Spot>(), spot = center + radius * steps[4]
  for step in steps {
    for _ in 0..radius {
      ring.push(spot)
      spot += step
    }
  }

  ring
}

// An unbroken line of tiles that leads to `to`, and leaves out `from`.
pub fn line(from: Spot, to: Spot) -> List<Spot> {
  var spots = List<Spot>(), spot = from
  while spot != to {
    // The first distance rules out a step that wraps around the rim.
    spot = neighbors(spot).min_by(next => (distance(spot, next), distance(next, to)))
      else panic("a tile has neighbors")
    spots.push(spot)
  }

  spots
}

// Draws a stroke on to another tile. Going back over its end rubs that out, and corners are cut, so
// a shaky hand doesn't pay for a line that's two tiles thick.
pub fn extend_stroke(edit stroke: List<Spot>, to: Spot) {
  for spot in line(stroke.last() else to, to) {
    while stroke is [.., earlier, _] and distance(earlier, spot) <= 1 { stroke.pop() }
    if stroke.last() != spot { stroke.push(spot) }
  }
}
