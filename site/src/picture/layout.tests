import ../rules/helpers { middle, ringed_flat }

test "an outline has a loop for each border, and a curve for each edge" {
  ring = outline(grid.ring_around(middle, 1))
  expect ring.bytes.count(c => c == 'M') == 2 and ring.bytes.count(c => c == 'Q') == 18 + 6
  expect outline([]) == ""
}

test "pointing near the middle of a tile picks that tile" {
  var tiles = ringed_flat(1, 3)
  tiles[middle + 3].work = :mill_on_dike
  water = Water(tiles)
  for spot in all_spots {
    drawn = surface(water, spot)
    expect spot_under(water, Point { x: drawn.x + 15.0, y: drawn.y - 9.0 }) == spot
  }
}
