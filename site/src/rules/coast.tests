test "every coast has room to grow, and an easy first ring" (seed: u32) {
  tiles = generate(seed)
  expect tiles.count(tile => tile.ground == :flat) > 270
  expect all_spots.filter(spot => tiles[spot].ground == :village) == [village]
  for spot in all_spots {
    if grid.is_on_rim(spot) { expect tiles[spot].ground == :open_sea }
    if 1 <= distance(spot, village) <= 3 { expect tiles[spot] == Tile { ground: :flat, depth: 1 } }
  }
}

test "a coast depends on its seed alone" {
  expect generate(7) == generate(7) and generate(7) != generate(8)
}
