import ./game { Game }
import ./helpers { middle, ringed_flat }

// Seven fields, of which only the eastern one touches the mill.
fn small_polder() -> Game {
  Game(ringed_flat(1, 2), purse: 15).after(:work(:mill, [middle + 2]))
}

fn later(start: Game, decades: Int) -> Game {
  var now = start
  for _ in 0..decades { now = now.after(:wait) }
  now
}

fn census(now: Game) -> List<Int> {
  Crop.all.map(crop => crops(Water(now.tiles)).count(other => other == crop))
}

test "fields come first, then tulips by the mill, then cottages" {
  expect census(small_polder()) == [7, 0, 0]
  expect census(later(small_polder(), 1)) == [6, 1, 0]

  // Two of the six tiles beside the dike are firm.
  expect census(later(small_polder(), 2)) == [4, 1, 2]
  expect later(small_polder(), 3).purse == 3 * 30 + 7 + 8 + 12
}

test "a ditch that leads nowhere waters no tulips" {
  expect census(later(small_polder(), 1).after(:work(:ditch, [middle - 1]))) == [5, 1, 0]
}

test "after thirty years the fields sink under water, and a second mill brings them back" {
  expect later(small_polder(), 1).sinking() == []
  expect later(small_polder(), 2).sinking().size == 7
  sunk = later(small_polder(), 3)
  expect sunk.tiles[middle].depth == 2 and census(sunk) == [0, 0, 0]
  saved = sunk.after(:work(:ditch, [middle + 1])).after(:work(:mill, [middle]))
  expect census(saved) == [0, 3, 2]
}

test "land that's left flooded pays nothing and stops sinking, but keeps its ring" {
  sunk = later(small_polder(), 3)
  lost = later(sunk, 4)
  expect lost.purse == sunk.purse + 4 * 30
  expect lost.tiles[middle] == Tile { ground: :flat, depth: 2, age: 0, won_in: 0 }
}

test "nothing sinks in the last decade, and nothing happens after it" {
  late = later(Game(ringed_flat(1, 2)), 7).after(:work(:mill, [middle + 2]))
  expect later(late, 2).sinking() == []
  end = later(late, 3)
  expect end.is_over() and end.tiles[middle] == Tile { ground: :flat, depth: 1, age: 3, won_in: 7 }
  expect end.after(:wait) == end and end.after(:work(:remove, [middle + 2])) == end
}

test "land that sinks gets no arrow if its chain has a mill to spare" {
  var tiles = ringed_flat(1, 2)
  tiles[middle - 1].depth = 2
  chained = Game(tiles).after(:work(:mill, [middle + 2, middle])).after(:work(:ditch, [middle + 1]))
  expect later(chained, 2).sinking() == [middle - 1]
  expect later(chained, 3).tiles[middle].depth == 2
}

test "a tile that's kept dry sinks in the decade that the survey gives" {
  (start, age) = (each(0, 5, 6, 7), each(0..3))
  pumped = later(Game(ringed_flat(1, 2)), start).after(:work(:mill, [middle + 2]))
  var now = later(pumped, age)
  foretold = now.next_sinking(middle)
  while not now.is_over() and now.tiles[middle].depth == 1 { now = now.after(:wait) }
  expect foretold == if now.tiles[middle].depth == 2 { now.decade } else { none }
}

test "ground five levels down sinks no further" {
  mills = game.Move.work(:mill, [middle + 5, middle + 3, middle + 1, middle - 1, middle - 3])
  ditches = game.Move.work(:ditch, [middle + 4, middle + 2, middle, middle - 2])
  deep = Game(ringed_flat(5, 5), purse: 83).after(mills).after(ditches)
  expect deep.next_sinking(middle) is none
  expect Water(later(deep, 3).tiles).drained().size == 61
}

test "drowned land pays nothing, doesn't sink, and loses its tulips and cottages" {
  bare = Game(ringed_flat(1, 2), purse: 15, rules: :stormy)
  before = later(later(bare, 1).after(:work(:mill, [middle + 2])), 2)
  expect census(before) == [4, 1, 2] and before.sinking() == []
  drowned = before.after(:wait)
  expect drowned.purse == before.purse + 30
  expect drowned.tiles[middle] == Tile { ground: :flat, depth: 1, age: 0, won_in: 1 }
  expect census(drowned.after(:work(:dike, grid.ring_around(middle, 2)))) == [7, 0, 0]
}
