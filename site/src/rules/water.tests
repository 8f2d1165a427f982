import graph
import random
import ./grid { all_spots, neighbors, ring_around }
import ./helpers { bare_flat, middle, ringed_flat }
import ./land { Depth, Work }

test "a ring needs a mill, and a mill needs a closed ring" {
  var tiles = ringed_flat(1, 2)
  expect Water(tiles).drained() == []
  tiles[middle + 2].work = :mill_on_dike
  expect Water(tiles).drained().size == 7
  tiles[middle - 2].work = :nothing
  expect Water(tiles).drained() == []
}

test "a dune closes a gap, and a ditch or a mill on the flat doesn't" {
  var tiles = ringed_flat(1, 2)
  tiles[middle + 2].work = :mill_on_dike
  for work in [Work.ditch, Work.mill] {
    tiles[middle - 2].work = work
    expect Water(tiles).drained() == []
  }

  tiles[middle - 2] = land.Tile { ground: :dune }
  expect Water(tiles).drained().size == 7
}

test "a mill that can't reach the sea stands idle" {
  var tiles = ringed_flat(1, 2)
  tiles[middle + 1].work = :mill
  expect Water(tiles).lift(middle + 1) is none and Water(tiles).drained() == []
}

test "ground three levels down takes a chain of three mills, with no gap in it" {
  var tiles = ringed_flat(3, 5)
  chain = [Work.mill_on_dike, Work.ditch, Work.mill, Work.ditch, Work.ditch, Work.mill]
  for i, work in chain {
    expect Water(tiles).drained() == []
    tiles[middle + 5 - i].work = work
  }

  water = Water(tiles)
  expect water.drained().size == 61 and water.mill_for(middle - 3) == middle
  expect water.chain_to(middle).map(spot => water.lift(spot) else 0) == [0, 1, 1, 2, 2, 2, 3]
  tiles[middle + 4].work = :nothing
  expect Water(tiles).lift(middle) is none and Water(tiles).level(middle) == 1
}

test "mills side by side lift no higher than one does, and leave a lake in the hollow" {
  var tiles = ringed_flat(1, 2)
  tiles[middle].depth = 2
  for spot in ring_around(middle, 2) { tiles[spot].work = :mill_on_dike }
  expect Water(tiles).drained() == ring_around(middle, 1).sorted()
}

test "an outer ring cuts the old mill off, until a ditch leads it to a new one" {
  var tiles = ringed_flat(1, 4)
  for spot in ring_around(middle, 2) { tiles[spot].work = :dike }
  tiles[middle + 2].work = :mill_on_dike
  tiles[middle + 4].work = :mill_on_dike
  expect Water(tiles).covers(middle)
  tiles[middle + 3].work = :ditch

  // The old mill is now second in the chain, and draws from both sides of its dike.
  expect Water(tiles).level(middle) == 2 and Water(tiles).level(middle - 3) == 2
}

// All that can be reached from `starts` across tiles that pass `is_open`.
fn spread(starts: [Spot], is_open: fn(Spot) -> Bool) -> Set<Spot> {
  graph.reachable(starts, spot => neighbors(spot).filter(is_open))
}

// A plain model, which works inward from the sea one level at a time.
fn model_levels(tiles: Land) -> List<Int> {
  sea = spread(
    all_spots.filter(spot => tiles[spot].ground == :open_sea),
    spot => not tiles[spot].is_wall(),
  )
  var levels = all_spots.map(_ => 0), served = all_spots.filter(spot => sea.has(spot))
  for level in 1..all_spots.size {
    outlets = spread(served, spot => tiles[spot].work == :ditch)
    mills = all_spots.filter(
      spot => tiles[spot].work.is_mill
        and not outlets.has(spot)
        and neighbors(spot).any(next => outlets.has(next))
    )
    if mills.is_empty() { break }
    for spot in spread(mills, spot => not tiles[spot].is_wall() and not sea.has(spot)) {
      levels[spot] = level
    }

    served.extend(mills)
  }

  levels
}

test "the levels match a plain model, whatever is built in and on a ring" (seed: u32) {
  var rng = random.new(seed), tiles = ringed_flat(1, 4)
  for spot in all_spots {
    away = grid.distance(spot, middle)
    if away < 4 or (away < 6 and rng.below(20) == 0) {
      tiles[spot].work = Work.all[rng.below(Work.all.size)]
    }
  }

  tiles[middle + 4].work = :mill_on_dike
  water = Water(tiles)
  expect all_spots.map(spot => water.level(spot)) == model_levels(tiles)
}
