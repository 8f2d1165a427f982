import graph
import random
import ./coast
import ./game { Game, Move }
import ./grid { all_spots, distance, neighbors, ring_around }
import ./helpers { bare_flat, middle }
import ./land { Land, Work }
import ./record { Record }

// A stormy game that has come to this decade with nothing built.
fn in_decade(decade: Int, tiles: Land) -> Game {
  var now = Game(tiles, purse: 999, rules: :stormy)
  for _ in 0..decade { now = now.after(:wait) }
  now
}

fn dikes(now: Game) -> List<Spot> { spots_where(spot => now.tiles[spot].work.is_dike) }

fn survivors(decade: Int, built: List<Spot>) -> List<Spot> {
  dikes(in_decade(decade, bare_flat(1)).after(:work(:dike, built)).after(:wait))
}

test "a lone dike is lost in the three storms' decades, and only in a stormy game" {
  (decade, rules) = (each(0..10), each(game.Rules.all))
  moves = List.filled(decade, Move.wait) + [Move.work(:dike, [middle + 7]), Move.wait]
  end = Record { seed: 1, moves, rules }.replay()
  expect dikes(end).is_empty() == (rules == :stormy and decade is 3 | 6 | 9)
}

test "a dike shelters the next three tiles downwind, even as it breaks" {
  (decade, downwind) = each((3, 1), (6, 23))
  away = each(1..=4)
  behind = middle + away * downwind
  expect survivors(decade, [middle, behind]) == if away <= 3 { [behind] } else { [] }
}

test "in the last storm a dike needs shelter from both winds" {
  (northwest, southwest) = (middle - 24, middle + 23)
  expect survivors(9, [middle, northwest]) == [] and survivors(9, [middle, southwest]) == []
  expect survivors(9, [middle, northwest, southwest]) == [middle]
}

test "beyond the map is open, and a dike at the far end of the row above is no shelter" {
  (by_the_rim, far_end) = (middle - 11, middle - 14)
  expect survivors(3, [by_the_rim, far_end]) == []
}

test "a lake is shelter, and a dike that the sea only then reaches holds" {
  ring = ring_around(middle, 5)
  expect survivors(3, ring + [middle]).has(middle)
}

test "a storm can put an idle mill to work, and what it drains is harvested and won" {
  rings = Move.work(:dike, ring_around(middle, 2) + ring_around(middle, 4))
  now = in_decade(3, bare_flat(1)).after(rings).after(:work(:mill, [middle + 2]))
  expect Water(now.tiles).drained() == []
  next = now.after(:wait)
  expect next.purse == now.purse + 30 + 7 and next.tiles[middle].won_in == 3
}

// A plain model. It finds a tile by counting rows and columns along the list of all tiles.
fn model_storm(tiles: Land, winds: [(Int, Int)]) -> List<Work> {
  sea = graph.reachable(
    all_spots.filter(spot => tiles[spot].ground == :open_sea),
    spot => neighbors(spot).filter(next => not tiles[next].is_wall()),
  )
  shelters = Set.of(all_spots.filter(spot => not sea.has(spot)).map(place))
  all_spots.map(spot => {
    (x, y) = place(spot)
    is_exposed = winds.any(
      ((east, south)) => [1, 2, 3].all(n => not shelters.has((x + n * east, y + n * south)))
    )
    match tiles[spot].work {
      :dike if is_exposed => :nothing
      :mill_on_dike if is_exposed => :mill
      other => other
    }
  })
}

// Rows of 24 and 23 tiles take turns, and the short ones are set in by half a tile.
fn place(spot: Spot) -> (Int, Int) {
  (pair, along) = (spot / 47, spot % 47)
  if along < 24 { (2 * along, 2 * pair) } else { (2 * (along - 24) + 1, 2 * pair + 1) }
}

test "storms break what a plain model says, on any coast with anything built" (seed: u32) {
  var rng = random.new(seed), tiles = coast.generate(seed)
  for spot in land.spots_of(tiles, :flat) {
    if distance(spot, middle) == 5 or rng.below(4) == 0 {
      tiles[spot].work = Work.all[rng.below(Work.all.size)]
    }
  }

  var now = Game(tiles, rules: :stormy)
  for decade in 0..10 {
    winds: List<(Int, Int)> = match decade {
      3 => [(-2, 0)]
      6 => [(1, -1)]
      9 => [(-1, -1), (-1, 1)]
      else => []
    }

    expected = model_storm(now.tiles, winds)
    now = now.after(:wait)
    expect now.tiles.map(tile => tile.work) == expected
  }
}
