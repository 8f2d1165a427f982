import graph
import random
import ./coast
import ./game { Game, Move }
import ./grid { all_spots, distance, neighbors, ring_around }
import ./helpers { bare_flat, middle, ringed_flat }
import ./land { Land, Work }
import ./record { Record }

// A stormy game that has come to this decade with nothing built.
fn in_decade(decade: Int, tiles: Land) -> Game {
  var now = Game(tiles, purse: 999, rules: :stormy_with_stumps)
  for _ in 0..decade { now = now.after(:wait) }
  now
}

fn dikes(now: Game) -> List<Spot> { spots_where(spot => now.tiles[spot].work.is_dike) }

fn stumps(now: Game) -> List<Spot> { spots_where(spot => now.tiles[spot].has_stump) }

fn survivors(decade: Int, built: List<Spot>) -> List<Spot> {
  dikes(in_decade(decade, bare_flat(1)).after(:work(:dike, built)).after(:wait))
}

test "a lone dike is lost in the three storms' decades, and only in a stormy game" {
  (decade, rules) = (each(0..10), each(game.Rules.all))
  moves = List.filled(decade, Move.wait) + [Move.work(:dike, [middle + 7]), Move.wait]
  end = Record { seed: 1, moves, rules }.replay()
  expect dikes(end).is_empty() == (rules != :calm and decade is 3 | 6 | 9)
  expect stumps(end)
    == if rules == :stormy_with_stumps and decade is 3 | 6 | 9 { [middle + 7] } else { [] }
}

test "a dike shelters the next three tiles downwind, even as it breaks" {
  (decade, downwind) = each((3, 1), (6, 23))
  away = each(1..=4)
  behind = middle + away * downwind
  expect survivors(decade, [middle, behind]) == if away <= 3 { [behind] } else { [] }
}

test "in the last storm a dike needs shelter from both winds" {
  (northwest, southwest) = (middle - 24, middle + 23)
  expect survivors(9, [middle, northwest]) == [] and survivors(9, [middle, southwest]) == []
  expect survivors(9, [middle, northwest, southwest]) == [middle]
}

test "beyond the map is open, and a dike at the far end of the row above is no shelter" {
  (by_the_rim, far_end) = (middle - 11, middle - 14)
  expect survivors(3, [by_the_rim, far_end]) == []
}

test "a lake is shelter, and a dike that the sea only then reaches holds" {
  ring = ring_around(middle, 5)
  expect survivors(3, ring + [middle]).has(middle)
}

test "a storm can put an idle mill to work, and what it drains is harvested and won" {
  rings = Move.work(:dike, ring_around(middle, 2) + ring_around(middle, 4))
  now = in_decade(3, bare_flat(1)).after(rings).after(:work(:mill, [middle + 2]))
  expect Water(now.tiles).drained() == []
  next = now.after(:wait)
  expect next.purse == now.purse + 30 + 7 and next.tiles[middle].won_in == 3
}

test "a dike on a stump costs one guilder, and leaves a new stump only if a storm breaks it" {
  dike = Move.work(:dike, [middle, middle])
  struck = in_decade(3, bare_flat(each(1..=5))).after(dike).after(:wait)
  rebuilt = struck.after(dike)
  expect rebuilt.purse == struck.purse - 1 and stumps(rebuilt) == []
  expect rebuilt.tiles[middle].work == :dike

  removed = rebuilt.after(:work(:remove, [middle]))
  expect stumps(removed) == [] and removed.after(dike).purse <= removed.purse - 2
  expect stumps(rebuilt.after(:wait).after(:wait).after(:wait)) == [middle]
}

test "a stump shelters nothing, and outlasts the storms" {
  (stump, behind) = (middle, middle + 23)
  var now = in_decade(3, bare_flat(1)).after(:work(:dike, [stump])).after(:wait)
  now = now.after(:work(:dike, [behind]))
  while not now.is_over() { now = now.after(:wait) }
  expect dikes(now) == [] and stumps(now) == [stump, behind]
}

test "a drained stump's tile is farmed, won and sinks like any other" {
  plain = ringed_flat(1, 2)
  var stumped = copy plain
  for spot in ring_around(middle, 1) { stumped[spot].has_stump = true }
  var games = [plain, stumped].map(
    tiles => Game(tiles, rules: :stormy_with_stumps).after(:work(:mill, [middle + 2]))
  )
  for _ in 0..3 {
    games = games.map(now => now.after(:wait))
    expect games[1].purse == games[0].purse and stumps(games[1]).size == 6
    expect games[1].tiles.map(tile => land.Tile { ..tile, has_stump: false }) == games[0].tiles
  }

  expect games[1].tiles[middle + 1].depth == 2
}

// A plain model. It finds a tile by counting rows and columns along the list of all tiles.
fn model_storm(tiles: Land, winds: [(Int, Int)]) -> List<Work> {
  sea = graph.reachable(
    all_spots.filter(spot => tiles[spot].ground == :open_sea),
    spot => neighbors(spot).filter(next => not tiles[next].is_wall()),
  )
  shelters = Set.of(all_spots.filter(spot => not sea.has(spot)).map(place))
  all_spots.map(spot => {
    (x, y) = place(spot)
    is_exposed = winds.any(
      ((east, south)) => [1, 2, 3].all(n => not shelters.has((x + n * east, y + n * south)))
    )
    match tiles[spot].work {
      :dike if is_exposed => :nothing
      :mill_on_dike if is_exposed => :mill
      other => other
    }
  })
}

// Rows of 24 and 23 tiles take turns, and the short ones are set in by half a tile.
fn place(spot: Spot) -> (Int, Int) {
  (pair, along) = (spot / 47, spot % 47)
  if along < 24 { (2 * along, 2 * pair) } else { (2 * (along - 24) + 1, 2 * pair + 1) }
}

test "storms break what a plain model says, on any coast with anything built" (
  seed: u32,
  has_stumps: Bool,
) {
  var rng = random.new(seed), tiles = coast.generate(seed)
  for spot in land.spots_of(tiles, :flat) {
    if distance(spot, middle) == 5 or rng.below(4) == 0 {
      tiles[spot].work = Work.all[rng.below(Work.all.size)]
    }
  }

  var now = Game(tiles, rules: if has_stumps { :stormy_with_stumps } else { :stormy })
  for decade in 0..10 {
    winds: List<(Int, Int)> = match decade {
      3 => [(-2, 0)]
      6 => [(1, -1)]
      9 => [(-1, -1), (-1, 1)]
      else => []
    }

    expected = model_storm(now.tiles, winds)
    now = now.after(:wait)
    expect now.tiles.map(tile => tile.work) == expected

    // Nobody builds or removes anything here, so each dike that has gone was broken.
    expect stumps(now) == spots_where(spot => has_stumps and expected[spot] != tiles[spot].work)
  }
}
