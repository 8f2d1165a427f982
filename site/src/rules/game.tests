import random
import ./helpers { bare_flat, middle, ringed_flat }
import ./land { Work }

test "a dike costs more in deeper water, and a stroke builds only those that the purse pays for" {
  stroke = Move.work(:dike, grid.line(middle, middle + 8))
  expect Game(bare_flat(1)).after(stroke).purse == 44
  expect Game(bare_flat(2)).after(stroke).purse == 20
  deep = Game(bare_flat(3)).after(stroke)
  expect deep.purse == 0 and deep.tiles.count(tile => tile.work == :dike) == 5
  expect deep.refusal(:dike, middle) == :too_dear(12)
}

test "a mill comes off a dike first, and is refunded, and the dike isn't" {
  var game = Game(bare_flat(1))
  game.work(:mill, middle)
  game.work(:dike, middle)
  expect game.tiles[middle].work == :mill_on_dike and game.purse == 43
  game.work(:remove, middle)
  expect game.tiles[middle].work == :dike and game.purse == 58
  game.work(:remove, middle)
  expect game.tiles[middle].work == :nothing and game.purse == 58
}

test "each mistake has its reason" {
  var tiles = bare_flat(1)
  tiles[100].ground = :dune
  game = Game(tiles).after(:work(:mill, [middle])).after(:work(:dike, [middle + 1]))
  expect game.refusal(:dike, 0) == :open_sea
  expect game.refusal(:mill, 100) == :high_ground
  expect game.refusal(:mill, middle + 1) == :no_wind
  expect game.refusal(:mill, middle + 2) is none
  expect game.refusal(:ditch, middle + 1) == :dike_in_the_way
  expect game.refusal(:ditch, middle) == :already_there
  expect game.refusal(:dike, middle + 1) == :already_there
  expect game.refusal(:remove, middle + 2) == :nothing_there
}

test "a field that's built on and cleared again keeps its ring, its age and its depth" {
  tool = each(Tool.dike, Tool.ditch, Tool.mill)
  won = Game(ringed_flat(1, 2)).after(:work(:mill, [middle + 2])).after(:wait)
  built = won.after(:work(tool, [middle]))
  expect built.tiles[middle].work != :nothing
  cleared = built.after(:work(:remove, [middle]))
  expect cleared.tiles[middle] == Tile { ground: :flat, depth: 1, age: 1, won_in: 0 }
  expect cleared.after(:wait).tiles[middle].won_in == 0
}

test "stone stays on a dike as a mill comes and goes, and goes with the dike for nothing" {
  var game = Game(bare_flat(1), rules: :stormy)
  for (tool, work, purse) in [
    (Tool.stone, Work.nothing, 60),
    (Tool.dike, Work.dike, 58),
    (Tool.mill, Work.mill_on_dike, 43),
    (Tool.stone, Work.mill_on_faced_dike, 38),
    (Tool.remove, Work.faced_dike, 53),
    (Tool.stone, Work.faced_dike, 53),
    (Tool.dike, Work.faced_dike, 53),
    (Tool.ditch, Work.faced_dike, 53),
    (Tool.mill, Work.mill_on_faced_dike, 38),
    (Tool.remove, Work.faced_dike, 53),
    (Tool.remove, Work.nothing, 53),
  ] {
    game.work(tool, middle)
    expect game.tiles[middle].work == work and game.purse == purse
  }
}

// What a tool leaves on a tile and what that costs, from the rules as the player is told them.
fn offer(rules: Rules, tiles: Land, tool: Tool, spot: Spot) -> (Work, Int)? {
  tile = tiles[spot]
  if tile.ground != :flat { return none }
  dike = if tile.has_stump { 1 } else { [2, 5, 12, 12, 12][tile.depth - 1] }
  has_wind = not grid.neighbors(spot)
    .any(next => tiles[next].work is :mill | :mill_on_dike | :mill_on_faced_dike)
  match (tool, tile.work) {
    (:dike, :nothing | :ditch) => (:dike, dike)
    (:dike, :mill) => (:mill_on_dike, dike)
    (:ditch, :nothing) => (:ditch, 2)
    (:mill, :nothing | :ditch) if has_wind => (:mill, 15)
    (:mill, :dike) if has_wind => (:mill_on_dike, 15)
    (:mill, :faced_dike) if has_wind => (:mill_on_faced_dike, 15)
    (:remove, :dike | :faced_dike | :ditch) => (:nothing, 0)
    (:remove, :mill) => (:nothing, -15)
    (:remove, :mill_on_dike) => (:dike, -15)
    (:remove, :mill_on_faced_dike) => (:faced_dike, -15)
    (:stone, :dike) if rules != :calm => (:faced_dike, 5)
    (:stone, :mill_on_dike) if rules != :calm => (:mill_on_faced_dike, 5)
    else => none
  }
}

// Saved games depend on all of this, since they're played again when they're opened.
test "strokes build and cost what a plain price list says" (seed: u32, rules: Rules) {
  var rng = random.new(seed), tiles = bare_flat(1), purse = rng.below(120)
  patch = grid.ring_around(middle, 2)
  for spot in patch { tiles[spot].depth = 1 + rng.below(5) }
  tiles[patch[0]].ground = :dune
  tiles[patch[6]].ground = :open_sea

  // A game with stumps is given some to begin with.
  if rules == :stormy_with_stumps {
    for spot in patch[7..] + patch[1..3] { tiles[spot].has_stump = true }
  }

  var game = Game(tiles, purse: u16(purse), rules: rules)
  for _ in 0..10 {
    tool = Tool.all[rng.below(Tool.all.size)]
    spots = List.filled_by(rng.below(16), _ => patch[rng.below(patch.size)])
    game = game.after(:work(tool, spots))
    for spot in spots {
      if offer(rules, tiles, tool, spot) is some((work, cost)) and cost <= purse {
        tiles[spot].work = work
        if work is :dike | :mill_on_dike { tiles[spot].has_stump = false }
        purse -= cost
      }
    }

    expect game.purse == purse and game.tiles == tiles
  }
}
