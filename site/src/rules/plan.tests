import ./grid { distance, ring_around }
import ./helpers { middle, ringed_flat }

// Two rings, one inside the other, with a chain that runs east through both.
fn two_rings() -> Game {
  var tiles = ringed_flat(1, 4)
  for spot in ring_around(middle, 2) { tiles[spot].work = :dike }
  tiles[middle + 2].work = :mill_on_dike
  tiles[middle + 3].work = :ditch
  tiles[middle + 4].work = :mill_on_dike
  Game(tiles)
}

test "a breach in the outer ring floods up to the inner one, and no further" {
  plan = Plan(two_rings(), :remove, [middle - 4])
  expect plan.floods == spots_where(spot => distance(spot, middle) == 3 or spot == middle - 4)
}

test "an inner dike with dry land on both sides can go" {
  expect Plan(two_rings(), :remove, [middle - 2]).floods == []
}

test "two basins that are joined get the better of their chains" {
  pocket = two_rings().after(:work(:remove, [middle + 2])).after(:work(:remove, [middle + 3]))
  expect Water(pocket.tiles).level(middle) == 0
  plan = Plan(pocket, :remove, [middle - 2])
  expect plan.outcome.level(middle) == 1 and plan.floods == [] and plan.drains.size == 7
}

test "breaking a chain floods what lies beyond the break" {
  inner = spots_where(spot => distance(spot, middle) < 2)
  expect Plan(two_rings(), :remove, [middle + 3]).floods == inner
}

test "a new dike that walls a mill off from its basin floods that too" {
  floods = Plan(two_rings(), :dike, [middle + 3]).floods
  expect floods == spots_where(spot => distance(spot, middle) is 0 | 1 | 3 and spot != middle + 3)
}

test "a plan counts what it costs and what it drains" {
  plan = Plan(Game(ringed_flat(1, 2)), :mill, [middle + 2])
  expect plan.cost == 15 and plan.drains.size == 7 and plan.changes == [middle + 2]
}

test "a stroke may cross its own kind, but says what else is in its way" {
  expect obstacles(two_rings(), :dike, [middle - 4, middle - 5]) == []
  expect obstacles(two_rings(), :dike, [middle - 4]) == []
  expect obstacles(two_rings(), :ditch, [middle - 3, middle - 4]) == [:dike_in_the_way]
}

test "Stone gives each reason for skipping once, and doesn't trip over its own work" {
  ringed = Game(ringed_flat(1, 2), purse: 14, rules: :stormy)
  ring = ring_around(middle, 2)
  expect obstacles(ringed, :stone, [ring[0], ring[1], ring[0]]) == []
  expect obstacles(ringed.after(:work(:stone, [ring[0]])), :stone, ring + [middle, 0])
    == [:already_faced, :too_dear(5), :no_dike]
}

test "a plan gives its move only in the game that it was made for" {
  plan = Plan(two_rings(), :remove, [middle - 2])
  expect plan.move_in(two_rings()) == :work(:remove, [middle - 2])
  expect plan.move_in(two_rings().after(:work(:remove, [middle - 4]))) is none
}
