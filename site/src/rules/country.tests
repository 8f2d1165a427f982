import ./farming
import ./game { Game }
import ./helpers { middle, ringed_flat }
import ./record { Record }
import ./sample_game

test "only the golden republic's harvest depends on the rules" {
  (rules, golden) = each((Rules.calm, 340), (Rules.stormy, 275), (Rules.stormy_with_stumps, 275))
  for i, least in [45, 90, 150, 220, golden] {
    expect rank_for(least - 1, rules) == Rank.all[i] and rank_for(least, rules) == Rank.all[i + 1]
    expect next_rank(least - 1, rules) == Rank.all[i + 1]
  }

  expect rank_for(999, rules) == :republic and next_rank(golden, rules) is none
  expect next_rank(45, rules) == :parish
}

// These figures were worked out by a separate program.
test "a whole game leaves its rings in the order that they were won" {
  played = Record { seed: 1, moves: sample_game.moves }
  expect farming.harvest(Water(played.during(9).tiles)) == 294
  end = played.replay()
  water = Water(end.tiles)
  expect end.is_over() and end.purse == 643
  expect rings(water).map(ring => ring.decade) == [0, 2, 3, 4, 6, 7, 8]
  expect rings(water).map(ring => ring.spots.size) == [18, 12, 27, 21, 58, 31, 10]
}

test "land that's lost again is in no ring" {
  won = Game(ringed_flat(1, 2)).after(:work(:mill, [middle + 2])).after(:wait)
  expect rings(Water(won.tiles)).map(ring => ring.heart()) == [middle]
  expect rings(Water(won.after(:work(:remove, [middle - 2])).tiles)) == []
}

test "land that's first drained in the last decade is on the last map" {
  var now = Game(ringed_flat(1, 2))
  for _ in 1..decade_count { now = now.after(:wait) }
  now = now.after(:work(:mill, [middle + 2]))
  expect rings(Water(now.tiles)) == []
  water = Water(now.after(:wait).tiles)
  expect water.drained().size == 7 and rings(water) == [Ring { decade: 9, spots: water.drained() }]
}

test "land that's won back goes to its old ring" {
  won = Game(ringed_flat(1, 2)).after(:work(:mill, [middle + 2])).after(:wait)
  lost = won.after(:work(:remove, [middle - 2])).after(:wait)
  regained = lost.after(:work(:dike, [middle - 2])).after(:wait)
  expect rings(Water(regained.tiles)).map(ring => (ring.decade, ring.spots.size)) == [(0, 7)]
}
