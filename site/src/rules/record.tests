import ./coast { village }

const ring = Move.work(:dike, grid.ring_around(village, 3))
const mill = Move.work(:mill, [village + 3])

test "a past decade is shown with all of its work, and none of the next one's" {
  record = Record { seed: 1, moves: [ring, :wait, mill, :wait, :work(:remove, [village + 3])] }
  stages = [0, 1, 2, 9].map(decade => record.during(decade))
  expect stages.map(stage => (stage.decade, stage.purse)) == [(0, 24), (1, 39), (2, 102), (2, 102)]
  expect record.replay() == stages[2]
}

test "moves that were added by hand after the end change nothing" {
  whole = List.filled(9, Move.wait) + [ring, mill, :wait]
  extra = [Move.work(:remove, [village + 3]), Move.wait, Move.work(:dike, [village + 1])]
  expect Record { seed: 1, moves: whole + extra }.replay()
    == Record { seed: 1, moves: whole }.replay()
}

test "a storm's decade is shown after its storm, once it has passed" {
  waits = List.filled(3, Move.wait)
  coming = Record { seed: 1, moves: waits + [ring], rules: :stormy }
  expect coming.during(3).tiles.count(tile => tile.work.is_dike) == 18
  struck = coming.after(:wait).during(3)
  expect struck.decade == 3 and struck.tiles.count(tile => tile.work.is_dike) == 12
}
