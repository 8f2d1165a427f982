import ./coast { village }
import ./game { Move }
import ./grid { distance, ring_around }

const ring = Move.work(:dike, ring_around(village, 3))
const mill = Move.work(:mill, [village + 3])

fn marks(from: List<Move>, to: List<Move>) -> List<Spot>? {
  Breach.between(Replayed(Record { seed: 1, moves: from }), Record { seed: 1, moves: to })?.floods
}

test "undoing the dike that closed a ring marks its tile and the fields, but no other dike" {
  most = Move.work(:dike, ring_around(village, 3).filter(spot => spot != village - 3))
  expect marks([mill, most, ring], [mill, most])
    == spots_where(spot => distance(spot, village) is 1 | 2 or spot == village - 3)
}

test "a step that floods fields is no breach if it takes no dike away" {
  expect marks([ring, mill], [ring]) is none
  expect marks([ring, mill], [ring, mill, :work(:remove, [village + 3])]) is none
  expect marks([ring, mill], [ring, mill, :work(:dike, [village + 2])]) is none

  old_fields: List<Move> = [ring, mill, :wait, :wait]
  expect marks(old_fields, old_fields + [Move.wait]) is none
  sunk = old_fields + [Move.wait, Move.work(:mill, [village + 1])]
  expect marks(sunk + [Move.work(:ditch, [village + 2])], sunk) is none
}

test "nor is a new game, or losing a dike that keeps no acre dry" {
  expect marks([mill, ring], []) is none
  expect marks([ring], [ring, :work(:remove, [village - 3])]) is none
  expect marks([ring, mill, :work(:dike, [village - 4])], [ring, mill]) is none
}

fn stormy(moves: List<Move>) -> Record { Record { seed: 1, moves, rules: :stormy } }

test "a storm is a breach if it floods a dry acre, and undoing it never is" {
  waits = List.filled(3, Move.wait)
  drained = stormy(waits + [ring, mill])
  expect Breach.between(Replayed(drained), drained.after(:wait))?.floods.size == 24
  expect Breach.between(Replayed(drained.after(:wait)), drained) is none

  still_wet = stormy(waits + [ring])
  expect Breach.between(Replayed(still_wet), still_wet.after(:wait)) is none
}
