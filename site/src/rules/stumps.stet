// What a player relies on about stumps. None of this runs.
import ./flow { is_leak, tide_reaches }
import ./game { Game, Move }
import ./grid { Spot }
import ./land { Tile }
import ./storm { Storm }
import ./water { Water }

// A stump holds no water back, and shelters nothing: it's the same with or without any of them.
pub proof fn stumps_stop_no_water_or_storm(first: Water, second: Water, storm: Storm, spot: Spot) {
  require every other: Spot {
    first.tiles[other] == Tile { ..second.tiles[other], has_stump: first.tiles[other].has_stump }
  }

  claim first.is_tidal(spot) == second.is_tidal(spot)
  claim first.covers(spot) == second.covers(spot)
  claim first.is_drained(spot) == second.is_drained(spot)
  claim storm.breaks(first).has(spot) == storm.breaks(second).has(spot)

  water.the_same_works_keep_the_same_levels(first, second)
  prove every path: [Spot] { is_leak(first.tiles, path) == is_leak(second.tiles, path) }
  prove every other: Spot {
    tide_reaches(first.tiles, other) == tide_reaches(second.tiles, other)
  }
}

// A stump comes just when the years take a dike, and goes just when a dike is built on it.
pub proof fn only_a_storm_leaves_a_stump(now: Game, move: Move, spot: Spot) {
  spec was = now.tiles[spot]
  spec next = now.after(move).tiles[spot]
  claim (next.has_stump and not was.has_stump)
    == (move == :wait
      and now.rules == :stormy_with_stumps
      and was.work.is_dike
      and not next.work.is_dike)
  claim if was.has_stump { next.has_stump != next.work.is_dike }
}

// One guilder is enough for a plain dike on a stump, and that uses the stump up. No other dike is
// as cheap.
pub proof fn a_stump_is_good_for_one_cheap_dike(now: Game, spot: Spot) {
  require not now.is_over() and now.tiles[spot].ground == :flat

  spec done = now.after(:work(:dike, [spot]))
  spec next = done.tiles[spot]
  claim if now.tiles[spot].has_stump and now.purse >= 1 {
    done.purse == now.purse - 1
      and next.work.is_dike
      and not next.work.is_faced
      and not next.has_stump
  }

  claim if not now.tiles[spot].has_stump and next != now.tiles[spot] { done.purse < now.purse - 1 }
}
