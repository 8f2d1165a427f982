// A breach takes a dike away and floods dry land, so the player has to be asked first.
import ./forecast { Forecast }
import ./game { Game }
import ./grid { Spot, spots_where }
import ./record { Record, Replayed }
import ./water { Water, flooded }

pub spec fn is_breach(from: Record, to: Record) -> Bool {
  is_breach_by_stroke(from, to) or is_breach_by_storm(from, to)
}

// Whether going from one record to the other lets ten years pass, whose storm floods a dry acre.
spec fn is_breach_by_storm(from: Record, to: Record) -> Bool {
  now = from.replay()
  to.follows(from, :wait) and any spot: Spot {
    Water(now.tiles).is_drained(spot) and Water(now.after_storm().tiles).covers(spot)
  }
}

// Whether it makes or takes back one stroke, which takes a dike away and floods a dry acre.
spec fn is_breach_by_stroke(from: Record, to: Record) -> Bool {
  (now, next) = (from.replay(), to.replay())
  (adds_a_stroke(from, to) or adds_a_stroke(to, from))
    and (any spot: Spot {
      now.tiles[spot].work.is_dike and not next.tiles[spot].work.is_dike
    })
    and any spot: Spot {
      Water(now.tiles).is_drained(spot) and Water(next.tiles).covers(spot)
    }
}

fn adds_a_stroke(earlier: Record, later: Record) -> Bool {
  claim result
    == (later.moves.last() is some(move) and move != :wait and later.follows(earlier, move))

  later.seed == earlier.seed
    and later.rules == earlier.rules
    and later.moves is [.., :work(_, _)]
    and later.moves[..later.moves.size - 1] == earlier.moves
}

// Whether these are all the tiles that are above water now, and under it next.
spec fn marks_exactly(now: Game, next: Game, marked: [Spot]) -> Bool {
  every spot: Spot {
    marked.has(spot) == (not Water(now.tiles).covers(spot) and Water(next.tiles).covers(spot))
  }
}

// For ten years the marks are the storm's flood, and not what sinks later.
spec fn marks_the_storm(now: Game, marked: [Spot]) -> Bool {
  now.after_storm() returns _ and marks_exactly(now, now.after_storm(), marked)
}

// An Undo, a Redo or ten years that would be a breach, with the tiles to mark.
pub type Breach {
  pub readonly from: Record,
  pub readonly to: Record,
  pub readonly outcome: Water,
  pub readonly floods: List<Spot>,
  // The dikes that the storm breaks. A stroke has none.
  pub readonly storm_breaks: List<Spot> = [],
}
  claim if @to.follows(@from, :wait) {
    marks_the_storm(@from.replay(), @floods)
  } else {
    marks_exactly(@from.replay(), @to.replay(), @floods)
  }

pub fn Breach.between(from: Replayed, to: Record) -> Breach? {
  claim (result is not none) == is_breach(from.record, to)
  claim if result is some(found) {
    found.from == from.record
      and found.to == to
      and found.outcome.tiles
        == (if to.follows(from.record, :wait) {
          from.game.after_storm().tiles
        } else {
          to.replay().tiles
        })
  }

  if to == from.record.after(:wait) {
    prove not is_breach_by_stroke(from.record, to)
    by_storm(from, to)
  } else {
    prove not to.follows(from.record, :wait)
    by_stroke(from, to)
  }
}

fn by_stroke(from: Replayed, to: Record) -> Breach? {
  proved require not to.follows(from.record, :wait)
  claim (result is not none) == is_breach_by_stroke(from.record, to)

  if not (adds_a_stroke(from.record, to) or adds_a_stroke(to, from.record)) { return none }
  (now, next) = (from.game, to.replay())
  lost = spots_where(spot => now.tiles[spot].work.is_dike and not next.tiles[spot].work.is_dike)
  if lost.is_empty() { return none }

  (before, outcome) = (Water(now.tiles), Water(next.tiles))
  floods = flooded(before, outcome)
  if not floods.any(spot => before.is_drained(spot)) { return none }
  Breach { from: from.record, to, outcome, floods }
}

fn by_storm(from: Replayed, to: Record) -> Breach? {
  proved require to.follows(from.record, :wait)
  claim (result is not none) == is_breach_by_storm(from.record, to)

  storm = Forecast(from.game)
  if storm.lost_acres.is_empty() { return none }

  Breach {
    from: from.record,
    to,
    outcome: storm.outcome,
    floods: storm.floods,
    storm_breaks: storm.breaks,
  }
}
