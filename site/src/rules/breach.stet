// A breach takes a dike away and floods dry land, so the player has to be asked first.
import ./game { Game }
import ./grid { Spot }
import ./record { Record }
import ./water { Water }

// Whether going from one record to the other makes or takes back one stroke, which takes a dike
// away and floods a dry acre.
pub spec fn is_breach(from: Record, to: Record) -> Bool {
  (now, next) = (from.replay(), to.replay())
  (adds_a_stroke(from, to) or adds_a_stroke(to, from))
    and (any spot: Spot {
      now.tiles[spot].work.is_dike and not next.tiles[spot].work.is_dike
    })
    and any spot: Spot {
      Water(now.tiles).is_drained(spot) and Water(next.tiles).covers(spot)
    }
}

fn adds_a_stroke(earlier: Record, later: Record) -> Bool {
  claim result
    == (later.moves.last() is some(move) and move != :wait and later.follows(earlier, move))

  later.seed == earlier.seed
    and later.moves is [.., :work(_, _)]
    and later.moves[..later.moves.size - 1] == earlier.moves
}

// Whether these are all the tiles that are above water now, and under it next.
pub spec fn marks_exactly(now: Game, next: Game, marked: [Spot]) -> Bool {
  every spot: Spot {
    marked.has(spot) == (not Water(now.tiles).covers(spot) and Water(next.tiles).covers(spot))
  }
}
