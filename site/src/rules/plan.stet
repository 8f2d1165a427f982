// What a move would do, worked out before the player commits to it.
import ./building { Refusal, Tool }
import ./flow { is_leak }
import ./game { Game, Move }
import ./grid { Spot, spots_where }
import ./water { Water, flooded }

pub type Plan {
  // The game that it was worked out on.
  game: Game,
  pub readonly tool: Tool,
  pub readonly stroke: List<Spot>,
  // The tiles that the tool would change, which leaves out those that are refused.
  pub readonly changes: List<Spot>,
  pub readonly cost: Int,
  pub readonly outcome: Water,
  pub readonly floods: List<Spot>,
  pub readonly drains: List<Spot>,
}
  // Exactly the tiles that the move would flood are marked.
  claim floods_exactly(@game, :work(@tool, @stroke), @floods)
  // The price is what the move would take from the purse.
  claim @game.after(:work(@tool, @stroke)).purse == @game.purse - @cost

// Whether these are all the tiles that are above water before the move, and under it afterward.
spec fn floods_exactly(now: Game, move: Move, marked: [Spot]) -> Bool {
  Water(now.tiles) returns _
    and now.after(move) returns _
    and Water(now.after(move).tiles) returns _
    and every spot: Spot {
      marked.has(spot)
        == (not Water(now.tiles).covers(spot) and Water(now.after(move).tiles).covers(spot))
    }
}

pub fn Plan.new(now: Game, tool: Tool, spots: List<Spot>) -> Plan {
  claim result.game == now and result.tool == tool and result.stroke == spots

  // The rest of the preview is true too: the price, the work, and the land that would be won.
  spec done = now.after(:work(tool, spots))
  claim now.purse - result.cost == done.purse and result.outcome.tiles == done.tiles
  claim every spot: Spot {
    result.changes.has(spot) == (done.tiles[spot].work != now.tiles[spot].work)
  }

  claim every spot: Spot {
    result.drains.has(spot)
      == (Water(now.tiles).covers(spot) and Water(done.tiles).is_drained(spot))
  }

  next = now.after(:work(tool, spots))
  before = Water(now.tiles)
  outcome = Water(next.tiles)
  Plan {
    game: now,
    tool,
    stroke: spots,
    changes: spots_where(spot => next.tiles[spot] != now.tiles[spot]),
    cost: now.purse - next.purse,
    floods: flooded(before, outcome),
    drains: spots_where(spot => before.covers(spot) and outcome.is_drained(spot)),
    outcome,
  }
}

// The move to make in this game. There's none if the plan was for another, since its marks could be
// wrong here.
pub fn Plan.move_in(self, now: Game) -> Move? {
  claim (result is none) == (now != @game)
  claim if result is some(move) {
    move == :work(@tool, @stroke)
      and floods_exactly(now, move, @floods)
      and now.after(move).purse == now.purse - @cost
  }

  if now == @game { :work(@tool, @stroke) } else { none }
}

// The sea never gets into a dry field without a warning, however far that is from the breach.
pub proof fn no_field_is_lost_unmarked(now: Game, tool: Tool, spots: List<Spot>, path: [Spot]) {
  require is_leak(now.after(:work(tool, spots)).tiles, path)
  require Water(now.tiles).is_drained(path[path.size - 1])
  require not now.after(:work(tool, spots)).tiles[path[path.size - 1]].is_wall()
  claim Plan(now, tool, spots).floods.has(path[path.size - 1])
}

// Why some of a stroke would be left undone. Drawing over what's already built is no mistake. Stone
// is often drawn along a whole ring, so it gives every reason, and the other tools just the first.
pub fn obstacles(now: Game, tool: Tool, spots: [Spot]) -> List<Refusal> {
  var next = now, reasons = List<Refusal>()
  for i, spot in spots {
    if spots[..i].has(spot) { continue }
    if next.refusal(tool, spot) is some(reason) and reason != :already_there {
      if tool != :stone { return [reason] }
      if not reasons.has(reason) { reasons.push(reason) }
    }

    next.work(tool, spot)
  }

  reasons
}
