// What a move would do, worked out before the player commits to it.
import ./building { Refusal, Tool }
import ./flow { is_leak }
import ./game { Game }
import ./grid { Spot, spots_where }
import ./water { Water }

pub data Plan {
  tool: Tool,
  // The tiles that the tool would change, which leaves out those that are refused.
  changes: List<Spot>,
  cost: Int,
  outcome: Water,
  floods: List<Spot>,
  drains: List<Spot>,
}

pub fn Plan.new(now: Game, tool: Tool, spots: List<Spot>) -> Plan {
  // Exactly the tiles that the move would flood are marked.
  claim every spot: Spot {
    result.floods.has(spot)
      == (not Water(now.tiles).covers(spot)
        and Water(now.after(:work(tool, spots)).tiles).covers(spot))
  }

  next = now.after(:work(tool, spots))
  before = Water(now.tiles)
  outcome = Water(next.tiles)
  Plan {
    tool,
    changes: spots_where(spot => next.tiles[spot] != now.tiles[spot]),
    cost: now.purse - next.purse,
    floods: spots_where(spot => not before.covers(spot) and outcome.covers(spot)),
    drains: spots_where(spot => before.covers(spot) and outcome.is_drained(spot)),
    outcome,
  }
}

// The sea never gets into a dry field without a warning, however far that is from the breach.
pub proof fn no_field_is_lost_unmarked(now: Game, tool: Tool, spots: List<Spot>, path: [Spot]) {
  require is_leak(now.after(:work(tool, spots)).tiles, path)
  require Water(now.tiles).is_drained(path[path.size - 1])
  require not now.after(:work(tool, spots)).tiles[path[path.size - 1]].is_wall()
  claim Plan(now, tool, spots).floods.has(path[path.size - 1])
}

// Why some of a stroke would be left undone. Drawing over what's already built is no mistake.
pub fn obstacle(now: Game, tool: Tool, spots: [Spot]) -> Refusal? {
  var next = now
  for spot in spots {
    if next.refusal(tool, spot) is some(reason) and reason != :already_there { return reason }
    next.work(tool, spot)
  }

  none
}
