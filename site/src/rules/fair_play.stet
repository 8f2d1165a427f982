// What a move may do, as the game's claims state it. None of this runs.
import ./building { Tool }
import ./farming
import ./flow { tide_reaches }
import ./game { Game, Move }
import ./grid { Spot, column_of, row_of }
import ./land { Land, Tile }
import ./water { Water }

// All that one move may do.
pub spec fn is_fair_move(before: Game, move: Move, after: Game) -> Bool {
  opaque

  if before.is_over() { return after == before }
  after.rules == before.rules and match move {
    :work(tool, spots) => is_only_worked(before, after, tool, spots)
    :wait => before.after_storm() returns _
      and is_struck(before, before.after_storm())
      and is_ten_years_on(before.after_storm(), after)
  }
}

// A tool changes only what stands on the flat under its stroke, so never a ring or a depth. Only
// Remove takes a dike or its stone away, and only Stone faces one, in a game that has storms. No
// tool leaves a stump, and one goes just when a dike is built on it.
spec fn is_only_worked(before: Game, after: Game, tool: Tool, spots: [Spot]) -> Bool {
  after.decade == before.decade and every spot: Spot {
    (was, now) = (before.tiles[spot], after.tiles[spot])
    now == Tile { ..was, work: now.work, has_stump: was.has_stump and not now.work.is_dike }
      and (now.work == was.work or (spots.has(spot) and was.ground == :flat))
      and (if was.work.is_dike and tool != :remove { now.work.is_dike })
      and (if was.work.is_faced and tool != :remove { now.work.is_faced })
      and (if now.work.is_faced and not was.work.is_faced {
        tool == :stone and before.rules != :calm
      })
  }
}

// The game after a stroke: its last tile is worked with the land and purse that the others left.
pub spec fn tile_by_tile(before: Game, tool: Tool, spots: [Spot]) -> Game {
  latest = spots.last() else return before
  worked(tile_by_tile(before, tool, spots[..spots.size - 1]), tool, latest)
}

// A spec function can't edit a game itself.
fn worked(take now: Game, tool: Tool, spot: Spot) -> Game {
  now.work(tool, spot)
  now
}

// A storm takes every exposed dike without stone, and nothing else. Each is judged by the land as
// it was before, and leaves a stump, unless the game is from before there were any.
pub spec fn is_struck(before: Game, after: Game) -> Bool {
  (after.rules, after.purse, after.decade) == (before.rules, before.purse, before.decade)
    and every spot: Spot {
      (was, now) = (before.tiles[spot], after.tiles[spot])
      if was.work.is_dike and not was.work.is_faced and is_exposed(before, spot) {
        now == Tile {
          ..was,
          work: if was.work.is_mill { :mill } else { :nothing },
          has_stump: before.rules == :stormy_with_stumps,
        }
      } else {
        now == was
      }
    }
}

// The winds are the west in the 1630s, the northeast in the 1660s, and both the northwest and the
// southwest in the 1690s. Columns are half a tile wide, and run east, and rows run south.
spec fn is_exposed(now: Game, spot: Spot) -> Bool {
  now.rules != :calm and match now.decade {
    3 => faces_open_water(now.tiles, spot, -2, 0)
    6 => faces_open_water(now.tiles, spot, 1, -1)
    9 => faces_open_water(now.tiles, spot, -1, -1) or faces_open_water(now.tiles, spot, -1, 1)
    else => false
  }
}

// Whether the tide reaches each of the next three tiles in this direction that's on the map.
pub spec fn faces_open_water(tiles: Land, spot: Spot, east: Int, south: Int) -> Bool {
  (column, row) = (column_of(spot), row_of(spot))
  is_open(tiles, column + east, row + south)
    and is_open(tiles, column + 2 * east, row + 2 * south)
    and is_open(tiles, column + 3 * east, row + 3 * south)
}

spec fn is_open(tiles: Land, column: Int, row: Int) -> Bool {
  every spot: Spot {
    if column_of(spot) == column and row_of(spot) == row { tide_reaches(tiles, spot) }
  }
}

// After the storm, time builds nothing and wears nothing away. The first two lines tell later
// proofs that those calls don't run out of memory.
pub spec fn is_ten_years_on(before: Game, after: Game) -> Bool {
  Water(before.tiles) returns _
    and farming.harvest(Water(before.tiles)) returns _
    and after.decade == before.decade + 1
    and after.purse == before.purse + farming.harvest(Water(before.tiles))
    and joins_rings(before, after)
    and sinks_only_dry_land(before, after)
    and sinks_on_time(before, after)
    and every spot: Spot {
      after.tiles[spot].ground == before.tiles[spot].ground
        and after.tiles[spot].work == before.tiles[spot].work
        and after.tiles[spot].has_stump == before.tiles[spot].has_stump
    }
}

// A tile joins the ring of the first decade that it spends dry, and never changes rings.
spec fn joins_rings(before: Game, after: Game) -> Bool {
  every spot: Spot {
    if before.tiles[spot].won_in is none and Water(before.tiles).is_drained(spot) {
      after.tiles[spot].won_in == before.decade
    } else {
      after.tiles[spot].won_in == before.tiles[spot].won_in
    }
  }
}

// Only dry land sinks, and never by more than one more mill can make up for.
spec fn sinks_only_dry_land(before: Game, after: Game) -> Bool {
  every spot: Spot {
    sunk_by = after.tiles[spot].depth - before.tiles[spot].depth
    sunk_by == 0 or (sunk_by == 1 and Water(before.tiles).is_drained(spot) and not after.is_over())
  }
}

// Land does sink after every thirty dry years, down to five levels, until the last decade.
spec fn sinks_on_time(before: Game, after: Game) -> Bool {
  every spot: Spot {
    (was, now) = (before.tiles[spot], after.tiles[spot])
    is_due = now.age > 0 and now.age % 3 == 0 and was.depth < 5 and not after.is_over()
    now.age == (if Water(before.tiles).is_drained(spot) { was.age + 1 } else { 0 })
      and (now.depth > was.depth) == is_due
  }
}
