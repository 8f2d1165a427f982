import json { Json }
import ./building { Refusal, Tool, price, work_after }
import ./fair_play { is_fair_move, is_struck, is_ten_years_on, tile_by_tile }
import ./farming
import ./grid { Spot, spots_where, tile_count }
import ./storm { Storm, storms }
import ./water { Water }
import ./land { Land, Tile }

pub const first_purse = 60
pub const decade_count = 10

pub fn year_of(decade: Int) -> Int { 1600 + 10 * decade }

// A game keeps the rules that it was begun under, so these are all that there have been, in order.
pub table Rules      | has_storms: Bool | has_stumps: Bool {
  calm               | false            | false
  stormy             | true             | false
  stormy_with_stumps | true             | true
}

pub Rules is Json

pub fn Rules.offers(self, tool: Tool) -> Bool { @has_storms or tool != :stone }

pub type Game {
  pub readonly rules: Rules,
  pub readonly tiles: Land,
  pub readonly purse: Int,
  pub readonly decade: Int = 0,
}
  claim @purse >= 0
  claim 0 <= @decade <= decade_count
  claim every spot: Spot { @tiles[spot].age >= 0 }
  claim every spot: Spot {
    if @tiles[spot].won_in is some(won_in) { 0 <= won_in < @decade }
  }
  claim if @decade == decade_count { all_dry_land_is_won(@tiles) }
  // No stump is hidden under a dike, and a game from before there were any never gets one.
  claim every spot: Spot {
    if @tiles[spot].has_stump {
      @rules == :stormy_with_stumps and not @tiles[spot].work.is_dike
    }
  }

spec fn all_dry_land_is_won(tiles: Land) -> Bool {
  if Water(tiles) returns water {
    every spot: Spot {
      if water.is_drained(spot) { tiles[spot].won_in is not none }
    }
  }
}

// Each of these is one step for Undo.
pub type Move = work(tool: Tool, spots: List<Spot>) | wait
pub Move is Json

pub fn Game.new(tiles: Land, purse: u16 = first_purse, rules: Rules = :calm) -> Game {
  require tiles.all(tile => tile.age == 0 and tile.won_in is none)
  require tiles.all(tile => not tile.has_stump or (rules.has_stumps and not tile.work.is_dike))
  claim result.tiles == tiles and result.purse == purse and result.decade == 0
  claim result.rules == rules

  Game { rules, tiles, purse }
}

pub fn Game.refusal(self, tool: Tool, spot: Spot) -> Refusal? {
  if not @rules.offers(tool) { return :no_storms }
  building.refusal(@tiles, @purse, tool, spot)
}

// Uses the tool on one tile, unless that's refused or the game is over.
pub fn Game.work(edit self, tool: Tool, spot: Spot) {
  spec before = old @tiles[spot]
  claim if not (old self).is_over() and (old self).refusal(tool, spot) is none {
    @tiles[spot] == Tile {
      ..before,
      work: work_after(tool, before.work),
      has_stump: before.has_stump and tool != :dike,
    } and @purse == old @purse - price(tool, before)
  } else {
    identical(self, old self)
  }

  claim every other: Spot { other == spot or @tiles[other] == old @tiles[other] }

  // A dike is never lost by building over it.
  claim if before.work.is_dike and tool != :remove { @tiles[spot].work.is_dike }

  if @is_over() or @refusal(tool, spot) is not none { return }
  @purse -= price(tool, @tiles[spot])
  @tiles[spot].work = work_after(tool, @tiles[spot].work)
  if tool == :dike { @tiles[spot].has_stump = false }
}

pub fn Game.is_over(self) -> Bool { @decade == decade_count }

// The first storm that hasn't struck yet.
pub fn Game.next_storm(self) -> Storm? {
  if @rules.has_storms { storms.first_where(storm => storm.decade >= @decade) } else { none }
}

// The storm that strikes when this decade passes.
pub fn Game.storm_due(self) -> Storm? {
  claim (result is not none) == (@rules != :calm and @decade is 3 | 6 | 9)
  claim if result is some(storm) {
    match @decade {
      3 => storm.winds == [:west]
      6 => storm.winds == [:northeast]
      else => storm.winds == [:northwest, :southwest]
    }
  }

  storm = try @next_storm()
  if storm.decade == @decade { storm } else { none }
}

// The game once this decade's storm has struck, if it has one, and before anything else happens.
pub fn Game.after_storm(take self) -> Game {
  claim is_struck(old self, result)

  storm = @storm_due() else return self
  broken = storm.breaks(Water(@tiles))
  @tiles = List.filled_by(tile_count, spot => {
    tile = @tiles[spot]
    if broken.has(spot) {
      Tile { ..tile, work: tile.work.without_dike(), has_stump: @rules.has_stumps }
    } else {
      tile
    }
  })

  self
}

fn Game.pass_decade(edit self) {
  proved require not @is_over()
  claim is_ten_years_on(old self, self)

  now = Water(@tiles)
  @purse += farming.harvest(now)
  @tiles =
    List.filled_by(tile_count, spot => ten_years_on(now.tiles[spot], now.is_drained(spot), @decade))
  @decade += 1

  // Nothing sinks in the last decade, so the land that's dry after it is what it has just won.
  prove if @decade == decade_count { all_dry_land_is_won(@tiles) } by {
    if Water(@tiles) returns _ {
      water.the_same_works_keep_the_same_levels(now, Water(@tiles))
    }
  }
}

fn ten_years_on(tile: Tile, is_dry: Bool, decade: Int) -> Tile {
  var next = farming.aged(tile, is_dry)
  if is_dry and tile.won_in is none { next.won_in = decade }

  // Nothing sinks in the last decade, since there would be no turn left in which to save it.
  if decade == decade_count - 1 { next.depth = tile.depth }
  next
}

// The dry land that will outlast any storm and then sink under the water in ten years, unless its
// chain gets another mill.
pub fn Game.sinking(self) -> List<Spot> {
  spec today = Water(@tiles)
  spec struck = Water(@after_storm().tiles)
  spec next = @after(:wait)

  // Exactly the land that will go under is picked out, apart from what the storm takes.
  claim every spot: Spot {
    result.has(spot)
      == (not today.covers(spot) and not struck.covers(spot) and Water(next.tiles).covers(spot))
  }

  // That's the land which sinks when its chain has no mill to spare.
  claim every spot: Spot {
    result.has(spot)
      == (not today.covers(spot)
        and next.tiles[spot].depth > @tiles[spot].depth
        and @tiles[spot].depth == struck.level(spot))
  }

  water_today = Water(@tiles)
  water_struck = Water(@after_storm().tiles)
  water_next = Water(@after(:wait).tiles)
  proof water.the_same_works_keep_the_same_levels(water_struck, water_next)
  spots_where(
    spot => not water_today.covers(spot)
      and not water_struck.covers(spot)
      and water_next.covers(spot)
  )
}

// The decade by whose start this tile will have sunk again, if it's kept dry and there's time.
pub fn Game.next_sinking(self, spot: Spot) -> Int? {
  var tile = @tiles[spot]
  for decade in @decade..decade_count {
    tile = ten_years_on(tile, true, decade)
    if tile.depth > @tiles[spot].depth { return decade + 1 }
  }

  none
}

pub fn Game.after(take self, move: Move) -> Game {
  claim is_fair_move(old self, move, result)

  // A stroke tries each of its tiles in turn, whatever was refused before.
  claim if move is :work(tool, spots) and not (old self).is_over() {
    result == tile_by_tile(old self, tool, spots)
  }

  // Refused work changes nothing.
  claim if move is :work(tool, spots)
      and (every spot in spots { (old self).refusal(tool, spot) is not none }) {
    result == old self
  }

  // Work that isn't refused is done, and paid for.
  claim if move is :work(tool, [spot])
      and not (old self).is_over()
      and (old self).refusal(tool, spot) is none {
    result.tiles[spot].work == work_after(tool, old @tiles[spot].work)
      and result.purse == old @purse - price(tool, old @tiles[spot])
  }

  // Building on a mill never destroys it, and taking one down never opens the dike under it.
  claim if move is :work(tool, [spot]) and (old @tiles[spot].work).is_mill {
    (was, now) = (old @tiles[spot].work, result.tiles[spot].work)
    if tool == :remove { now.is_dike == was.is_dike } else { now.is_mill }
  }

  // Nor does it take the stone off that dike.
  claim if move is :work(_, [spot]) and old @tiles[spot].work == :mill_on_faced_dike {
    result.tiles[spot].work.is_faced
  }

  if @is_over() { return self }
  match move {
    :work(tool, spots) => for count, spot in spots {
      // So far, the stroke has done what its first tiles would do alone.
      invariant self == tile_by_tile(old self, tool, spots[..count])

      @work(tool, spot)
    }
    :wait => {
      self = @after_storm()
      @pass_decade()
    }
  }

  self
}
