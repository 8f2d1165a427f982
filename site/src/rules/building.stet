// What can be built where, and what it costs.
import json { Json }
import ./grid { Spot, neighbors, touches }
import ./land { Depth, Land, Tile, Work }

pub type Tool = dike | ditch | mill | remove | stone
pub Tool is Json

// Dikes, ditches and stone are drawn in lines. The other tools work on one tile at a time.
pub fn Tool.draws_lines(self) -> Bool { self is :dike | :ditch | :stone }

pub type Refusal =
  | open_sea
  | high_ground
  | already_there
  | dike_in_the_way
  | nothing_there
  | no_wind
  | no_storms
  | no_dike
  | already_faced
  | too_dear(price: Int)

pub const ditch_price = 2
pub const mill_price = 15
pub const stone_price = 5
pub const dike_on_stump_price = 1

pub table dike_price(depth: Depth) -> Int {
  1    => 2
  2    => 5
  else => 12
}

// A mill is refunded when it's taken down, so that a chain can be laid out again.
pub fn price(tool: Tool, tile: Tile) -> Int {
  match tool {
    :dike => if tile.has_stump { dike_on_stump_price } else { dike_price(tile.depth) }
    :ditch => ditch_price
    :mill => mill_price
    :remove => if tile.work.is_mill { -mill_price } else { 0 }
    :stone => stone_price
  }
}

// What stands on a tile once the tool has been used there.
pub table work_after(tool: Tool, before: Work) -> Work {
  :dike   | :faced_dike or :mill_on_faced_dike => before
  :dike   | :mill or :mill_on_dike             => :mill_on_dike
  :dike   | _                                  => :dike
  :mill   | :faced_dike or :mill_on_faced_dike => :mill_on_faced_dike
  :mill   | :dike or :mill_on_dike             => :mill_on_dike
  :mill   | _                                  => :mill
  :ditch  | _                                  => :ditch
  :remove | :mill_on_faced_dike                => :faced_dike
  :remove | :mill_on_dike                      => :dike
  :remove | _                                  => :nothing
  :stone  | :dike                              => :faced_dike
  :stone  | :mill_on_dike                      => :mill_on_faced_dike
  :stone  | _                                  => before
}

pub fn refusal(tiles: Land, purse: Int, tool: Tool, spot: Spot) -> Refusal? {
  spec can_build = tiles[spot].ground == :flat and price(tool, tiles[spot]) <= purse
  spec has_wind = every next: Spot { not (touches(spot, next) and tiles[next].work.is_mill) }
  claim (result is none)
    == (can_build and match tool {
      :dike => not tiles[spot].work.is_dike
      :ditch => tiles[spot].work == :nothing
      :mill => not tiles[spot].work.is_mill and has_wind
      :remove => tiles[spot].work != :nothing
      :stone => tiles[spot].work.is_dike and not tiles[spot].work.is_faced
    })

  tile = tiles[spot]
  if tool == :remove and tile.work == :nothing { return :nothing_there }
  if tool == :stone and not tile.work.is_dike { return :no_dike }
  if tool == :stone and tile.work.is_faced { return :already_faced }
  if tile.ground == :open_sea { return :open_sea }
  if tile.is_high_ground() { return :high_ground }
  if tool == :ditch and tile.work is :dike | :faced_dike { return :dike_in_the_way }
  if tool == :ditch and tile.work.is_mill { return :already_there }
  if work_after(tool, tile.work) == tile.work { return :already_there }
  if tool == :mill and neighbors(spot).any(next => tiles[next].work.is_mill) { return :no_wind }
  if price(tool, tile) > purse { return :too_dear(price(tool, tile)) }
  none
}
