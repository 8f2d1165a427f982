import ./building { Refusal, Tool, price, work_after }
import ./grid { Spot }
import ./land { Land, Tile }

pub const first_purse = 60

pub type Game { pub readonly tiles: Land, pub readonly purse: Int }
  claim @purse >= 0

// Each of these is one step for Undo.
pub type Move = work(tool: Tool, spots: List<Spot>)

pub fn Game.new(tiles: Land, purse: u16 = first_purse) -> Game { Game { tiles, purse } }

pub fn Game.refusal(self, tool: Tool, spot: Spot) -> Refusal? {
  building.refusal(@tiles, @purse, tool, spot)
}

// Uses the tool on one tile, unless that's refused.
pub fn Game.work(edit self, tool: Tool, spot: Spot) {
  spec before = old @tiles[spot]
  claim if (old self).refusal(tool, spot) is none {
    @tiles[spot] == Tile { ..before, work: work_after(tool, before.work) }
      and @purse == old @purse - price(tool, before)
  } else {
    identical(self, old self)
  }

  claim every other: Spot { other == spot or @tiles[other] == old @tiles[other] }

  // A dike is never lost by building over it.
  claim if before.work.is_dike and tool != :remove { @tiles[spot].work.is_dike }

  if @refusal(tool, spot) is not none { return }
  @purse -= price(tool, @tiles[spot])
  @tiles[spot].work = work_after(tool, @tiles[spot].work)
}

pub fn Game.after(self, move: Move) -> Game {
  var game = self
  match move {
    :work(tool, spots) => for spot in spots { game.work(tool, spot) }
  }

  game
}
