import json { Json }
import ./coast
import ./game { Game, Move }

// All that has to be kept of a game. Playing the moves again gives the rest, so even a record that
// was edited by hand can't break a rule.
pub data Record { seed: u32, moves: List<Move> = [] }
pub Record is Json

pub fn Record.replay(self) -> Game { @during(game.decade_count) }

// The game as it stood while this decade passed.
pub fn Record.during(self, decade: Int) -> Game {
  var now = Game(coast.generate(@seed))
  for move in @moves {
    if move == :wait and now.decade == decade { break }
    now = now.after(move)
  }

  now
}
