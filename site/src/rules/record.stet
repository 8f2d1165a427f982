import json { Json }
import ./coast
import ./fair_play { is_fair_move }
import ./game { Game, Move, Rules }
import ./grid { Spot }

// All that has to be kept of a game. Playing the moves again gives the rest, so even a record that
// was edited by hand can't break a rule. A save from before the storms names no rules.
pub data Record { seed: u32, moves: List<Move> = [], rules: Rules = :calm }
pub Record is Json

// The game after the first `count` moves.
pub spec fn Record.at(self, count: Int) -> Game {
  require 0 <= count <= @moves.size

  played(@seed, @rules, @moves[..count])
}

spec fn played(seed: u32, rules: Rules, moves: [Move]) -> Game {
  latest = moves.last() else return Game(coast.generate(seed), rules: rules)
  played(seed, rules, moves[..moves.size - 1]).after(latest)
}

// Each of the first `count` moves did only what a move may do.
spec fn Record.is_fair_up_to(self, count: Int) -> Bool {
  require 0 <= count <= @moves.size

  every i in 0..count { is_fair_move(@at(i), @moves[i], @at(i + 1)) }
}

spec fn keeps_rings(earlier: Game, later: Game) -> Bool {
  every spot: Spot {
    if earlier.tiles[spot].won_in is some(decade) { later.tiles[spot].won_in == decade }
  }
}

pub fn Record.replay(self) -> Game {
  claim result == @at(@moves.size)
  claim @is_fair_up_to(@moves.size)

  // Every move is played by the rules that the game was begun under.
  claim every i in 0..=@moves.size { @at(i).rules == @rules }

  // A tile keeps its ring, however many moves follow.
  claim every i in 0..@moves.size { keeps_rings(@at(i), result) }

  var now = Game(coast.generate(@seed), rules: @rules)
  for count, move in @moves {
    invariant now == @at(count) and @is_fair_up_to(count)
    invariant every i in 0..=count { @at(i).rules == @rules }
    invariant every i in 0..count { keeps_rings(@at(i), now) }

    now = now.after(move)
    prove is_fair_move(@at(count), move, now)
  }

  now
}

// Whether this is the same game as `earlier`, with just one more move.
pub spec fn Record.follows(self, earlier: Record, move: Move) -> Bool {
  @seed == earlier.seed and @rules == earlier.rules and @moves == earlier.moves + [move]
}

pub fn Record.after(self, move: Move) -> Record {
  claim result.follows(self, move)

  Record { ..self, moves: @moves + [move] }
}

// Whether the move at this index lets this decade pass.
spec fn Record.passes(self, index: Int, decade: Int) -> Bool {
  require 0 <= index < @moves.size

  @moves[index] == :wait and @at(index).decade == decade
}

// The game as it stood while this decade passed, after its storm, or as it stands now if that's
// still to come.
pub fn Record.during(self, decade: Int) -> Game {
  claim any count in 0..=@moves.size {
    (if count == @moves.size {
      result == @at(count)
    } else {
      @passes(count, decade) and result == @at(count).after_storm()
    }) and every i in 0..count { not @passes(i, decade) }
  }

  var now = Game(coast.generate(@seed), rules: @rules)
  for count, move in @moves {
    invariant now == @at(count)
    invariant every i in 0..count { not @passes(i, decade) }

    if move == :wait and now.decade == decade { return now.after_storm() }
    now = now.after(move)
  }

  now
}

// A record, with the game that it gives.
pub type Replayed { pub readonly record: Record, pub readonly game: Game }
  claim @game == @record.replay()

pub fn Replayed.new(record: Record) -> Replayed {
  claim result.record == record

  Replayed { record, game: record.replay() }
}
