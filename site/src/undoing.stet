// The games that Undo and Redo lead to. They're this tab's own, and aren't saved.
import extra/undo { History }
import ./rules/record { Record }

pub type Way = back | forward

var history = History<Record>.new()

pub live can_undo = @history.can_undo()
pub live can_redo = @history.can_redo()

// Keeps the game that's being left, for Undo to bring back.
pub fn remember(game: Record) { @history.record(game) }

pub fn forget_all() { @history.clear() }

// Goes one game back or forward from this one, and returns that game, if there is one.
pub fn go(way: Way, from: Record) -> Record? {
  var game = from
  has_moved = if way == :back { @history.undo(edit game) } else { @history.redo(edit game) }
  if has_moved { game } else { none }
}

// Where `go` would lead. The history only tells by going there, so it's then turned back.
pub fn destination(way: Way, from: Record) -> Record? {
  found = try go(way, from)
  _ = go(if way == :back { :forward } else { :back }, found)
  found
}
