// The game that's being played, which the browser keeps between visits.
import storage
import extra/undo { History }
import ./rules/advice { advise }
import ./rules/game { Move }
import ./rules/record { Record }
import ./rules/water { Water }

const first_seed = 1

var history = History<Record>.new()

// If another tab plays, Undo here would erase its moves.
live saved = storage.slot("game", Record { seed: first_seed }, on.outside_change: @history.clear())

pub live now = @saved.value.replay()
pub live waters = Water(@now.tiles)
pub live sinking = @now.sinking()
pub live counsel = advise(@now)
pub live can_undo = @history.can_undo()
pub live can_redo = @history.can_redo()

pub fn play(move: Move) {
  @history.record(@saved.value)
  @saved.change(it => it.moves.push(move))
}

pub fn step_back() {
  var current = copy @saved.value
  if @history.undo(edit current) { @saved.set(current) }
}

pub fn step_forward() {
  var current = copy @saved.value
  if @history.redo(edit current) { @saved.set(current) }
}
