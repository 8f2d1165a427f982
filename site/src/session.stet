// The game that's being played, which the browser keeps between visits.
import storage
import extra/undo { History }
import ./rules/advice { advise }
import ./rules/game { Move }
import ./rules/plan { Plan }
import ./rules/record { Record, Replayed }
import ./rules/water { Water }

const first_seed = 1

var history = History<Record>.new()

// If another tab plays, Undo here would erase its moves.
live saved = storage.slot("game", Record { seed: first_seed }, on.outside_change: @history.clear())

pub live log = @saved.value
live replayed = Replayed(@log)
pub live now = @replayed.game
pub live waters = Water(@now.tiles)
pub live sinking = @now.sinking()
pub live counsel = advise(@now)
pub live can_undo = @history.can_undo()
pub live can_redo = @history.can_redo()

pub fn pass_decade() { play(@replayed, :wait) }

pub fn work(plan: Plan) {
  seen = @replayed
  if plan.move_in(seen.game) is some(move) { play(seen, move) }
}

fn play(seen: Replayed, move: Move) { go_on(seen, seen.record.after(move)) }

// Takes a step that Undo can take back.
fn go_on(seen: Replayed, next: Record) {
  @history.record(seen.record)
  save_over(seen.record, next)
}

// This tab may not have heard of another's moves. A move that was planned without them could flood
// land that was never marked, and Undo or a new game would erase them, so then it only catches up.
fn save_over(seen: Record, next: Record) {
  @saved.change(it => if it == seen { it = copy next })
}

pub fn start_again() { start(@log.seed) }

pub fn start_on_new_coast() { start(u32(Random.below(1_000_000))) }

fn start(seed: u32) { go_on(@replayed, Record { seed }) }

pub fn step_back() {
  var current = copy @saved.value
  if @history.undo(edit current) { save_over(@log, current) }
}

pub fn step_forward() {
  var current = copy @saved.value
  if @history.redo(edit current) { save_over(@log, current) }
}
