// The game that's being played, and the steps that change it.
import ./rules/advice { advise }
import ./rules/forecast { Forecast }
import ./rules/game { Move }
import ./rules/grid { Spot }
import ./rules/plan { Plan }
import ./rules/record { Record, Replayed }
import ./rules/water { Water }
import ./saving
import ./undoing { Way }

pub live log = saving.current()
pub live replayed = Replayed(@log)
pub live now = @replayed.game
pub live waters = Water(@now.tiles)
pub live outlook = Forecast(@now)

// The dikes that the next storm would break as things stand, even if it's decades away.
pub live weak_dikes: List<Spot> = @now.next_storm()?.breaks(@waters) else []
pub live sinking = @now.sinking()
pub live counsel = advise(@now)

// Lets ten years pass, unless the game has changed since it was `seen`.
pub fn pass_decade(seen: Record) {
  current = @replayed
  if current.record == seen { play(current, :wait) }
}

pub fn work(plan: Plan) {
  seen = @replayed
  if plan.move_in(seen.game) is some(move) { play(seen, move) }
}

fn play(seen: Replayed, move: Move) { go_on(seen, seen.record.after(move)) }

// Takes a step that Undo can take back.
fn go_on(seen: Replayed, next: Record) {
  undoing.remember(seen.record)
  saving.save_over(seen.record, next)
}

pub fn start_again() { start(@log.seed) }

pub fn start_on_new_coast() { start(u32(Random.below(1_000_000))) }

fn start(seed: u32) {
  go_on(@replayed, Record { seed, rules: :stormy_with_stumps })
}

// Undoes or redoes the step from `seen` to `next`, unless the game has changed since.
pub fn undo_or_redo(way: Way, seen: Record, next: Record) {
  if @log == seen and undoing.go(way, seen) is not none { saving.save_over(seen, next) }
}
