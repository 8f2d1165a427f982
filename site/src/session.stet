// The game that's being played, which the browser keeps between visits.
import json
import storage
import ./rules/advice { advise }
import ./rules/forecast { Forecast }
import ./rules/game { Move }
import ./rules/grid { Spot }
import ./rules/plan { Plan }
import ./rules/record { Record, Replayed }
import ./rules/water { Water }
import ./undoing { Way }

const first_game = Record { seed: 1, rules: :stormy_with_stumps }

// This stands in while there's no save that can be read. A slot writes only what differs, so it has
// an empty stroke, or else starting the first game again wouldn't replace an unreadable save.
const no_save = first_game.after(:work(:dike, []))

fn record_in(stored: Record) -> Record {
  if stored == no_save { first_game } else { stored }
}

// If another tab plays, Undo here would erase its moves.
live saved = storage.slot("game", no_save, on.outside_change: undoing.forget_all())

// While there are moves that couldn't be saved, this is the save that they were to replace.
var left_in_storage: Text? = none

pub live log = record_in(@saved.value)
pub live replayed = Replayed(@log)
pub live now = @replayed.game
pub live waters = Water(@now.tiles)
pub live outlook = Forecast(@now)

// The dikes that the next storm would break as things stand, even if it's decades away.
pub live weak_dikes: List<Spot> = @now.next_storm()?.breaks(@waters) else []
pub live sinking = @now.sinking()
pub live counsel = advise(@now)

// This ends with the next move or new game, even if there's no room to save that.
pub live has_lost_save = @saved.is_unreadable and @saved.value == no_save

// Lets ten years pass, unless the game has changed since it was `seen`.
pub fn pass_decade(seen: Record) {
  current = @replayed
  if current.record == seen { play(current, :wait) }
}

pub fn work(plan: Plan) {
  seen = @replayed
  if plan.move_in(seen.game) is some(move) { play(seen, move) }
}

fn play(seen: Replayed, move: Move) { go_on(seen, seen.record.after(move)) }

// Takes a step that Undo can take back.
fn go_on(seen: Replayed, next: Record) {
  undoing.remember(seen.record)
  save_over(seen.record, next)
}

// This tab may not have heard of another's moves. A move that was planned without them could flood
// land that was never marked, and Undo or a new game would erase them, so then it only catches up.
fn save_over(seen: Record, next: Record) {
  if not @saved.has_failed {
    @saved.change(it => if record_in(it) == seen { it = copy next })
  } else if missed_save() is some(theirs) and theirs != seen {
    undoing.forget_all()
    @saved.set(theirs)
  } else {
    @saved.set(next)
  }

  @left_in_storage = if @saved.has_failed { Storage.get(:local, "game") } else { none }
}

// The game that another tab has saved since this one failed to. The slot doesn't take that in by
// itself, and once anything else has touched the save, only `set` gets it to write again.
fn missed_save() -> Record? {
  text = try Storage.get(:local, "game")
  if text == @left_in_storage { none } else { json.try_decode<Record>(text) }
}

pub fn start_again() { start(@log.seed) }

pub fn start_on_new_coast() { start(u32(Random.below(1_000_000))) }

fn start(seed: u32) {
  go_on(@replayed, Record { seed, rules: :stormy_with_stumps })
}

// Undoes or redoes the step from `seen` to `next`, unless the game has changed since.
pub fn undo_or_redo(way: Way, seen: Record, next: Record) {
  if @log == seen and undoing.go(way, seen) is not none { save_over(seen, next) }
}
