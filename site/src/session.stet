// The game that's being played, which the browser keeps between visits.
import json
import storage
import extra/undo { History }
import ./rules/advice { advise }
import ./rules/forecast { Forecast }
import ./rules/game { Move }
import ./rules/grid { Spot }
import ./rules/plan { Plan }
import ./rules/record { Record, Replayed }
import ./rules/water { Water }

const first_game = Record { seed: 1, rules: :stormy_with_stumps }

// This stands in while there's no save that can be read. A slot writes only what differs, so it has
// an empty stroke, or else starting the first game again wouldn't replace an unreadable save.
const no_save = first_game.after(:work(:dike, []))

fn record_in(stored: Record) -> Record {
  if stored == no_save { first_game } else { stored }
}

var history = History<Record>.new()

// If another tab plays, Undo here would erase its moves.
live saved = storage.slot("game", no_save, on.outside_change: @history.clear())

// While there are moves that couldn't be saved, this is the save that they were to replace.
var left_in_storage: Text? = none

pub live log = record_in(@saved.value)
pub live replayed = Replayed(@log)
pub live now = @replayed.game
pub live waters = Water(@now.tiles)
pub live outlook = Forecast(@now)

// The dikes that the next storm would break as things stand, even if it's decades away.
pub live weak_dikes: List<Spot> = @now.next_storm()?.breaks(@waters) else []
pub live sinking = @now.sinking()
pub live counsel = advise(@now)
pub live can_undo = @history.can_undo()
pub live can_redo = @history.can_redo()

// This ends with the next move or new game, even if there's no room to save that.
pub live has_lost_save = @saved.is_unreadable and @saved.value == no_save

// Lets ten years pass, unless the game has changed since it was `seen`.
pub fn pass_decade(seen: Record) {
  current = @replayed
  if current.record == seen { play(current, :wait) }
}

pub fn work(plan: Plan) {
  seen = @replayed
  if plan.move_in(seen.game) is some(move) { play(seen, move) }
}

fn play(seen: Replayed, move: Move) { go_on(seen, seen.record.after(move)) }

// Takes a step that Undo can take back.
fn go_on(seen: Replayed, next: Record) {
  @history.record(seen.record)
  save_over(seen.record, next)
}

// This tab may not have heard of another's moves. A move that was planned without them could flood
// land that was never marked, and Undo or a new game would erase them, so then it only catches up.
fn save_over(seen: Record, next: Record) {
  if not @saved.has_failed {
    @saved.change(it => if record_in(it) == seen { it = copy next })
  } else if missed_save() is some(theirs) and theirs != seen {
    @history.clear()
    @saved.set(theirs)
  } else {
    @saved.set(next)
  }

  @left_in_storage = if @saved.has_failed { Storage.get(:local, "game") } else { none }
}

// The game that another tab has saved since this one failed to. The slot doesn't take that in by
// itself, and once anything else has touched the save, only `set` gets it to write again.
fn missed_save() -> Record? {
  text = try Storage.get(:local, "game")
  if text == @left_in_storage { none } else { json.try_decode<Record>(text) }
}

pub fn start_again() { start(@log.seed) }

pub fn start_on_new_coast() { start(u32(Random.below(1_000_000))) }

fn start(seed: u32) {
  go_on(@replayed, Record { seed, rules: :stormy_with_stumps })
}

pub type Way = back | forward

// Where Undo or Redo would lead. The history only tells by going there, so it's then turned back.
pub fn destination(way: Way) -> Record? {
  var current = copy @log
  if not turn_history(way, edit current) { return none }
  found = copy current
  _ = turn_history(if way == :back { :forward } else { :back }, edit current)
  found
}

// Undoes or redoes the step from `seen` to its destination, unless the game has changed since.
pub fn step(way: Way, seen: Record, next: Record) {
  var current = copy @log
  if current == seen and turn_history(way, edit current) { save_over(seen, next) }
}

fn turn_history(way: Way, edit current: Record) -> Bool {
  if way == :back { @history.undo(edit current) } else { @history.redo(edit current) }
}
