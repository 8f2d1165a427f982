// Keeps the game in the browser's storage, which other tabs share, and which may be full.
import json
import storage
import ./rules/record { Record }
import ./undoing

const save_key = "game"
const first_game = Record { seed: 1, rules: :stormy_with_stumps }

// A slot writes only what differs from its value. So that's none until there's a game, or else
// starting the first game again wouldn't replace a save that can't be read.
live slot =
  storage.slot<Record?>(save_key, none, from_text: read_save, on.outside_change: note_other_tab())

// Without this, the text "null" would be read as no game, and not as a damaged one.
fn read_save(text: Str) -> Record?? { some(try json.try_decode<Record>(text)) }

// What was in storage when this tab last saved, tried to, or heard from another.
var known_text = Storage.get(:local, save_key)

// If another tab plays, Undo here would erase its moves.
fn note_other_tab() {
  undoing.forget_all()
  @known_text = Storage.get(:local, save_key)
}

// This tab's game, even if there has been no room to save it.
pub fn current() -> Record { @slot.value else first_game }

// This ends with the next move or new game, even if there's no room to save that.
pub live has_lost_save = @slot.is_unreadable and @slot.value is none

// This tab may not have heard of another's moves. A move that was planned without them could flood
// land that was never marked, and Undo or a new game would erase them, so then it only catches up.
pub fn save_over(seen: Record, next: Record) {
  missed = missed_game()

  // Undo outlasts another tab's save only if that's the very game which this one failed to save.
  if missed is some(theirs) and not (@slot.has_failed and theirs == seen) { undoing.forget_all() }
  @slot.set(if missed is some(theirs) and theirs != seen { copy theirs } else { copy next })
  @known_text = Storage.get(:local, save_key)
}

// The game that storage has gone on to without this tab's knowing. A damaged save is no game. The
// slot can't be asked, since it stops listening once a save has failed.
fn missed_game() -> Record? {
  text = Storage.get(:local, save_key)
  if text == @known_text { return none }
  if text is some(save) { return json.try_decode<Record>(save) }

  // Clearing the storage starts the game over, unless this tab has moves that it couldn't save.
  if @slot.has_failed { none } else { first_game }
}
