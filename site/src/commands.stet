import widgets/shortcuts { Command }
import ./hand
import ./rules/building { Tool }
import ./session
import ./undoing { Way }

pub type Order = choose(Tool?) | cancel | undo | redo

const all: List<Command<Order>> = [
  Command { id: :choose(:dike), label: "Dike", keys: "1" },
  Command { id: :choose(:ditch), label: "Ditch", keys: "2" },
  Command { id: :choose(:mill), label: "Mill", keys: "3" },
  Command { id: :choose(:remove), label: "Remove", keys: "4" },
  Command { id: :choose(none), label: "Look", keys: "5" },
  Command { id: :choose(:stone), label: "Stone", keys: "6" },
  Command { id: :cancel, label: "Call off a stroke", keys: "escape" },
  Command { id: :undo, label: "Undo", keys: "mod+z" },
  Command { id: :redo, label: "Redo", keys: "mod+shift+z" },
]

pub live offered =
  all.filter(command => command.id is not :choose(some(tool)) or session.now.rules.offers(tool))

var listener = shortcuts.Listener()

fn order_for(event: KeyEvent) -> Order? { @listener.press(event, @offered) }

pub fn press(event: KeyEvent) {
  order = order_for(event) else return
  was_asking = hand.is_asking
  match order {
    :choose(tool) => hand.choose(tool)
    :cancel => hand.cancel()
    :undo => undo_or_redo(:back)
    :redo => undo_or_redo(:forward)
  }

  // The flood question had the focus, which would be lost when it goes.
  if was_asking and not hand.is_asking { Window.focus("board") }
}

pub fn undo_or_redo(way: Way) {
  hand.undo_or_redo(way)
  focus_on_no()
}

pub fn pass_decade() {
  hand.pass_decade()
  focus_on_no()
}

// If a question was showing already, the focus may have moved to its yes.
fn focus_on_no() {
  if hand.is_asking { Window.focus("leave-it") }
}
