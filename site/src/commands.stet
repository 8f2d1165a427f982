import widgets/shortcuts { Command }
import ./hand
import ./rules/building { Tool }
import ./session

pub type Order = choose(Tool?) | cancel | undo | redo

pub const all: List<Command<Order>> = [
  Command { id: :choose(:dike), label: "Dike", keys: "1" },
  Command { id: :choose(:ditch), label: "Ditch", keys: "2" },
  Command { id: :choose(:mill), label: "Mill", keys: "3" },
  Command { id: :choose(:remove), label: "Remove", keys: "4" },
  Command { id: :choose(none), label: "Look", keys: "5" },
  Command { id: :cancel, label: "Call off a stroke", keys: "escape" },
  Command { id: :undo, label: "Undo", keys: "mod+z" },
  Command { id: :redo, label: "Redo", keys: "mod+shift+z" },
]

var listener = shortcuts.Listener()

fn order_for(event: KeyEvent) -> Order? { @listener.press(event, all) }

pub fn press(event: KeyEvent) {
  order = order_for(event) else return

  // The flood question has the focus, which would be lost when it goes.
  if hand.is_asking { Window.focus("board") }
  match order {
    :choose(tool) => hand.choose(tool)
    :cancel => hand.cancel()
    :undo => hand.step(:back)
    :redo => hand.step(:forward)
  }
}
