// What the arrows, Enter and Space do on the map. commands.stet has the shortcuts.
import ../hand
import ../rules/coast
import ../rules/grid { Spot }

// Returns false if the map has no use for this key.
pub fn press(event: KeyEvent) -> Bool {
  here = hand.cursor else coast.village

  // Nothing lies straight above or below a hexagon, so those keys zigzag.
  sway = if grid.row_of(here) % 2 == 0 { 1 } else { -1 }
  match event.key {
    "ArrowLeft" => move_cursor(here, -2, 0)
    "ArrowRight" => move_cursor(here, 2, 0)
    "ArrowUp" => move_cursor(here, sway, -1)
    "ArrowDown" => move_cursor(here, sway, 1)
    "Enter" | " " => if not event.repeat { hand.begin_or_finish_stroke(here) }
    else => return false
  }

  event.prevent_default()
  event.stop_propagation()
  true
}

fn move_cursor(from: Spot, columns: Int, rows: Int) {
  hand.move_to(grid.spot_at(grid.column_of(from) + columns, grid.row_of(from) + rows) else from)
}
