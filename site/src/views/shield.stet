// A click that closes a dialog or a question may be the first half of a double click or tap, whose
// second half would land on whatever comes in its place. So an unseen shield lies there briefly.
import ../picture/layout { Point }

var middle: Point? = none

// A click that's made by a key has no place, and no count.
pub action raise(click: PointerEvent) {
  restart if running

  @middle = if click.click_count > 0 {
    Point { x: click.client_x, y: click.client_y }
  } else {
    none
  }

  await sleep(500ms)
  @middle = none
}

pub view Shield() {
  at = @middle else return

  // Preventing the press leaves the focus where the dialog put it.
  <div class="shield" style.left="{at.x}px" style.top="{at.y}px" on.mousedown.prevent={}></div>
}
