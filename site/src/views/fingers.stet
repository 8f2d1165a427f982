// Only a finger that's alone on the screen draws. A second means that the stroke wasn't meant.
import browser
import ../hand

// Whether another finger was down already, anywhere on the page.
pub fn is_extra(event: PointerEvent) -> Bool {
  event.touch and browser.event_of(event.handle)?.as<browser.PointerEvent>()?.is_primary == false
}

// Without a cursor, the hint doesn't offer work that lifting the fingers wouldn't do.
pub fn on_extra_finger() {
  hand.cancel_stroke()
  hand.hide_cursor()
}

// The map doesn't hear of a second finger that lands beside it.
task watch_beside_the_map {
  run while hand.is_dragging

  await Window.wait_for_press_outside("#board")
  on_extra_finger()
}
