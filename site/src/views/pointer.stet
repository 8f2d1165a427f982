// What a mouse or one finger does on the map.
import ../hand
import ../picture/layout { Point }
import ../rules/grid { Spot }
import ../session
import ./fingers
import ./frame { measure_sight }

// The map can slide out from under a resting pointer, which mustn't take the keys' cursor away.
var has_yielded = false

pub fn yield_to_keys() { @has_yielded = true }

fn spot_at(event: PointerEvent) -> Spot {
  scale = layout.width / event.width
  layout.spot_under(session.waters, Point { x: event.x * scale, y: event.y * scale })
}

fn pixel_at(event: PointerEvent) -> Point { Point { x: event.client_x, y: event.client_y } }

// While a tool is held, the frame around the map mustn't take a stroke for a pan or a zoom.
pub fn keep_from_frame(event: PointerEvent) {
  if hand.tool is not none { event.stop_propagation() }
}

pub fn on_down(event: PointerEvent) {
  keep_from_frame(event)
  if hand.tool is not none and fingers.is_extra(event) { return fingers.on_extra_finger() }

  // Another button, or a press in the middle of a stroke, means that the stroke wasn't meant.
  if hand.has_stroke or event.button != 0 { return hand.cancel() }
  hand.begin_drag(spot_at(event), pixel_at(event), measure_sight())
}

pub fn on_move(event: PointerEvent) {
  // A finger that holds a tool points only while it drags.
  if event.touch and hand.tool is not none and not hand.is_dragging { return }
  @has_yielded = false
  hand.move_to(spot_at(event))
  hand.follow_pointer(pixel_at(event))
}

pub fn on_up(event: PointerEvent) { hand.finish_drag(pixel_at(event)) }

pub fn on_leave(event: PointerEvent) {
  keeps_cursor = if event.touch { hand.tool is none } else { @has_yielded }
  if not keeps_cursor { hand.hide_cursor() }
}

pub fn on_context_menu(event: PointerEvent) {
  if event.touch { event.prevent_default() } else { hand.cancel() }
}
