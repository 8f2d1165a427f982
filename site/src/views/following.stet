// Keeps a tile in sight, for the keyboard's cursor.
import page { Rect }
import extra/zoomable/zoom { Extent, Zoom, drawn_at, point_at }
import ../picture/layout { Point, half_height, half_width, height, width }

// How far a tile reaches from its middle, with a hair to spare for rounding.
const reach = Point { x: half_width + 0.05, y: half_height + 0.05 }

// Pans, if it has to, until the whole tile around `middle` is in the frame, and returns where that
// tile then is in the window. The rim's tiles stick out of the map, so they may need this even when
// it isn't zoomed in.
pub fn pan_to_tile(edit shown: Zoom, frame: Rect, middle: Point) -> Rect {
  fit = min(frame.width / width, frame.height / height)
  scale = shown.scale
  (across, down) = (reach.x * fit * scale, reach.y * fit * scale)
  (x, left) = pan(middle.x / width, across, shown.x, scale, Extent(frame.width, width * fit))
  (y, top) = pan(middle.y / height, down, shown.y, scale, Extent(frame.height, height * fit))
  shown = Zoom(scale, x, y)
  Rect { x: frame.x + left, y: frame.y + top, width: 2.0 * across, height: 2.0 * down }
}

// The same in one direction. It returns the point that's now in the middle of the frame, and the
// pixel at which the tile begins.
fn pan(point: F64, radius: F64, middle: F64, scale: F64, extent: Extent) -> (F64, F64) {
  drawn = drawn_at(point, middle, scale, extent)
  if radius <= drawn <= extent.frame - radius { return (middle, drawn - radius) }

  // This leaves room for the cursor's outline.
  margin = 1.1 * radius
  wanted = max(margin, min(drawn, extent.frame - margin))
  (point_at(extent.frame / 2.0 + drawn - wanted, middle, scale, extent), wanted - radius)
}
