// What the player can see of the map, however it's zoomed, panned and scrolled.
import page { Rect }
import ./layout { Point }

// These are all in the window's pixels.
pub type Sight {
  map: Rect,
  pub readonly frame: Rect,
  window: Rect,
  zoom_buttons: Rect?,
  // The parts of the window through which the map shows.
  panes: List<Rect>,
}

// The map shows where its frame is in the window, unless the zoom buttons or a storm's news lie
// over that.
pub fn Sight.new(map: Rect, frame: Rect, window: Rect, zoom_buttons: Rect?, news: Rect?) -> Sight {
  var panes = parts_in(frame, [window])
  for cover in [zoom_buttons, news] {
    if cover is some(box) {
      panes = panes.flat_map(pane => parts_in(pane, around(box, window)))
    }
  }

  Sight { map, frame, window, zoom_buttons, panes }
}

fn parts_in(box: Rect, others: [Rect]) -> List<Rect> {
  parts = others.map(other => {
    (x, y) = (max(box.x, other.x), max(box.y, other.y))
    width = min(box.x + box.width, other.x + other.width) - x
    height = min(box.y + box.height, other.y + other.height) - y
    Rect { x, y, width, height }
  })

  parts.filter(part => part.width > 0.0 and part.height > 0.0)
}

// What's left of the window on each of a cover's four sides.
fn around(cover: Rect, window: Rect) -> List<Rect> {
  [
    Rect { ..window, x: cover.x - window.width },
    Rect { ..window, x: cover.x + cover.width },
    Rect { ..window, y: cover.y - window.height },
    Rect { ..window, y: cover.y + cover.height },
  ]
}

// How far this pixel is outside the pane, across and down.
fn gap(pane: Rect, pixel: Point) -> Point {
  Point {
    x: max(0.0, max(pane.x - pixel.x, pixel.x - pane.x - pane.width)),
    y: max(0.0, max(pane.y - pixel.y, pixel.y - pane.y - pane.height)),
  }
}

pub fn Sight.shows_pixel(self, pixel: Point) -> Bool {
  @panes.any(pane => gap(pane, pixel) == Point { x: 0.0, y: 0.0 })
}

// Whether any part shows of the tile that's drawn around this point of the map.
pub fn Sight.shows_tile(self, middle: Point) -> Bool {
  scale = @map.width / layout.width
  pixel = Point { x: @map.x + middle.x * scale, y: @map.y + middle.y * scale }
  @panes.any(pane => {
    Point { x, y } = gap(pane, pixel)
    layout.is_in_hexagon(x / scale, y / scale)
  })
}

// The cursor has to show whole, so these two ask whether any part of its box is hidden.
pub fn Sight.is_under_buttons(self, box: Rect) -> Bool {
  @zoom_buttons is some(buttons) and buttons.overlaps(box)
}

pub fn Sight.is_scrolled_off(self, box: Rect) -> Bool {
  box.y < @window.y or box.y + box.height > @window.y + @window.height
}
