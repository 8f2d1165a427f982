// The frame in which the map is zoomed and panned, which keeps the cursor and the marks in view.
import page { Rect }
import extra/zoomable { Zoom, Zoomable }
import ../hand
import ../picture/layout
import ../picture/sight { Sight }
import ../session
import ./following { pan_to_tile }

pub data Framing { zoom: Zoom = Zoom(), has_buttons_left: Bool = false }

pub fn measure_sight() -> Sight {
  (width, height) = Window.size()
  Sight(
    page.rect("#board") else panic("the map is drawn"),
    page.rect("#frame") else panic("the map is drawn"),
    Rect { x: 0.0, y: 0.0, width: F64(width), height: F64(height) },
    page.rect(".zoomable-buttons"),
    page.rect("#news"),
  )
}

pub fn Framing.show_cursor(edit self) {
  spot = hand.cursor else return
  sight = measure_sight()
  tile = pan_to_tile(edit @zoom, sight.frame, layout.surface(session.waters, spot))

  // No pan would get a corner of the map out from under the buttons, so they change sides.
  if sight.is_under_buttons(tile) { @has_buttons_left = not @has_buttons_left }
  if sight.is_scrolled_off(tile) { Window.scroll_into_view("frame") }
}

pub view Frame(edit framing: Framing, children: view()) {
  // The wheel and the keys can zoom the map or scroll the page in the middle of a drag.
  task watch_the_view {
    run while hand.is_dragging

    loop {
      _ = await Window.next_frame()
      hand.follow_view(measure_sight())
    }
  }

  // A flood can reach far from its cause. The pause is so that both halves of a double click land
  // on the same tile.
  task show_every_mark {
    run while hand.is_asking
    restart on hand.question?.breach()

    await sleep(500ms)
    show_whole_map()
  }

  action show_whole_map() {
    @framing.zoom = Zoom()

    // On a small screen, the button that lets a storm come is a long way below the map.
    is_storm = hand.question is some(:ten_years(_))
    if is_storm and page.rect("#frame") is some(frame) and frame.y < 0.0 {
      Window.scroll_into_view("frame")
    }
  }

  <Zoomable
    id="frame"
    class="window"
    class.buttons-left={@framing.has_buttons_left}
    label="Zoom and pan"
    zoom={edit @framing.zoom}
    most={4.0}
    fills={true}
  >
    children()
  </Zoomable>
}
