import browser
import page { Rect }
import extra/zoomable { Zoom, Zoomable }
import ../hand
import ../picture/layout { Point }
import ../picture/marks {
  Chain, Cursor, Depths, DrainMarks, FloodMarks, WorkMarks, SinkingArrow, StormMarks, SuggestedRing,
  Wreck,
}
import ../picture/scene { Scene }
import ../picture/sight { Sight }
import ../proposal { Proposal }
import ../rules/coast
import ../rules/grid { Spot }
import ../session
import ../strike
import ./following { pan_to_tile }

// The map can slide out from under a resting pointer, which mustn't take the keys' cursor away.
var is_using_keys = false

fn spot_at(event: PointerEvent) -> Spot {
  scale = layout.width / event.width
  layout.spot_under(session.waters, Point { x: event.x * scale, y: event.y * scale })
}

fn pixel_at(event: PointerEvent) -> Point { Point { x: event.client_x, y: event.client_y } }

fn measure_sight() -> Sight {
  (width, height) = Window.size()
  Sight(
    page.rect("#board") else panic("the map is drawn"),
    page.rect("#frame") else panic("the map is drawn"),
    Rect { x: 0.0, y: 0.0, width: F64(width), height: F64(height) },
    [".zoomable-buttons", "#news"].filter_map(cover => page.rect(cover)),
  )
}

// While a tool is held, the frame around the map mustn't take a stroke for a pan or a zoom.
fn keep_from_frame(event: PointerEvent) {
  if hand.tool is not none { event.stop_propagation() }
}

fn press(event: PointerEvent) {
  keep_from_frame(event)

  // A second finger or another button means that the stroke wasn't meant.
  if hand.tool is not none and is_extra_finger(event) { return cancel_stroke_and_hide_cursor() }
  if hand.has_stroke or event.button != 0 { return hand.cancel() }
  hand.begin_drag(spot_at(event), pixel_at(event), measure_sight())
}

// Whether another finger was down already, anywhere on the page.
fn is_extra_finger(event: PointerEvent) -> Bool {
  event.touch and browser.event_of(event.handle)?.as<browser.PointerEvent>()?.is_primary == false
}

// Without a cursor, the hint doesn't offer work that lifting the fingers wouldn't do.
fn cancel_stroke_and_hide_cursor() {
  hand.cancel_stroke()
  hand.hide_cursor()
}

fn point(event: PointerEvent) {
  // A finger that holds a tool points only while it drags.
  if event.touch and hand.tool is not none and not hand.is_dragging { return }
  @is_using_keys = false
  hand.move_to(spot_at(event))
  hand.follow_pointer(pixel_at(event))
}

fn move_off(event: PointerEvent) {
  keeps_cursor = if event.touch { hand.tool is none } else { @is_using_keys }
  if not keeps_cursor { hand.hide_cursor() }
}

// Returns false if the map has no use for this key.
fn press_key(event: KeyEvent) -> Bool {
  here = hand.cursor else coast.village

  // Nothing lies straight above or below a hexagon, so those keys zigzag.
  sway = if grid.row_of(here) % 2 == 0 { 1 } else { -1 }
  match event.key {
    "ArrowLeft" => step(here, -2, 0)
    "ArrowRight" => step(here, 2, 0)
    "ArrowUp" => step(here, sway, -1)
    "ArrowDown" => step(here, sway, 1)
    "Enter" | " " => if not event.repeat { hand.begin_or_finish_stroke(here) }
    else => return false
  }

  event.prevent_default()
  event.stop_propagation()
  @is_using_keys = true
  true
}

fn step(from: Spot, columns: Int, rows: Int) {
  hand.move_to(grid.spot_at(grid.column_of(from) + columns, grid.row_of(from) + rows) else from)
}

pub view Board() {
  var zoom = Zoom()
  var has_buttons_left = false

  fn show_cursor() {
    spot = hand.cursor else return
    frame = page.rect("#frame") else return
    tile = pan_to_tile(edit @zoom, frame, layout.surface(session.waters, spot))

    // No pan would get a corner of the map out from under the buttons, so they change sides.
    if page.rect(".zoomable-buttons") is some(buttons) and buttons.overlaps(tile) {
      @has_buttons_left = not @has_buttons_left
    }

    if tile.y < 0.0 or tile.y + tile.height > F64(Window.size().1) {
      Window.scroll_into_view("frame")
    }
  }

  // The wheel and the keys can zoom the map or scroll the page in the middle of a drag.
  task watch_the_view {
    run while hand.is_dragging

    loop {
      _ = await Window.next_frame()
      hand.follow_view(measure_sight())
    }
  }

  // The map doesn't hear of a second finger that lands beside it.
  task watch_for_other_fingers {
    run while hand.is_dragging

    await Window.wait_for_press_outside("#board")
    cancel_stroke_and_hide_cursor()
  }

  // A flood can reach far from its cause. The pause is so that both halves of a double click land
  // on the same tile.
  task show_every_mark {
    run while hand.is_asking
    restart on hand.question?.breach()

    await sleep(500ms)
    @zoom = Zoom()

    // On a small screen, the button that lets a storm come is a long way below the map.
    is_storm = hand.question is some(:ten_years(_))
    if is_storm and page.rect("#frame") is some(frame) and frame.y < 0.0 {
      Window.scroll_into_view("frame")
    }
  }

  <Zoomable
    id="frame"
    class="window"
    class.buttons-left={@has_buttons_left}
    label="Zoom and pan"
    zoom={edit @zoom}
    most={4.0}
    fills={true}
  >
    <div class="board">
      <Scene water={session.waters} origin={hand.last_worked}/>
      <svg
        id="board"
        viewBox="0 0 {layout.width} {layout.height}"
        role="application"
        aria-label="Map of the tidal flat"
        tabindex="0"
        on.keydown={if press_key(event) and not hand.is_dragging { show_cursor() }}
        on.blur={hand.cancel_stroke()}
        on.contextmenu={if event.touch { event.prevent_default() } else { hand.cancel() }}
        on.pointerdown={press(event)}
        on.pointermove={point(event)}
        on.pointerup={hand.finish_drag(pixel_at(event))}
        on.pointercancel={hand.cancel()}
        on.pointerleave={move_off(event)}
        on.dblclick={keep_from_frame(event)}
      >
        <g pointer-events="none"><Marks/></g>
      </svg>
    </div>
  </Zoomable>
}

view Marks() {
  if strike.latest is some(struck) {
    for spot in struck.breaks { <Wreck water={session.waters} spot={spot}/> }
  }
  if not hand.is_asking {
    <StormMarks
      water={session.waters}
      breaks={if hand.tool == :stone { session.weak_dikes } else { session.outlook.breaks }}
      floods={session.outlook.floods}
    />
  }
  if hand.tool is none {
    if hand.cursor is some(spot) { <Chain water={session.waters} spot={spot}/> }
    <Depths water={session.waters}/>
  }
  if session.counsel == :close_a_ring { <SuggestedRing/> }
  for spot in session.sinking { <SinkingArrow water={session.waters} spot={spot}/> }
  if hand.preview is some(proposal) { <Preview proposal={proposal}/> }
  if hand.cursor is some(spot) { <Cursor water={session.waters} spot={spot}/> }
}

// A tool's preview has the land that it would win under the flood marks, and its work over them.
view Preview(proposal: Proposal) {
  if proposal is :work(plan) {
    <DrainMarks water={session.waters} drains={plan.drains}/>
  }
  <FloodMarks water={session.waters} floods={proposal.floods()} outcome={proposal.outcome()}/>
  if proposal is :work(plan) { <WorkMarks water={session.waters} plan={plan}/> }
}
