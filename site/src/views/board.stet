import ../hand
import ../picture/layout { Point }
import ../picture/marks { Cursor, PlanMarks, SinkingArrow, SuggestedRing }
import ../picture/scene { Scene }
import ../rules/grid { Spot }
import ../session

fn spot_at(event: PointerEvent) -> Spot {
  scale = layout.width / event.width
  layout.spot_under(session.waters, Point { x: event.x * scale, y: event.y * scale })
}

// A second finger or another button means that the stroke wasn't meant.
fn press(event: PointerEvent) {
  if hand.is_drawing or event.button != 0 { hand.cancel() } else { hand.press(spot_at(event)) }
}

pub view Board() {
  <div class="board">
    <Scene water={session.waters} origin={hand.last_worked}/>
    <svg
      id="board"
      viewBox="0 0 {layout.width} {layout.height}"
      role="application"
      aria-label="Map of the tidal flat"
      on.pointerdown={press(event)}
      on.pointermove={hand.move_to(spot_at(event))}
      on.pointerup={hand.release()}
      on.pointercancel={hand.cancel()}
      on.pointerleave={hand.leave()}
    >
      <g pointer-events="none"><Marks/></g>
    </svg>
  </div>
}

view Marks() {
  if session.counsel == :close_a_ring { <SuggestedRing/> }
  for spot in session.sinking { <SinkingArrow water={session.waters} spot={spot}/> }
  if hand.preview is some(plan) { <PlanMarks water={session.waters} plan={plan}/> }
  if hand.cursor is some(spot) { <Cursor water={session.waters} spot={spot}/> }
}
