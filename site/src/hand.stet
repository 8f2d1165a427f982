// What the player is doing: the tool that they hold, the tile that they point at, and the stroke
// that they're making or the flood question that they're being asked.
import ./picture/layout { Point }
import ./picture/sight { Sight }
import ./proposal { Proposal }
import ./rules/breach { Breach }
import ./rules/building { Refusal, Tool }
import ./rules/coast
import ./rules/grid { Spot }
import ./rules/plan { Plan }
import ./session
import ./undoing { Way }

// The pixel of the window that the pointer is at, and what's in view there.
data Drag { pointer: Point, sight: Sight }

// The tiles that a tool has passed over. A stroke that's made by the keys has no drag.
data Stroke { spots: List<Spot>, drag: Drag? }

// A stroke that would flood anything waits for a yes, with its marks showing. So does an Undo, a
// Redo or ten years that would be a breach.
type Gesture = resting | making(Stroke) | asking(Proposal)

// With no tool, the player is just looking, and dragging moves the map.
var chosen: Tool? = :dike

// Undo or another tab can lead to a game that has no Stone.
pub live tool: Tool? = if @chosen is some(held) and not session.now.rules.offers(held) {
  :dike
} else {
  @chosen
}

pub var cursor: Spot? = none
var gesture = Gesture.resting

// Where the last work was done or a dike broke, from which the water is seen to come or go.
pub var last_worked: Spot = coast.village

// A tool that doesn't draw lines works on the one tile where it's let go.
live draws_lines = @tool is some(held) and held.draws_lines()

pub live has_stroke = @gesture is :making(_)
pub live is_dragging = @gesture is :making(stroke) and stroke.drag is not none
pub live question: Proposal? = if @gesture is :asking(asked) { asked } else { none }
pub live is_asking = @question is not none

// A drag works only on what's in view.
fn spots_to_work(stroke: Stroke) -> List<Spot> {
  Drag { pointer, sight } = stroke.drag else return stroke.spots
  if not @draws_lines and not sight.shows_pixel(pointer) { return [] }
  stroke.spots.filter(spot => sight.shows_tile(layout.surface(session.waters, spot)))
}

live targets: List<Spot> = match @gesture {
  :resting => if @cursor is some(spot) { [spot] } else { [] }
  :making(stroke) => spots_to_work(stroke)
  :asking(_) => []
}

// What's marked on the map: the thing that's being asked about, or else what the tool would do.
pub live preview: Proposal? = if @question is some(asked) {
  asked
} else if @tool is some(tool) and not @targets.is_empty() {
  :work(Plan(session.now, tool, @targets))
} else {
  none
}

pub live obstacles: List<Refusal> = if @preview is some(:work(planned)) {
  plan.obstacles(session.now, planned.tool, planned.stroke)
} else {
  []
}

pub fn choose(choice: Tool?) {
  cancel()
  @chosen = choice
}

// Drops the stroke or the question, whichever there is.
pub fn cancel() { @gesture = :resting }

// Drops a stroke, but leaves a question showing.
pub fn cancel_stroke() {
  if @has_stroke { cancel() }
}

pub fn hide_cursor() { @cursor = none }

pub fn move_to(spot: Spot) {
  if @cursor == spot { return }
  @cursor = spot
  if edit @gesture is :making(Stroke { spots, .. }) {
    if @draws_lines { grid.extend_stroke(edit spots, spot) } else { spots = [spot] }
  }
}

fn begin_stroke(spot: Spot, drag: Drag?) {
  @cursor = spot
  if @tool is not none { @gesture = :making(Stroke { spots: [spot], drag }) }
}

fn finish_stroke() {
  if not @has_stroke { return }
  some(:work(planned)) = @preview else return cancel()
  if planned.floods.is_empty() {
    work(planned)
    cancel()
  } else {
    @gesture = :asking(:work(planned))
  }
}

// A key can't drag, so one press begins a line and the next finishes it.
pub fn begin_or_finish_stroke(spot: Spot) {
  if not @has_stroke {
    begin_stroke(spot, none)
    if @draws_lines { return }
  }

  finish_stroke()
}

pub fn begin_drag(spot: Spot, pointer: Point, sight: Sight) {
  begin_stroke(spot, Drag { pointer, sight })
}

pub fn follow_pointer(pointer: Point) {
  if edit @gesture is :making(Stroke { drag: some(drag), .. }) { drag.pointer = pointer }
}

pub fn follow_view(sight: Sight) {
  if edit @gesture is :making(Stroke { drag: some(drag), .. }) { drag.sight = sight }
}

pub fn finish_drag(pointer: Point) {
  follow_pointer(pointer)
  if @is_dragging { finish_stroke() }
}

fn work(planned: Plan) {
  if planned.changes.is_empty() { return }
  @last_worked = planned.stroke[planned.stroke.size - 1]
  session.work(planned)
}

pub fn undo_or_redo(way: Way) {
  seen = session.replayed
  next = undoing.destination(way, seen.record) else return
  if Breach.between(seen, next) is some(breach) {
    @gesture = :asking(:undo_or_redo(way, breach))
  } else {
    session.undo_or_redo(way, seen.record, next)
    cancel()
  }
}

pub fn pass_decade() {
  seen = session.replayed
  if Breach.between(seen, seen.record.after(:wait)) is some(breach) {
    @gesture = :asking(:ten_years(breach))
  } else {
    session.pass_decade(seen.record)
    cancel()
  }
}

// Carries out what the player is being asked about.
pub fn confirm() {
  asked = in_question() else return
  if asked.storm_breaks().first() is some(dike) { @last_worked = dike }
  match asked {
    :work(planned) => work(planned)
    :undo_or_redo(way, breach) => session.undo_or_redo(way, breach.from, breach.to)
    // The claims in app.stet need the marks to be for just these ten years.
    :ten_years(breach) => if breach.to == breach.from.after(:wait) {
      session.pass_decade(breach.from)
    }
  }

  cancel()
}

// This is a function so that the claims in app.stet can name it.
fn in_question() -> Proposal? {
  // It's what the question is worded from, and what the board draws its marks from.
  claim result == @question
  claim if result is some(asked) { @is_asking and @preview == asked }

  @question
}

// After an undo, or a move in another tab, a stroke or a question no longer means what it did.
task drop_stale_gesture {
  restart on session.log

  cancel()
}
