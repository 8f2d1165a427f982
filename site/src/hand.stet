// What the player is doing with the map: the tool that they hold, and the stroke that they're
// making.
import ./picture/layout { Point }
import ./picture/sight { Sight }
import ./rules/breach { Breach }
import ./rules/building { Refusal, Tool }
import ./rules/coast
import ./rules/grid { Spot }
import ./rules/plan { Plan }
import ./session { Way }

// The pixel of the window that the pointer is at, and what's in view there.
data Drag { pointer: Point, sight: Sight }

// The tiles that a tool has passed over. A stroke that's made by the keys has no drag.
data Stroke { spots: List<Spot>, drag: Drag? }

// A stroke that would flood anything is held, with its marks
// showing, until it's confirmed. So is an Undo, a Redo or ten years that would be a breach.
type Gesture =
  | resting
  | making(Stroke)
  | held(List<Spot>)
  | held_step(Way, Breach)
  | held_decade(Breach)

// With no tool, the player is just looking, and dragging moves the map.
var chosen: Tool? = :dike

// Undo or another tab can lead to a game that has no Stone.
pub live tool: Tool? = if @chosen is some(held) and not session.now.rules.offers(held) {
  :dike
} else {
  @chosen
}

pub var cursor: Spot? = none
var gesture = Gesture.resting

// Where the last work was done or a dike broke, from which the water is seen to come or go.
pub var last_worked: Spot = coast.village

// Dikes, ditches and stone are drawn in lines. The other tools work on the one tile where they're
// let go.
live draws_lines = @tool is some(:dike | :ditch | :stone)

pub live has_stroke = @gesture is :making(_)
pub live is_dragging = @gesture is :making(stroke) and stroke.drag is not none
pub live is_asking = @gesture is :held(_) | :held_step(_, _) | :held_decade(_)

pub live held_breach: Breach? = match @gesture {
  :held_step(_, held) | :held_decade(held) => held
  else => none
}

// A drag works only on what's in view.
fn spots_to_work(stroke: Stroke) -> List<Spot> {
  Drag { pointer, sight } = stroke.drag else return stroke.spots
  if not @draws_lines and not sight.shows_pixel(pointer) { return [] }
  stroke.spots.filter(spot => sight.shows_tile(layout.surface(session.waters, spot)))
}

live targets: List<Spot> = match @gesture {
  :making(stroke) => spots_to_work(stroke)
  :held(spots) => spots
  :held_step(_, _) | :held_decade(_) => []
  :resting => if @cursor is some(spot) { [spot] } else { [] }
}

pub live preview: Plan? = if @tool is some(tool) and not @targets.is_empty() {
  Plan(session.now, tool, @targets)
} else {
  none
}

pub live obstacles: List<Refusal> = if @preview is some(planned) {
  plan.obstacles(session.now, planned.tool, @targets)
} else {
  []
}

pub fn choose(choice: Tool?) {
  cancel()
  @chosen = choice
}

// Drops the stroke or the question, whichever there is.
pub fn cancel() { @gesture = :resting }

// Drops a stroke, but leaves a question showing.
pub fn cancel_stroke() {
  if @has_stroke { cancel() }
}

pub fn hide_cursor() { @cursor = none }

pub fn move_to(spot: Spot) {
  if @cursor == spot { return }
  @cursor = spot
  if edit @gesture is :making(Stroke { spots, .. }) {
    if @draws_lines { grid.extend_stroke(edit spots, spot) } else { spots = [spot] }
  }
}

fn begin_stroke(spot: Spot, drag: Drag?) {
  @cursor = spot
  if @tool is not none { @gesture = :making(Stroke { spots: [spot], drag }) }
}

fn finish_stroke() {
  if not @has_stroke { return }
  planned = @preview else return cancel()
  if planned.floods.is_empty() { carry_out(planned) } else { @gesture = :held(@targets) }
}

// A key can't drag, so one press begins a line and the next finishes it.
pub fn begin_or_finish_stroke(spot: Spot) {
  if not @has_stroke {
    begin_stroke(spot, none)
    if @draws_lines { return }
  }

  finish_stroke()
}

pub fn begin_drag(spot: Spot, pointer: Point, sight: Sight) {
  begin_stroke(spot, Drag { pointer, sight })
}

pub fn follow_pointer(pointer: Point) {
  if edit @gesture is :making(Stroke { drag: some(drag), .. }) { drag.pointer = pointer }
}

pub fn follow_view(sight: Sight) {
  if edit @gesture is :making(Stroke { drag: some(drag), .. }) { drag.sight = sight }
}

pub fn finish_drag(pointer: Point) {
  follow_pointer(pointer)
  if @is_dragging { finish_stroke() }
}

pub fn step(way: Way) {
  seen = session.replayed
  next = session.destination(way) else return
  if Breach.between(seen, next) is some(held) {
    @gesture = :held_step(way, held)
  } else {
    session.step(way, seen.record, next)
    cancel()
  }
}

pub fn pass_decade() {
  seen = session.replayed
  if Breach.between(seen, seen.record.after(:wait)) is some(held) {
    @gesture = :held_decade(held)
  } else {
    session.pass_decade(seen.record)
    cancel()
  }
}

pub fn confirm() {
  if @held_breach?.storm_breaks.first() is some(dike) { @last_worked = dike }
  if plan_in_question() is some(planned) { carry_out(planned) }
  if step_in_question() is some((way, held)) {
    session.step(way, held.from, held.to)
    cancel()
  }

  if decade_in_question() is some(held) {
    session.pass_decade(held.from)
    cancel()
  }
}

// The board draws its marks from the preview, and the question is worded from it too.
fn plan_in_question() -> Plan? {
  claim result == if @is_asking { @preview } else { none }

  if @is_asking { @preview } else { none }
}

// For an Undo or a Redo, they come from the held breach instead.
fn step_in_question() -> (Way, Breach)? {
  claim if result is some((_, held)) { @is_asking and @held_breach == held }

  if @gesture is :held_step(way, held) { (way, held) } else { none }
}

// So do those for a storm, if the breach is for letting just these ten years pass.
fn decade_in_question() -> Breach? {
  claim if result is some(held) {
    @is_asking and @held_breach == held and held.to.follows(held.from, :wait)
  }

  if @gesture is :held_decade(held) and held.to == held.from.after(:wait) { held } else { none }
}

// After an undo, or a move in another tab, a stroke no longer means what it did.
task drop_stale_stroke {
  restart on session.log

  cancel()
}

fn carry_out(planned: Plan) {
  if not planned.changes.is_empty() {
    @last_worked = planned.stroke[planned.stroke.size - 1]
    session.work(planned)
  }

  cancel()
}
