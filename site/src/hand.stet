// What the player is doing with the map: the tool that they hold, and the stroke that they're
// making.
import ./picture/layout { Point }
import ./picture/sight { Sight }
import ./rules/breach { Breach }
import ./rules/building { Refusal, Tool }
import ./rules/coast
import ./rules/grid { Spot }
import ./rules/plan { Plan }
import ./session { Way }

// A stroke that's made with the pointer, which is at this pixel of the window.
data Drag { spots: List<Spot>, pointer: Point, sight: Sight }

// The keys draw, and the pointer drags. A stroke that would flood anything is held, with its marks
// showing, until it's confirmed. So is an Undo, a Redo or ten years that would be a breach.
type Gesture =
  | resting
  | drawing(List<Spot>)
  | dragging(Drag)
  | held(List<Spot>)
  | held_step(Way, Breach)
  | held_decade(Breach)

// With no tool, the player is just looking, and dragging moves the map.
var chosen: Tool? = :dike

// Undo or another tab can lead to a game that has no Stone.
pub live tool: Tool? = if @chosen is some(held) and not session.now.rules.offers(held) {
  :dike
} else {
  @chosen
}

pub var cursor: Spot? = none
var gesture = Gesture.resting

// Where the last work was done or a dike broke, from which the water is seen to come or go.
pub var last_worked: Spot = coast.village

// Dikes, ditches and stone are drawn in lines. The other tools work on the one tile where they're
// let go.
live draws_lines = @tool is some(:dike | :ditch | :stone)

pub live is_drawing = @gesture is :drawing(_) | :dragging(_)
pub live is_dragging = @gesture is :dragging(_)
pub live is_asking = @gesture is :held(_) | :held_step(_, _) | :held_decade(_)

pub live held_breach: Breach? = match @gesture {
  :held_step(_, held) | :held_decade(held) => held
  else => none
}

live stroke: List<Spot> = match @gesture {
  :drawing(spots) | :held(spots) => spots
  :dragging(drag) => if @draws_lines or drag.sight.shows_pixel(drag.pointer) {
    drag.spots.filter(spot => drag.sight.shows_tile(layout.surface(session.waters, spot)))
  } else {
    []
  }
  :held_step(_, _) | :held_decade(_) => []
  :resting => if @cursor is some(spot) { [spot] } else { [] }
}

pub live preview: Plan? = if @tool is some(tool) and not @stroke.is_empty() {
  Plan(session.now, tool, @stroke)
} else {
  none
}

pub live obstacles: List<Refusal> = if @preview is some(planned) {
  plan.obstacles(session.now, planned.tool, @stroke)
} else {
  []
}

pub fn choose(choice: Tool?) {
  cancel()
  @chosen = choice
}

pub fn cancel() { @gesture = :resting }

pub fn leave() { @cursor = none }

pub fn press(spot: Spot, pointer: Point, sight: Sight) {
  begin(spot, :dragging(Drag { spots: [spot], pointer, sight }))
}

fn begin(spot: Spot, start: Gesture) {
  @cursor = spot
  if @tool is not none { @gesture = start }
}

pub fn move_to(spot: Spot) {
  if @cursor == spot { return }
  @cursor = spot
  if edit @gesture is :drawing(spots) | :dragging(Drag { spots, .. }) {
    if @draws_lines { grid.extend_stroke(edit spots, spot) } else { spots = [spot] }
  }
}

pub fn follow_pointer(pointer: Point) {
  if edit @gesture is :dragging(drag) { drag.pointer = pointer }
}

pub fn follow_view(sight: Sight) {
  if edit @gesture is :dragging(drag) { drag.sight = sight }
}

pub fn let_go(pointer: Point) {
  follow_pointer(pointer)
  if @is_dragging { release() }
}

fn release() {
  if not @is_drawing { return }
  planned = @preview else return cancel()
  if planned.floods.is_empty() { carry_out(planned) } else { @gesture = :held(@stroke) }
}

// A key can't drag, so one press begins a line and the next ends it.
pub fn toggle(spot: Spot) {
  if not @is_drawing {
    begin(spot, :drawing([spot]))
    if @draws_lines { return }
  }

  release()
}

pub fn step(way: Way) {
  seen = session.replayed
  next = session.destination(way) else return
  if Breach.between(seen, next) is some(held) {
    @gesture = :held_step(way, held)
  } else {
    session.step(way, seen.record, next)
    cancel()
  }
}

pub fn pass_decade() {
  seen = session.replayed
  if Breach.between(seen, seen.record.after(:wait)) is some(held) {
    @gesture = :held_decade(held)
  } else {
    session.pass_decade(seen.record)
    cancel()
  }
}

pub fn confirm() {
  if @held_breach?.storm_breaks.first() is some(dike) { @last_worked = dike }
  if plan_in_question() is some(planned) { carry_out(planned) }
  if step_in_question() is some((way, held)) {
    session.step(way, held.from, held.to)
    cancel()
  }

  if decade_in_question() is some(held) {
    session.pass_decade(held.from)
    cancel()
  }
}

// The board draws its marks from the preview, and the question is worded from it too.
fn plan_in_question() -> Plan? {
  claim result == if @is_asking { @preview } else { none }

  if @is_asking { @preview } else { none }
}

// For an Undo or a Redo, they come from the held breach instead.
fn step_in_question() -> (Way, Breach)? {
  claim if result is some((_, held)) { @is_asking and @held_breach == held }

  if @gesture is :held_step(way, held) { (way, held) } else { none }
}

// So do those for a storm, if the breach is for letting just these ten years pass.
fn decade_in_question() -> Breach? {
  claim if result is some(held) {
    @is_asking and @held_breach == held and held.to.follows(held.from, :wait)
  }

  if @gesture is :held_decade(held) and held.to == held.from.after(:wait) { held } else { none }
}

// After an undo, or a move in another tab, a stroke no longer means what it did.
task drop_stale_stroke {
  restart on session.log

  cancel()
}

fn carry_out(planned: Plan) {
  if not planned.changes.is_empty() {
    @last_worked = planned.stroke[planned.stroke.size - 1]
    session.work(planned)
  }

  cancel()
}
