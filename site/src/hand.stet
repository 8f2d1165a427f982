// What the player is doing with the map: the tool that they hold, and the stroke that they're
// making.
import ./rules/building { Tool }
import ./rules/coast
import ./rules/grid { Spot }
import ./rules/plan { Plan }
import ./session

type Gesture = resting | drawing(List<Spot>)

pub var tool = Tool.dike
pub var cursor: Spot? = none
var gesture = Gesture.resting

// Where the last work was done, from which the water is seen to come or go.
pub var last_worked: Spot = coast.village

pub live is_drawing = @gesture is :drawing(_)

live stroke: List<Spot> = match @gesture {
  :drawing(spots) => spots
  :resting => if @cursor is some(spot) { [spot] } else { [] }
}

pub live preview: Plan? = if @stroke.is_empty() { none } else { Plan(session.now, @tool, @stroke) }

pub live obstacle = if @stroke.is_empty() {
  none
} else {
  plan.obstacle(session.now, @tool, @stroke)
}

pub fn choose(choice: Tool) {
  cancel()
  @tool = choice
}

pub fn cancel() { @gesture = :resting }

pub fn leave() { @cursor = none }

pub fn press(spot: Spot) {
  @cursor = spot
  @gesture = :drawing([spot])
}

// Dikes and ditches are drawn in lines. The other tools work on the one tile where they're let go.
pub fn move_to(spot: Spot) {
  if @cursor == spot { return }
  @cursor = spot
  if edit @gesture is :drawing(spots) {
    if @tool is :dike | :ditch { grid.extend_stroke(edit spots, spot) } else { spots = [spot] }
  }
}

pub fn release() {
  if @is_drawing { carry_out() }
}

fn carry_out() {
  if @preview is some(planned) and not planned.changes.is_empty() {
    @last_worked = @stroke[@stroke.size - 1]
    session.play(:work(@tool, @stroke))
  }

  cancel()
}
