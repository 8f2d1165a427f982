import ../hand
import ../picture/section { Section }
import ../rules/coast
import ../rules/game { year_of }
import ../rules/grid { Spot }
import ../rules/water { Water }
import ../session

// Explains why the tile under the pointer is wet or dry. With no such tile, it takes the lowest
// one.
pub view Survey() {
  live pointed_at: Spot? = if hand.cursor is some(at) and is_low_ground(session.waters, at) {
    at
  } else {
    none
  }

  live subject = @pointed_at else lowest_ground(session.waters)
  spot = @subject else return

  <figure>
    <Section water={session.waters} spot={spot}/>
    <figcaption id="survey">
      <b>
        if @pointed_at is not none {
          "This tile"
        } else if session.waters.is_tidal(spot) {
          "The flat"
        } else {
          "Your lowest ground"
        }
      </b>
      " {describe(session.waters, spot)}"
      if session.waters.is_drained(spot) and session.now.next_sinking(spot) is some(decade) {
        " It sinks in {year_of(decade)}."
      }
    </figcaption>
  </figure>
}

fn is_low_ground(water: Water, spot: Spot) -> Bool {
  water.tiles[spot].ground == :flat and not water.tiles[spot].is_wall()
}

// If several are equally low, one that's under water is what needs attention.
fn lowest_ground(water: Water) -> Spot? {
  // What the survey says makes sense only of ground that water could stand on.
  claim match result {
    some(spot) => is_low_ground(water, spot)
    none => every spot: Spot { not is_low_ground(water, spot) }
  }

  low = grid.spots_where(spot => is_low_ground(water, spot))
  enclosed = low.filter(spot => not water.is_tidal(spot))
  if enclosed.is_empty() {
    return low.min_by(spot => grid.distance(spot, coast.village))
  }

  enclosed.max_by(spot => (water.tiles[spot].depth, water.covers(spot)))
}

fn describe(water: Water, spot: Spot) -> Text {
  depth = Int(water.tiles[spot].depth)
  mills = water.level(spot)
  state = if water.is_tidal(spot) {
    "and open to the tide"
  } else if water.is_drained(spot) {
    "and kept dry by a chain of {mills.with_noun("mill", "mills")}"
  } else if mills == 0 {
    "and needs a chain of {depth.with_noun("mill", "mills")}"
  } else {
    "and its chain needs {(depth - mills).with_noun("more mill", "more mills")}"
  }

  "is {depth.with_noun("level", "levels")} below the sea, {state}."
}
