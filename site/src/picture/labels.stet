// Where the last map puts the rings' numbers and names.
import ../rules/coast
import ../rules/country { Ring }
import ../rules/grid { Spot }
import ../rules/land { Land }
import ./layout { center }

pub type Label {
  pub readonly key spot: Spot,
  pub readonly number: Int,
  // The ring's land in one basin.
  pub readonly part: Ring,
  pub readonly has_name: Bool = false,
}
  claim @part.spots.has(@spot)

// Numbers on different tiles never touch, so they're placed first. Then each ring in turn gets its
// name, in the basin where it has the most land, on the best tile that has room.
pub fn place(rings: [Ring], tiles: Land) -> List<Label> {
  var labels = List<Label>()
  for i, ring in rings {
    for part in ring.by_basin(tiles).sorted_by(part => -part.spots.size) {
      labels.push(Label { spot: part.heart(), number: i + 1, part })
    }
  }

  for number in 1..=rings.size {
    at = labels.find_where(label => label.number == number) else panic("a ring is never empty")
    label = labels[at]
    taken = labels.filter(other => other.spot != label.spot).map(area_of) + [village_area()]
    spot = label.part.heart_where(spot => not taken.any(area => area.touches(name_area(spot))))
      else continue
    labels[at] = Label { spot, number, part: copy label.part, has_name: true }
  }

  labels
}

data Area { left: F64, right: F64, top: F64, bottom: F64 }

fn Area.around(spot: Spot, half_width: F64, above: F64, below: F64) -> Area {
  at = center(spot)
  Area {
    left: at.x - half_width,
    right: at.x + half_width,
    top: at.y - above,
    bottom: at.y + below,
  }
}

fn Area.touches(self, other: Area) -> Bool {
  @left < other.right and other.left < @right and @top < other.bottom and other.top < @bottom
}

fn village_area() -> Area {
  Area.around(coast.village, half_width: 24.0, above: 20.0, below: 20.0)
}

// This holds the longest name, with its number above and its year below.
fn name_area(spot: Spot) -> Area {
  Area.around(spot, half_width: 60.0, above: 28.0, below: 38.0)
}

fn area_of(label: Label) -> Area {
  if label.has_name { return name_area(label.spot) }
  Area.around(label.spot, half_width: 14.0, above: 14.0, below: 14.0)
}
