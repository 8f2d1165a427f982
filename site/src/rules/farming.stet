// What grows on drained land, and how that land settles.
import ./grid { Spot, all_spots, neighbors }
import ./land { Land, Tile, deepest }
import ./water { Water }

pub table Crop | guilders: u8 {
  field        | 1
  tulips       | 2
  cottage      | 3
}

// These are all in decades of being dry.
const tulip_age = 1
const cottage_age = 2
pub const sinking_time = 3

// A scattered third of the ground is firm enough to build on.
fn is_firm(spot: Spot) -> Bool { (spot * 3 + spot / 7) % 8 < 3 }

// What this tile has on it, or would have if it weren't under water.
pub fn planted(water: Water, spot: Spot) -> Crop? {
  tile = water.tiles[spot]
  if tile.ground != :flat or tile.work != :nothing { return none }
  if tile.age < tulip_age { return :field }
  around = neighbors(spot)
  is_sheltered = around.any(next => water.tiles[next].is_wall())
  if tile.age >= cottage_age and is_firm(spot) and is_sheltered { return :cottage }
  if around.any(next => water.lift(next) is not none) { :tulips } else { :field }
}

pub fn crops(water: Water) -> List<Crop> {
  water.drained().filter_map(spot => planted(water, spot))
}

// The village's fishing pays this much even if every field is lost, so nobody is ever stuck.
pub const fishing = 30

pub fn harvest(water: Water) -> Int {
  claim result >= fishing

  fishing + crops(water).sum(crop => Int(crop.guilders))
}

// A tile after ten years. Land that's left under water has to start again as a plain field.
pub fn aged(tile: Tile, is_dry: Bool) -> Tile {
  if not is_dry { return Tile { ..tile, age: 0 } }
  age = tile.age + 1
  sinks = age % sinking_time == 0 and tile.depth < deepest
  Tile { ..tile, age, depth: if sinks { tile.depth + 1 } else { tile.depth } }
}
