// Where things are in the picture. It's seen from a slant, so rows are squashed and low ground is
// drawn a little further down.
import ../rules/grid { Spot, all_spots, steps }
import ../rules/water { Water }

// A tile is a hexagon that stands on a corner, and each of its slanting sides drops this far.
pub const half_width = 24.0
pub const half_height = 22.7
const slant = 11.4

const row_height = 34.0
const level_height = 3.5

pub const width = 2.0 * half_width * F64(grid.short_row)
pub const height = row_height * F64(grid.row_count)

// A tile's outline, around the origin or around the point that a path has just moved to.
pub const hexagon = trace_hexagon()

fn trace_hexagon() -> Text {
  upright = (2.0 * (half_height - slant)).to_fixed(1)
  eastern_half = "m0-{half_height} {half_width} {slant}v{upright}l-{half_width} {slant}"
  "{eastern_half}-{half_width}-{slant}v-{upright}z"
}

pub fn is_in_hexagon(x: F64, y: F64) -> Bool {
  x.abs() < half_width and y.abs() < half_height - slant * x.abs() / half_width
}

pub data Point { x: F64, y: F64 }

pub fn Point.pair(self) -> Text { "{@x.to_fixed(1)} {@y.to_fixed(1)}" }

pub fn Point.toward(self, other: Point, share: F64) -> Point {
  Point { x: @x + (other.x - @x) * share, y: @y + (other.y - @y) * share }
}

// The middle of a tile, at the level of the sea.
pub fn center(spot: Spot) -> Point {
  Point {
    x: half_width * F64(grid.column_of(spot)),
    y: row_height * (F64(grid.row_of(spot)) + 0.5),
  }
}

// The middle of what shows of a tile, which is its ground or else the water over it.
pub fn surface(water: Water, spot: Spot) -> Point {
  tile = water.tiles[spot]
  levels = if tile.is_wall() { 0 } else { min(tile.depth, water.level(spot)) }
  Point { ..center(spot), y: center(spot).y + level_height * F64(levels) }
}

pub fn spot_under(water: Water, point: Point) -> Spot {
  nearest = all_spots.min_by(spot => {
    drawn = surface(water, spot)
    (drawn.x - point.x).hypot(1.22 * (drawn.y - point.y))
  })

  nearest else panic("the map has tiles")
}

// A number below `count` that looks random, so that neighboring tiles don't all look alike.
pub fn variety(spot: Spot, count: Int) -> Int { (spot * spot * 37 + spot * 101) % 1009 % count }

// A smooth path around some tiles, and around any holes in them. None may be on the rim.
pub fn outline(spots: [Spot], is_natural: Bool = false) -> Text {
  inside = Set.of(spots)
  var traced = Set<(Spot, Int)>(), path = ""
  for spot in spots {
    for side, step in steps {
      if inside.has(spot + step) or traced.has((spot, side)) { continue }
      border = trace_border(inside, spot, side, edit traced)
      path += smooth_loop(if is_natural { weathered(border) } else { border })
    }
  }

  path
}

// Follows a border until it comes back to its start, and returns the middle of each edge on it.
fn trace_border(
  inside: Set<Spot>,
  start: Spot,
  first_side: Int,
  edit traced: Set<(Spot, Int)>,
) -> List<Point> {
  var spot = start, side = first_side, points = List<Point>()
  while not traced.has((spot, side)) {
    traced.add((spot, side))
    points.push(center(spot).toward(center(spot + steps[side]), 0.5))
    ahead = spot + steps[(side + 1) % 6]
    if inside.has(ahead) {
      spot = ahead
      side = (side + 5) % 6
    } else {
      side = (side + 1) % 6
    }
  }

  points
}

// Wears the corners off a border, and bends its straight stretches.
fn weathered(points: [Point]) -> List<Point> {
  List.filled_by(points.size, i => {
    Point { x, y } = points[i].toward(points[(i + 1) % points.size], 0.5)
    Point { x: x + 5.0 * (y / 19.0 + x / 61.0).sin(), y: y + 4.0 * (x / 23.0 - y / 47.0).sin() }
  })
}

fn smooth_loop(points: [Point]) -> Text {
  var path = "M{points[points.size - 1].toward(points[0], 0.5).pair()}"
  for i, point in points {
    path += "Q{point.pair()} {point.toward(points[(i + 1) % points.size], 0.5).pair()}"
  }

  path + "Z"
}

// A tile's share of a dike or a ditch, which reaches halfway to each tile that it joins.
pub fn line_piece(here: Point, joined: [Point]) -> Text {
  ends = joined.map(other => here.toward(other, 0.5).pair())
  if ends is [first, second] { return "M{first}Q{here.pair()} {second}" }
  "M{here.pair()}h0" + ends.map(end => "M{here.pair()} {end}").join("")
}
