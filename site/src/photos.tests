// Screenshots for test/colors.py, each with what it should show. A test can't read a pixel itself.
import json { Json }
import test_tabs { BoundingBox, css }
import ./picture/layout { Point }
import ./player { farm, first_mill, first_ring, marked, open_game, patchwork, record_of, use_tool }
import ./rules/coast { village }
import ./rules/game { Move, Rules }
import ./rules/grid { Spot }
import ./rules/land
import ./rules/record { Record }
import ./rules/sample_game
import ./rules/water { Water }

// Some pixels of a screenshot, and a name for what should be there.
data Patch { place: Text, shows: Text, pixels: List<(F64, F64)> }
Patch is Json

data Photo {
  name: Text,
  legend: List<Patch> = [],
  patches: List<Patch>,
  junctions: List<Patch> = [],
}

Photo is Json

// Six points that are spread over a tile, clear of its edges.
fn points_on(spot: Spot) -> List<Point> {
  grid.neighbors(spot).map(next => layout.center(spot).toward(layout.center(next), 0.3))
}

// Three points that are spread over the middle of the triangle between three tiles.
fn points_between(corners: [Spot]) -> List<Point> {
  ends = corners.map(layout.center)
  middle = ends[0].toward(ends[1], 0.5).toward(ends[2], 1.0 / 3.0)
  ends.map(end => middle.toward(end, 0.2))
}

// Every three tiles of dike or high ground that all touch.
fn meeting_walls(tiles: land.Land) -> List<List<Spot>> {
  walls = grid.spots_where(spot => tiles[spot].is_wall())
  var found = List<List<Spot>>()
  for a in walls {
    beside = walls.filter(other => other > a and grid.distance(a, other) == 1)
    for b in beside {
      for c in beside {
        if c > b and grid.distance(b, c) == 1 { found.push([a, b, c]) }
      }
    }
  }

  found
}

fn on_sheet(sheet: BoundingBox, points: [Point]) -> List<(F64, F64)> {
  scale = sheet.width / (layout.width + 60.0)
  points.map(at => (sheet.x + (at.x + 30.0) * scale, sheet.y + (at.y + 20.0) * scale))
}

fn last_map(name: Str, moves: List<Move>, decade: Int) -> Photo {
  tab = open_game(moves, rules: :calm)
  tab.set_reduced_motion(true)
  tab.type("Decade", "{decade}")
  tab.screenshot(name)

  sheet = tab.bounding_box(css(".atlas"))
  end = Water(record_of(moves, rules: :calm).replay().tiles)
  then = record_of(moves, rules: :calm).during(decade).tiles
  var patches = List<Patch>()
  for spot in land.spots_of(then, :flat) {
    if then[spot].work.is_dike { continue }
    won_in = if end.is_drained(spot) { end.tiles[spot].won_in } else { none }
    shows = match won_in {
      some(ring) if ring <= decade => "ring-{ring}"
      else => "water"
    }

    pixels = on_sheet(sheet, points_on(spot))
    patches.push(Patch { place: "tile {spot}", shows, pixels })
  }

  junctions = meeting_walls(then).map(corners => Patch {
    place: "the junction of tiles {corners[0]}, {corners[1]} and {corners[2]}",
    shows: "solid",
    pixels: on_sheet(sheet, points_between(corners)),
  })

  corner = (sheet.x + sheet.width - 20.0, sheet.y + 20.0)
  var legend: List<Patch> = [Patch { place: "the corner", shows: "water", pixels: [corner] }]
  for ring in 0..=decade {
    swatch = css(".rings .ring-{ring} b")
    if tab.count(swatch) == 0 { continue }
    box = tab.bounding_box(swatch)
    pixel = (box.x + 4.0, box.y + box.height / 2.0)
    legend.push(Patch { place: "the list", shows: "ring-{ring}", pixels: [pixel] })
  }

  tab.close()
  Photo { name, legend, patches, junctions }
}

pub fn last_maps() -> Text {
  var photos: List<Photo> = [last_map("patchwork", patchwork(), 9)]
  for decade in [2, 9] {
    photos.push(last_map("country-{decade}", sample_game.moves, decade))
  }

  // These dikes are two thick, and lean on the village.
  thick = Move.work(:dike, grid.ring_around(village, 1)[..4] + grid.ring_around(village, 2)[..4])
  photos.push(
    last_map("thick", List.filled(9, Move.wait) + [first_ring, first_mill, thick, :wait], 9)
  )
  json.encode(photos)
}

fn on_board(board: BoundingBox, points: [Point]) -> List<(F64, F64)> {
  scale = board.width / layout.width
  points.map(at => (board.x + at.x * scale, board.y + at.y * scale))
}

// The marks of a question in which the sea takes some tiles, and others lose their chain.
fn mixed_question() -> Photo {
  tab = open_game(sample_game.moves[..42], rules: :calm)
  tab.set_reduced_motion(true)
  use_tool(tab, "Remove", [village - 2 * 47 + 5])
  tab.screenshot("mixed")

  water = Water(record_of(sample_game.moves[..42], rules: :calm).replay().tiles)
  board = tab.bounding_box(css("#board"))
  unchained = marked(tab, "unchained")
  var patches = List<Patch>()
  for spot in marked(tab, "would-flood") {
    // These points lie above and below the mark's symbol.
    at = layout.surface(water, spot)
    points = [(-8.0, -12.0), (8.0, -12.0), (-8.0, 12.0), (8.0, 12.0), (0.0, 16.0)].map(
      ((x, y)) => Point { x: at.x + x, y: at.y + y }
    )
    shows = if unchained.has(spot) { "unchained" } else { "marked" }
    patches.push(Patch { place: "tile {spot}", shows, pixels: on_board(board, points) })
  }

  tab.close()
  Photo { name: "mixed", patches }
}

// The playing map, with a point in the middle of each junction and points on each mill's number.
pub fn playing_map() -> Text {
  moves = sample_game.moves[..sample_game.moves.size - 1]
  tab = open_game(moves, rules: :calm)
  tab.set_reduced_motion(true)
  tab.screenshot("playing")

  water = Water(record_of(moves, rules: :calm).replay().tiles)
  board = tab.bounding_box(css("#board"))
  var patches = List<Patch>()
  for spot in grid.spots_where(spot => water.tiles[spot].work.is_mill) {
    at = layout.surface(water, spot)
    points = [(11.0, 3.0), (21.0, 3.0), (20.0, 0.0), (20.0, 6.0)].map(((x, y)) => Point {
      x: at.x + x,
      y: at.y + y,
    })

    patches.push(Patch { place: "mill {spot}", shows: "number", pixels: on_board(board, points) })
  }

  // A mill or high ground may be drawn over a junction. The road lies five above the dike's middle.
  bare = meeting_walls(water.tiles)
    .filter(corners => corners.all(spot => water.tiles[spot].work == :dike))
  junctions = bare.map(corners => Patch {
    place: "the junction of tiles {corners[0]}, {corners[1]} and {corners[2]}",
    shows: "solid",
    pixels: on_board(board, points_between(corners).map(at => Point { ..at, y: at.y - 5.0 })),
  })

  photos: List<Photo> = [Photo { name: "playing", patches, junctions }]
  json.encode(photos)
}

// The farm's fields under a forecast, and as they'd look without one.
pub fn forecast() -> Text {
  var photos = List<Photo>()
  for rules in [Rules.calm, Rules.stormy] {
    tab = open_game(farm, rules: rules)
    tab.set_reduced_motion(true)
    tab.screenshot("farm-{rules.name}")

    water = Water(Record { seed: 1, moves: farm, rules }.replay().tiles)
    board = tab.bounding_box(css("#board"))
    patches = water.drained().map(spot => {
      at = layout.surface(water, spot)
      points = grid.steps.map(step => at.toward(layout.center(spot + step), 0.25))
      Patch { place: "tile {spot}", shows: "field", pixels: on_board(board, points) }
    })

    tab.close()
    photos.push(Photo { name: "farm-{rules.name}", patches })
  }

  json.encode(photos)
}

// These stumps lie inside a later ring, under cottages, tulips, a ditch, a mill and the sails of
// another. In 1650 they're dry, in 1660 under the forecast too, and in 1670 under the sea.
pub fn stumps() -> Text {
  lost = Move.work(:dike, [199, 222, 245, 269, 293])
  var moves = List.filled(3, Move.wait) + [lost, Move.wait, first_ring, first_mill]
  moves.extend([:work(:ditch, [222]), :work(:mill, [245, 292])])

  var photos = List<Photo>()
  for year in [1650, 1660, 1670] {
    moves.push(:wait)
    tab = open_game(moves)
    tab.set_reduced_motion(true)
    tab.screenshot("stumps-{year}")

    water = Water(record_of(moves).replay().tiles)
    board = tab.bounding_box(css("#board"))
    patches = land.spots_of(water.tiles, :flat).map(spot => {
      // There's one point on each of a stump's three piles.
      at = layout.surface(water, spot)
      points = [(-13.0, 7.0), (-2.0, 12.0), (9.0, 12.5)].map(((x, y)) => Point {
        x: at.x + x,
        y: at.y + y,
      })

      shows = if water.tiles[spot].has_stump { "stump" } else { "no stump" }
      Patch { place: "tile {spot}", shows, pixels: on_board(board, points) }
    })

    tab.close()
    photos.push(Photo { name: "stumps-{year}", patches })
  }

  json.encode(photos)
}

pub fn flood_question() -> Text {
  tab = open_game([first_ring, first_mill])
  tab.set_reduced_motion(true)
  breach = village - 3
  use_tool(tab, "Remove", [breach])
  tab.screenshot("question")

  board = tab.bounding_box(css("#board"))
  patches = land.spots_of(coast.generate(1), :flat).map(spot => Patch {
    place: "tile {spot}",
    shows: if spot == breach or grid.distance(spot, village) < 3 { "marked" } else { "unmarked" },
    pixels: on_board(board, points_on(spot)),
  })

  tab.close()
  photos: List<Photo> = [Photo { name: "question", patches }, mixed_question()]
  json.encode(photos)
}
