// Screenshots for test/colors.py, each with what it should show. A test can't read a pixel itself.
import json { Json }
import test_tabs { BoundingBox, BrowserTab, css }
import ./picture/layout { Point }
import ./player {
  farm, first_mill, first_ring, marked, open_game, patchwork, record_of, use_tool, west_corner,
}
import ./rules/coast { village }
import ./rules/game { Move, Rules }
import ./rules/grid { Spot }
import ./rules/land
import ./rules/record { Record }
import ./rules/sample_game
import ./rules/water { Water }

// Some pixels of a screenshot, and a name for what should be there.
data Patch { place: Text, shows: Text, pixels: List<(F64, F64)> }
Patch is Json

data Photo {
  name: Text,
  legend: List<Patch> = [],
  patches: List<Patch>,
  junctions: List<Patch> = [],
}

Photo is Json

// Six points that are spread over a tile, clear of its edges.
fn points_on(spot: Spot) -> List<Point> {
  grid.neighbors(spot).map(next => layout.center(spot).toward(layout.center(next), 0.3))
}

// Three points that are spread over the middle of the triangle between three tiles.
fn points_between(corners: [Spot]) -> List<Point> {
  ends = corners.map(layout.center)
  middle = ends[0].toward(ends[1], 0.5).toward(ends[2], 1.0 / 3.0)
  ends.map(end => middle.toward(end, 0.2))
}

// Every three tiles of dike or high ground that all touch.
fn meeting_walls(tiles: land.Land) -> List<List<Spot>> {
  walls = grid.spots_where(spot => tiles[spot].is_wall())
  var found = List<List<Spot>>()
  for a in walls {
    beside = walls.filter(other => other > a and grid.distance(a, other) == 1)
    for b in beside {
      for c in beside {
        if c > b and grid.distance(b, c) == 1 { found.push([a, b, c]) }
      }
    }
  }

  found
}

// A tab that has just been photographed, with the water of its game and the box of its map.
data Shot { name: Text, tab: BrowserTab, water: Water, map: BoundingBox }

fn shoot(name: Str, game: Record, pose: fn(BrowserTab) = as_it_opens) -> Shot {
  tab = open_game(game.moves, rules: game.rules)
  tab.set_reduced_motion(true)
  pose(tab)
  tab.screenshot(name)
  Shot {
    name,
    tab,
    water: Water(game.replay().tiles),
    map: tab.bounding_box(css("#board, .atlas")),
  }
}

fn as_it_opens(_tab: BrowserTab) {}

// Closes the tab, and says what its screenshot should show.
fn Shot.finish(
  self,
  patches: List<Patch>,
  legend: List<Patch> = [],
  junctions: List<Patch> = [],
) -> Photo {
  @tab.close()
  Photo { name: @name, legend, patches, junctions }
}

fn Shot.on_sheet(self, points: [Point]) -> List<(F64, F64)> {
  scale = @map.width / (layout.width + 60.0)
  points.map(at => (@map.x + (at.x + 30.0) * scale, @map.y + (at.y + 20.0) * scale))
}

fn Shot.on_board(self, points: [Point]) -> List<(F64, F64)> {
  scale = @map.width / layout.width
  points.map(at => (@map.x + at.x * scale, @map.y + at.y * scale))
}

// The pixels that lie this far from the middle of a tile of the playing map.
fn Shot.around(self, spot: Spot, offsets: [(F64, F64)]) -> List<(F64, F64)> {
  at = layout.surface(@water, spot)
  @on_board(offsets.map(((x, y)) => Point { x: at.x + x, y: at.y + y }))
}

fn junction_patch(corners: [Spot], pixels: List<(F64, F64)>) -> Patch {
  place = "the junction of tiles {corners[0]}, {corners[1]} and {corners[2]}"
  Patch { place, shows: "solid", pixels }
}

fn last_map(name: Str, moves: List<Move>, decade: Int) -> Photo {
  game = record_of(moves, rules: :calm)
  shot = shoot(name, game, pose: tab => tab.type("Decade", "{decade}"))
  then = game.during(decade).tiles
  var patches = List<Patch>()
  for spot in land.spots_of(then, :flat) {
    if then[spot].work.is_dike { continue }
    won_in = if shot.water.is_drained(spot) { shot.water.tiles[spot].won_in } else { none }
    shows = match won_in {
      some(ring) if ring <= decade => "ring-{ring}"
      else => "water"
    }

    patches.push(Patch { place: "tile {spot}", shows, pixels: shot.on_sheet(points_on(spot)) })
  }

  junctions = meeting_walls(then)
    .map(corners => junction_patch(corners, shot.on_sheet(points_between(corners))))

  corner = (shot.map.x + shot.map.width - 20.0, shot.map.y + 20.0)
  var legend: List<Patch> = [Patch { place: "the corner", shows: "water", pixels: [corner] }]
  for ring in 0..=decade {
    swatch = css(".rings .ring-{ring} b")
    if shot.tab.count(swatch) == 0 { continue }
    box = shot.tab.bounding_box(swatch)
    pixel = (box.x + 4.0, box.y + box.height / 2.0)
    legend.push(Patch { place: "the list", shows: "ring-{ring}", pixels: [pixel] })
  }

  shot.finish(patches, legend: legend, junctions: junctions)
}

pub fn last_maps() -> Text {
  var photos: List<Photo> = [last_map("patchwork", patchwork(), 9)]
  for decade in [2, 9] {
    photos.push(last_map("country-{decade}", sample_game.moves, decade))
  }

  // These dikes are two thick, and lean on the village.
  thick = Move.work(:dike, grid.ring_around(village, 1)[..4] + grid.ring_around(village, 2)[..4])
  photos.push(
    last_map("thick", List.filled(9, Move.wait) + [first_ring, first_mill, thick, :wait], 9)
  )
  json.encode(photos)
}

// The playing map, with a point in the middle of each junction and points on each mill's number.
pub fn playing_map() -> Text {
  shot = shoot("playing", record_of(sample_game.moves[..sample_game.moves.size - 1], rules: :calm))
  tiles = shot.water.tiles
  patches = grid.spots_where(spot => tiles[spot].work.is_mill).map(spot => Patch {
    place: "mill {spot}",
    shows: "number",
    pixels: shot.around(spot, [(11.0, 3.0), (21.0, 3.0), (20.0, 0.0), (20.0, 6.0)]),
  })

  // A mill or high ground may be drawn over a junction. The road lies five above the dike's middle.
  bare = meeting_walls(tiles).filter(corners => corners.all(spot => tiles[spot].work == :dike))
  junctions = bare.map(corners => {
    on_road = points_between(corners).map(at => Point { ..at, y: at.y - 5.0 })
    junction_patch(corners, shot.on_board(on_road))
  })

  photos: List<Photo> = [shot.finish(patches, junctions: junctions)]
  json.encode(photos)
}

// The farm's fields under a forecast, and as they'd look without one.
pub fn forecast() -> Text {
  var photos = List<Photo>()
  for rules in [Rules.calm, Rules.stormy] {
    shot = shoot("farm-{rules.name}", record_of(farm, rules: rules))
    patches = shot.water.drained().map(spot => {
      at = layout.surface(shot.water, spot)
      points = grid.steps.map(step => at.toward(layout.center(spot + step), 0.25))
      Patch { place: "tile {spot}", shows: "field", pixels: shot.on_board(points) }
    })

    photos.push(shot.finish(patches))
  }

  json.encode(photos)
}

// These stumps lie inside a later ring, under cottages, tulips, a ditch, a mill and the sails of
// another. In 1650 they're dry, in 1660 under the forecast too, and in 1670 under the sea.
pub fn stumps() -> Text {
  lost = Move.work(:dike, [199, 222, 245, 269, 293])
  var moves = List.filled(3, Move.wait) + [lost, Move.wait, first_ring, first_mill]
  moves.extend([:work(:ditch, [222]), :work(:mill, [245, 292])])

  var photos = List<Photo>()
  for year in [1650, 1660, 1670] {
    moves.push(:wait)
    shot = shoot("stumps-{year}", record_of(moves))
    patches = land.spots_of(shot.water.tiles, :flat).map(spot => Patch {
      place: "tile {spot}",
      shows: if shot.water.tiles[spot].has_stump { "stump" } else { "no stump" },
      // There's one point on each of a stump's three piles.
      pixels: shot.around(spot, [(-13.0, 7.0), (-2.0, 12.0), (9.0, 12.5)]),
    })

    photos.push(shot.finish(patches))
  }

  json.encode(photos)
}

// The marks of a question in which the sea takes every field.
fn sea_question() -> Photo {
  game = record_of([first_ring, first_mill])
  shot = shoot("question", game, pose: tab => use_tool(tab, "Remove", [west_corner]))
  patches = land.spots_of(shot.water.tiles, :flat).map(spot => Patch {
    place: "tile {spot}",
    shows: if spot == west_corner or grid.distance(spot, village) < 3 {
      "marked"
    } else {
      "unmarked"
    },
    pixels: shot.on_board(points_on(spot)),
  })

  shot.finish(patches)
}

// The marks of one in which the sea takes some tiles, and others lose their chain.
fn mixed_question() -> Photo {
  game = record_of(sample_game.moves[..42], rules: :calm)
  shot = shoot("mixed", game, pose: tab => use_tool(tab, "Remove", [village - 2 * 47 + 5]))
  unchained = marked(shot.tab, "unchained")
  patches = marked(shot.tab, "would-flood").map(spot => Patch {
    place: "tile {spot}",
    shows: if unchained.has(spot) { "unchained" } else { "marked" },
    // These points lie above and below the mark's symbol.
    pixels: shot.around(spot, [
      (-8.0, -12.0), (8.0, -12.0), (-8.0, 12.0), (8.0, 12.0), (0.0, 16.0),
    ]),
  })

  shot.finish(patches)
}

pub fn flood_question() -> Text {
  photos: List<Photo> = [sea_question(), mixed_question()]
  json.encode(photos)
}
