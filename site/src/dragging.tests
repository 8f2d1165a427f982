// A drag works only on tiles that the player can see.
import json
import random
import test_tabs { BoundingBox, BrowserTab, css, wait }
import ./picture/layout { Point }
import ./player {
  aim_at, dikes_drawn, farm, hold, marked, open_farm, open_game, open_on_phone, pass, point_at,
  record_of, save_elsewhere, saved_game, text_of, touch, use_tool,
}
import ./rules/building { Tool }
import ./rules/coast { village }
import ./rules/game { Move }
import ./rules/grid { Spot, all_spots }
import ./rules/record
import ./rules/water { Water }
import ./words

with test_tabs

// The third press finds the map as large as it gets.
fn zoom_in_three_times(tab: BrowserTab) {
  for _ in 0..3 {
    if tab.is_enabled("Zoom in") { tab.click("Zoom in") }
  }

  wait(1s)
}

test "a finger that slides off the map builds just the dikes in view, for the hint's price" {
  set_time_limit(120s)
  tab = open_on_phone()
  zoom_in_three_times(tab)
  (map, tools) = (tab.bounding_box(css("#board")), tab.bounding_box(css(".tools")))
  touch(tab, village + 24)
  tile = tab.bounding_box(css(".cursor"))
  tab.finger_move(css(".tools"), tile.x + tile.width / 2.0 - tools.x, tools.height / 2.0)
  expect text_of(tab, "#hint") == "3 dikes for ƒ6."
  tab.finger_up()
  expect text_of(tab, "#purse") == "ƒ54" and tab.bounding_box(css("#board")) == map
}

test "a line that's drawn by the keys is built whole, though its start has left the view" {
  set_time_limit(120s)
  tab = open_on_phone()
  zoom_in_three_times(tab)
  for key in ["right", "enter"] + List.filled(6, "right") + ["enter"] {
    tab.press_in(css("#board"), key)
  }

  expect text_of(tab, "#purse") == "ƒ27" and dikes_drawn(tab) == 7
}

test "Remove does nothing when it's let go on the side panel" {
  set_time_limit(120s)
  tab = open_game(farm + [Move.wait])
  tab.resize(1280, 720)
  zoom_in_three_times(tab)
  tab.click("Remove")
  hold(tab, [village + 1, village + 3])
  expect text_of(tab, "#hint") == words.how_to_use(:remove) and marked(tab, "would-flood") == []
  tab.pointer_up()
  expect text_of(tab, "#purse") == "ƒ180" and tab.count(css(".number .lift")) == 2
  use_tool(tab, "Remove", [village + 1])
  expect text_of(tab, "#purse") == "ƒ195"
}

// A plain model of what the player can see, which goes by the boxes that the browser reports.
data Screen { map: BoundingBox, frame: BoundingBox, window: BoundingBox, buttons: BoundingBox }

fn screen_of(tab: BrowserTab, width: Int, height: Int) -> Screen {
  Screen {
    map: tab.bounding_box(css("#board")),
    frame: tab.bounding_box(css(".zoomable-frame")),
    window: BoundingBox { x: 0.0, y: 0.0, width: F64(width), height: F64(height) },
    buttons: tab.bounding_box(css(".zoomable-buttons")),
  }
}

// Whether this point of the map is drawn in this box.
fn Screen.draws_in(self, box: BoundingBox, point: Point) -> Bool {
  x = @map.x + point.x / layout.width * @map.width
  y = @map.y + point.y / layout.height * @map.height
  box.x < x < box.x + box.width and box.y < y < box.y + box.height
}

fn Screen.shows_point(self, point: Point) -> Bool {
  @draws_in(@frame, point) and @draws_in(@window, point) and not @draws_in(@buttons, point)
}

// Tries points all over the hexagon, right up to its edges.
fn Screen.shows_tile(self, middle: Point) -> Bool {
  for across in -24..=24 {
    reach = 22.7 - 11.4 * F64(across.abs()) / 24.0
    for down in -10..=10 {
      point = Point { x: middle.x + F64(across), y: middle.y + reach * F64(down) / 10.0 }
      if @shows_point(point) { return true }
    }
  }

  false
}

// The tiles that a drag through these should work on.
fn Screen.tiles_worked(self, water: Water, tool: Tool, path: [Spot]) -> List<Spot> {
  end = path[path.size - 1]
  if tool is :mill | :remove {
    return if @shows_point(aim_at(end)) { [end] } else { [] }
  }

  var line: List<Spot> = [path[0]]
  for spot in path { grid.extend_stroke(edit line, spot) }
  line.filter(spot => @shows_tile(layout.surface(water, spot)))
}

fn Screen.random_start(self, edit rng: random.Rng) -> Spot {
  rng.choice(all_spots.filter(spot => @shows_point(aim_at(spot)))) else panic("the map shows")
}

// Strays off the map if there's room, and ends along the long dike.
fn Screen.random_path(self, start: Spot, edit rng: random.Rng) -> List<Spot> {
  reachable = all_spots.filter(spot => @draws_in(@window, aim_at(spot)))
  off_map = reachable.filter(spot => not @shows_point(aim_at(spot)))
  on_dike = reachable.filter(spot => long_dike.has(spot))
  var path: List<Spot> = [start]
  for choices in [off_map, on_dike, on_dike] {
    if rng.choice(choices) is some(spot) { path.push(spot) }
  }

  path
}

// The first sum that the hint names as a price, or else nothing.
fn price_in(hint: Str) -> Int {
  rest = hint.cut_text(" for ƒ").1 else return 0
  rest.cut('.').0.cut(',').0.to_int() else panic("a price is a number")
}

// There's money to spend, and a dike right across the map for Stone and Remove to work on.
const long_dike = List.filled_by(19, i => Spot(village - 9 + i))

const rich_game = record_of(List.filled(8, Move.wait) + [Move.work(:dike, long_dike)])

test "any drag works on just its tiles that are in view, and costs what the hint said" {
  set_time_limit(5m)
  (width, height) = each((1280, 720), (390, 664), (844, 390))
  var rng = random.new(u32(width))
  tab = open_game([])
  tab.resize(width, height)
  tab.set_frame_rate(1)
  before = rich_game.replay()
  for _ in 0..2 {
    for (key, tool) in [
      ("1", Tool.dike),
      ("2", :ditch),
      ("3", :mill),
      ("4", :remove),
      ("6", :stone),
    ] {
      save_elsewhere(tab, rich_game)
      for press in ["+", ["+", "-", "left", "right", "up", "down"][rng.below(6)], key] {
        tab.press_in("Zoom and pan", press)
      }

      wait(1s)
      start = screen_of(tab, width, height).random_start(edit rng)

      // This step may scroll the page to get at the tile, so the screen is measured again.
      point_at(tab, start)
      screen = screen_of(tab, width, height)
      path = screen.random_path(start, edit rng)
      hold(tab, path)
      price = price_in(text_of(tab, "#hint"))
      expect tab.bounding_box(css("#board")) == screen.map
      tab.pointer_up()
      if tab.is_visible("Let it flood") { tab.click("Let it flood") }

      after = saved_game(tab)?.replay() else panic("nothing is saved")
      expected = before.after(:work(tool, screen.tiles_worked(Water(before.tiles), tool, path)))
      expect all_spots.filter(spot => after.tiles[spot] != expected.tiles[spot]) == []
      expect after.purse == before.purse - price
    }
  }
}

test "a drag skips the tiles that the page has scrolled out of the window" {
  set_time_limit(120s)
  tab = open_game([])
  tab.resize(844, 390)
  for _ in 0..2 { tab.click("Zoom in") }
  wait(1s)
  hold(tab, [village - 47, village - 23])
  expect text_of(tab, "#hint") == "2 dikes for ƒ4."
  tab.press("pagedown")
  wait(1s)
  expect tab.bounding_box(css("#frame")).y < -200.0
  expect text_of(tab, "#hint") == words.how_to_use(:dike)
  tab.pointer_up()
  expect text_of(tab, "#purse") == "ƒ60"
}

test "no arrow key pans the map during a drag" {
  set_time_limit(120s)
  tab = open_game([])
  tab.resize(1280, 720)
  zoom_in_three_times(tab)
  map = tab.bounding_box(css("#board"))
  hold(tab, [village + 1, village + 2])
  for _ in 0..3 { tab.press("right") }
  expect tab.bounding_box(css("#board")) == map
  tab.pointer_up()
  expect text_of(tab, "#purse") == "ƒ56"
}

test "a click on a storm's news builds no mill under it" {
  set_time_limit(120s)
  tab = open_farm()
  tab.resize(1280, 720)
  tab.set_frame_rate(4)
  for button in ["Mill", "Zoom in", pass, "Let it flood"] { tab.click(button) }
  wait(1s)
  expect text_of(tab, "#news") == "The storm of the 1630s broke 6 dikes."
  news = tab.bounding_box(css("#news"))
  tab.point_at(css("html"), news.x + news.width / 2.0, news.y + news.height / 2.0)
  tab.pointer_down()
  tab.pointer_up()
  expect text_of(tab, "#purse") == "ƒ180"

  wait(6s)
  tab.pointer_down()
  tab.pointer_up()
  expect tab.count(css("#news")) == 0 and text_of(tab, "#purse") == "ƒ165"
}
