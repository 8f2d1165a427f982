import random
import test_tabs { BoundingBox, BrowserTab, css, wait }
import ../player {
  close_ring_under_mill, first_mill, first_ring, marked, open_game, point_at, record_of, text_of,
  use_tool, west_corner,
}
import ../rules/coast { village }
import ../rules/plan { Plan }
import ../rules/sample_game
import ../rules/building { Tool }

with test_tabs

test "the question and all of its marks can be seen together, on a phone too" {
  set_time_limit(120s)
  (width, height) = each((1280, 720), (360, 740))
  tab = open_game([first_ring, first_mill])
  tab.resize(width, height)
  use_tool(tab, "Remove", [village - 3])
  question = tab.bounding_box(css(".question"))
  marks = tab.bounding_boxes(css(".would-flood"))
  expect tab.is_visible(css(".would-flood")) and marks.size == 19
  expect not marks.any(mark => mark.overlaps(question))
  for box in marks + [question] {
    expect 0.0 <= box.x < box.x + box.width <= F64(width)
    expect 0.0 <= box.y < box.y + box.height <= F64(height)
  }
}

fn is_inside(box: BoundingBox, frame: BoundingBox) -> Bool {
  frame.x <= box.x < box.x + box.width <= frame.x + frame.width
    and frame.y <= box.y < box.y + box.height <= frame.y + frame.height
}

// How many of the flood marks are wholly inside the map's frame.
fn marks_in_view(tab: BrowserTab) -> Int {
  frame = tab.bounding_box(css(".window"))
  tab.bounding_boxes(css(".would-flood")).count(mark => is_inside(mark, frame))
}

test "a map that was zoomed in shows every mark that the question counts" {
  set_time_limit(120s)
  tab = open_game([first_ring, first_mill])
  tab.resize(360, 740)
  for _ in 0..2 { tab.click("Zoom in") }
  tab.press_in("Zoom and pan", "left")
  wait(1s)
  use_tool(tab, "Remove", [village - 3])
  wait(2s)
  expect text_of(tab, "#warning") == "The sea would flood the 19 marked tiles."
  expect marks_in_view(tab) == 19
}

test "Undo's question zooms out too, even when it takes another's place" {
  set_time_limit(120s)
  tab = close_ring_under_mill()
  tab.resize(360, 740)
  if each(true, false) { use_tool(tab, "Remove", [village - 3]) }
  wait(1s)
  for _ in 0..2 { tab.click("Zoom in") }
  tab.click("Undo")
  expect marks_in_view(tab) < 36
  wait(2s)
  expect marks_in_view(tab) == 36
}

test "all that any work would flood comes into view, however the map was zoomed and moved" {
  set_time_limit(120s)
  (width, height, zooms, pan) =
    each((1280, 720, 2, "down"), (360, 740, 1, "right"), (844, 390, 2, "up"))
  moves = sample_game.moves[..sample_game.moves.size - 1]
  tab = open_game(moves, rules: :calm)
  tab.resize(width, height)
  now = record_of(moves, rules: :calm).replay()

  // The keys go west along the village's row, to a ditch and then a sea dike, in or out of view.
  var spot = village
  for (key, tool, steps) in [("1", Tool.dike, 8), ("4", Tool.remove, 3)] {
    for _ in 0..zooms { tab.press_in("Zoom and pan", "+") }
    tab.press(pan)
    for _ in 0..steps { tab.press_in(css("#board"), "left") }
    spot -= steps
    tab.press(key)
    tab.press("enter")
    if tool == :dike { tab.press("enter") }
    expect tab.is_visible("Let it flood")
    wait(2s)
    expect marks_in_view(tab) == Plan(now, tool, [spot]).floods.size
    tab.press_in("Leave it", "enter")
  }
}

test "a zoomed map follows the cursor west, so the keyboard builds in view" {
  set_time_limit(120s)
  (width, height) = each((1280, 720), (360, 740))
  tab = open_game([])
  tab.resize(width, height)
  for _ in 0..3 { tab.press_in("Zoom and pan", "+") }
  zoomed = tab.bounding_box(css("#board")).width
  for key in List.filled(9, "left") + ["enter", "enter"] {
    tab.press_in(css("#board"), key)
    expect is_inside(tab.bounding_box(css(".cursor")), tab.bounding_box(css(".window")))
    expect (tab.bounding_box(css("#board")).width - zoomed).abs() < 0.01
  }

  expect marked(tab, "cursor") == [village - 9] and text_of(tab, "#purse") == "ƒ55"
}

// Whether the cursor's tile is wholly in the frame and the window, with no button over it.
fn shows_cursor(tab: BrowserTab, width: Int, height: Int) -> Bool {
  tile = tab.bounding_box(css(".cursor"))
  is_inside(tile, tab.bounding_box(css(".window")))
    and is_inside(tile, BoundingBox { x: 0.0, y: 0.0, width: F64(width), height: F64(height) })
    and not tab.bounding_boxes(css("button")).any(button => button.overlaps(tile))
}

test "the cursor stays in view all the way to the corners of the map" {
  set_time_limit(5m)
  (width, height, zooms) = each((1280, 720, 1), (360, 740, 0), (360, 740, 2))
  tab = open_game([])
  tab.resize(width, height)
  for _ in 0..zooms { tab.click("Zoom in") }
  tab.focus(css("#board"))
  for (key, presses) in [("down", 10), ("right", 12), ("up", 20), ("left", 23)] {
    for _ in 0..presses {
      tab.press(key)
      expect shows_cursor(tab, width, height)
    }
  }
}

test "any key shows the cursor, however the map was moved, and moves it only if it has to" {
  set_time_limit(5m)
  (width, height) = each((1280, 720), (360, 740), (844, 390))
  var rng = random.new(u32(width))

  // This game's old fields have sunk, so they're drawn below their places.
  tab = open_game(sample_game.moves[..sample_game.moves.size - 1], rules: :calm)
  tab.resize(width, height)
  for button in ["Look", "Zoom in"] { tab.click(button) }
  for _ in 0..30 {
    for _ in 0..rng.below(4) {
      tab.press_in("Zoom and pan", ["+", "+", "-", "left", "right", "up", "down"][rng.below(7)])
    }

    tab.focus(css("#board"))
    before = tab.bounding_box(css("#board"))
    tab.press(["left", "right", "up", "down", "enter", "space"][rng.below(6)])
    after = tab.bounding_box(css("#board"))
    expect shows_cursor(tab, width, height) and (after.width - before.width).abs() < 0.01

    // The cursor's outline reaches at least half a pixel beyond its box.
    tile = tab.bounding_box(css(".cursor"))
    unmoved = BoundingBox {
      x: tile.x + before.x - after.x - 0.5,
      y: tile.y + before.y - after.y - 0.5,
      width: tile.width + 1.0,
      height: tile.height + 1.0,
    }

    expect after == before or not is_inside(unmoved, tab.bounding_box(css(".window")))
  }
}

test "a page that was scrolled away from the map comes back to the cursor" {
  tab = open_game([])
  tab.resize(844, 390)
  tab.press_in(css("#board"), "up")
  tab.scroll_by(css("html"), 0.0, 300.0)
  expect not shows_cursor(tab, 844, 390)
  tab.press("enter")
  expect shows_cursor(tab, 844, 390)
}

test "a pointer that rests on the map doesn't take the cursor as the map moves under it" {
  set_time_limit(120s)
  tab = open_game([])
  tab.resize(1280, 720)
  for _ in 0..2 { tab.click("Zoom in") }
  point_at(tab, village - each(0, 3))
  tab.focus(css("#board"))
  for _ in 0..12 { tab.press("left") }
  wait(1s)
  expect marked(tab, "cursor") == [village - 12]
  expect shows_cursor(tab, 1280, 720)
}

test "Enter on the map puts a tool's question in Undo's place, and it takes the focus and zooms out" {
  set_time_limit(120s)
  tab = close_ring_under_mill()
  point_at(tab, west_corner)
  for key in ["4", "ctrl+z"] { tab.press(key) }
  wait(1s)
  tab.press_in("Zoom in", "enter")
  tab.press_in(css("#board"), "enter")
  expect text_of(tab, "#warning") == "The sea would flood the 19 marked tiles."
  wait(1s)
  expect tab.is_focused("Leave it") and tab.is_disabled("Zoom out")

  // In the place of another tool's question, it only changes the words and the marks.
  tab.press_in("Zoom in", "enter")
  point_at(tab, village + 3)
  tab.press_in(css("#board"), "enter")
  expect text_of(tab, "#warning") == "The 18 marked tiles would flood for want of a chain of mills."
  wait(1s)
  expect tab.is_focused(css("#board")) and tab.is_enabled("Zoom out")
}
