import test_tabs { BrowserTab, css, open_tab, wait }
import ./player {
  acres_and_purse, close_ring_under_mill, first_fields, first_mill, first_ring, hold, marked,
  open_game, open_old_save, pass, point_at, record_of, text_of, use_tool,
}
import ./rules/coast { village }
import ./rules/flow { basin_of }
import ./rules/game { Move }
import ./rules/grid { distance, spots_where }
import ./rules/sample_game

with test_tabs

test "pointing at a dike marks what would flood, and removing it floods just that" {
  set_time_limit(120s)
  tab = open_game([first_ring, first_mill])
  tab.click("Remove")
  point_at(tab, village - 3)
  expect marked(tab, "would-flood") == (first_fields + [village - 3]).sorted()
  expect text_of(tab, "#hint") == "Dig this away. The sea would flood the 19 marked tiles."

  use_tool(tab, "Remove", [village - 3])
  point_at(tab, village + 8)
  expect text_of(tab, "#acres") == "18" and tab.count(css(".would-flood")) == 19
  tab.click("Let it flood")
  expect text_of(tab, "#acres") == "0" and tab.count(css(".would-flood")) == 0
  tab.click("Undo")
  expect text_of(tab, "#acres") == "18"
}

test "a cross dike keeps a breach to its own half" {
  set_time_limit(120s)
  across = Move.work(:dike, [village - 2, village - 1, village + 1, village + 2])
  (north, south) = (village - 71, village + 71)
  tab = open_game([first_ring, across, :wait, :work(:mill, [north]), :work(:mill, [south])])
  expect text_of(tab, "#acres") == "14"
  use_tool(tab, "Remove", [north + 1])
  expect marked(tab, "would-flood") == [north + 1] + first_fields[..7]
  tab.click("Let it flood")
  expect text_of(tab, "#acres") == "7"
}

test "a breach also marks the fields behind a sound dike, if it drowns their chain" {
  set_time_limit(120s)

  // The old ring has sunk to level 2, and its second lift is through a pocket to the east.
  pocket = Move.work(:dike, grid.ring_around(village + 4, 1))
  outlet = [Move.work(:ditch, [village + 4]), Move.work(:mill, [village + 5])]
  tab = open_game([first_ring, first_mill, :wait, :wait, :wait, pocket] + outlet)
  use_tool(tab, "Remove", [village + 28])
  expect marked(tab, "would-flood") == (first_fields + [village + 4, village + 28]).sorted()
}

test "the question tells the tiles that the sea takes from those that lose their chain" {
  set_time_limit(120s)
  tab = open_old_save(sample_game.moves[..42])
  expect text_of(tab, "#year") == "1660" and acres_and_purse(tab) == "136 ƒ10"
  dike = village - 2 * 47 + 5
  use_tool(tab, "Remove", [dike])
  for is_redo in [false, true] {
    if is_redo {
      for button in ["Let it flood", "Undo", "Redo"] { tab.click(button) }
    }

    expect text_of(tab, "#warning")
      == "The sea would flood 22 of the marked tiles, and the other 51 would lose their chain of mills."
    expect tab.count(css(".would-flood .wave")) == 22 and tab.count(css(".would-flood .link")) == 51

    // The sea gets just the polder behind that dike.
    tiles = record_of(sample_game.moves[..42], rules: :calm).replay().tiles
    expect marked(tab, "would-flood:has(.wave)") == (basin_of(tiles, dike + 23) + [dike]).sorted()
  }
}

test "the question goes away unanswered with Leave it, another tool, Undo or ten years" {
  set_time_limit(120s)
  way = each("Leave it", "Ditch", "Undo", pass)
  tab = open_game([first_ring, first_mill])
  use_tool(tab, "Ditch", [village + 2])
  use_tool(tab, "Remove", [village - 3])
  expect tab.is_visible("Let it flood")
  tab.click(way)
  expect not tab.is_visible("Let it flood") and marked(tab, "would-flood") == []
  expect text_of(tab, "#acres") == "18"
}

test "a move in another tab withdraws the question" {
  set_time_limit(120s)
  first = open_game([first_ring, first_mill])
  second = open_tab("/")
  use_tool(first, "Remove", [village - 3])
  expect first.is_visible("Let it flood")
  second.click(pass)
  expect not first.is_visible("Let it flood") and text_of(first, "#acres") == "18"
}

test "a second click doesn't answer the question" {
  set_time_limit(120s)
  tab = open_game([first_ring, first_mill])
  use_tool(tab, "Remove", [village - 3])
  tab.pointer_down()
  tab.pointer_up()
  expect tab.is_visible("Let it flood") and text_of(tab, "#acres") == "18"
}

test "the map doesn't zoom out from under a second click" {
  set_time_limit(120s)
  tab = open_game([first_ring, first_mill])
  tab.click("Zoom in")
  wait(1s)
  use_tool(tab, "Remove", [village - 3])
  wait(300ms)
  tab.pointer_down()
  tab.pointer_up()
  expect marked(tab, "cursor") == [village - 3] and tab.is_visible("Let it flood")
}

test "building is held too, if it would cut a mill off" {
  set_time_limit(120s)
  tab = open_game([first_ring, first_mill])
  use_tool(tab, "Dike", [village + 2])
  expect text_of(tab, "#warning") == "The 17 marked tiles would flood for want of a chain of mills."
  expect marked(tab, "would-flood") == first_fields.filter(spot => spot != village + 2)
  expect tab.count(css(".link")) == 17 and tab.count(css(".wave")) == 0
  expect text_of(tab, "#purse") == "ƒ9"
}

test "a removal that floods nothing is done at once" {
  set_time_limit(120s)
  tab = open_game([first_ring, :work(:mill, [village + 1])])
  tab.click("Remove")
  hold(tab, [village + 1])
  expect text_of(tab, "#hint") == "Take down this mill, and get ƒ15 back. Nothing would flood."
  tab.pointer_up()
  expect text_of(tab, "#purse") == "ƒ24"
}

test "Look shows the depths and the chain, and builds nothing" {
  set_time_limit(120s)
  tab = open_game([first_ring, first_mill, :wait, :wait, :wait])
  use_tool(tab, "Look", [village - 2, village - 1])

  // The frame had the pointer for as long as it was dragged.
  point_at(tab, village - 2)
  expect tab.is_disabled("Undo") and tab.count(css(".chain")) == 1

  // This coast began with 96, 127 and 85. Since then 18 tiles were diked, and 18 have sunk.
  depths = tab.texts(css(".depth"))
  expect ["1", "2", "3"].map(depth => depths.count(text => text == depth)) == [60, 145, 85]
}

test "zoomed in, a tool still draws where it points, and only Look moves the map" {
  set_time_limit(120s)
  tab = open_game([first_ring])
  tab.click("Zoom in")
  wait(1s)
  before = tab.bounding_box(css("#board"))
  use_tool(tab, "Mill", [village + 1, village + 3])
  expect text_of(tab, "#acres") == "18" and tab.bounding_box(css("#board")) == before
  use_tool(tab, "Look", [village + 1, village + 3])
  expect tab.bounding_box(css("#board")) != before
}

test "a double click with a tool builds once, and doesn't zoom" {
  set_time_limit(120s)
  tab = open_tab("/")
  tab.double_click(css("#board"))
  wait(1s)
  expect text_of(tab, "#purse") == "ƒ58" and tab.is_disabled("Zoom out")
}

test "Undo marks the fields and the dikes of a ring, and asks before it floods them" {
  set_time_limit(120s)
  tab = close_ring_under_mill()
  tab.click("Undo")
  expect text_of(tab, "#acres") == "18" and text_of(tab, "#purse") == "ƒ9"
  expect text_of(tab, "#warning") == "The sea would flood the 36 marked tiles."
  expect marked(tab, "would-flood") == spots_where(spot => distance(spot, village) is 1..=3)
  expect tab.is_focused("Leave it")
  tab.click("Let it flood")
  expect acres_and_purse(tab) == "0 ƒ45" and marked(tab, "would-flood") == []
  expect tab.is_focused(css("#board"))
  tab.click("Redo")
  expect acres_and_purse(tab) == "18 ƒ9" and not tab.is_visible("Let it flood")
}

test "Redo asks before it removes a dike again" {
  set_time_limit(120s)
  tab = open_game([first_ring, first_mill])
  use_tool(tab, "Remove", [village - 3])
  for button in ["Let it flood", "Undo"] { tab.click(button) }
  expect text_of(tab, "#acres") == "18"
  tab.click("Redo")
  expect text_of(tab, "#acres") == "18"
  expect text_of(tab, "#warning") == "The sea would flood the 19 marked tiles."
  expect marked(tab, "would-flood") == (first_fields + [village - 3]).sorted()
  tab.click("Let it flood")
  expect text_of(tab, "#acres") == "0" and text_of(tab, "#purse") == "ƒ9"
}

fn hold_keys(tab: BrowserTab, keys: [Str]) {
  for key in keys { tab.key_down(key) }
  for _ in 0..4 { tab.key_repeat(keys[keys.size - 1]) }
  for key in keys { tab.key_up(key) }
}

test "more presses of Undo are no yes, and a no leaves nothing to redo" {
  set_time_limit(120s)
  tab = close_ring_under_mill()
  for _ in 0..6 { tab.press("ctrl+z") }
  hold_keys(tab, ["ctrl", "z"])
  expect acres_and_purse(tab) == "18 ƒ9" and tab.is_focused("Leave it")
  tab.double_click("Undo")
  expect acres_and_purse(tab) == "18 ƒ9" and tab.is_focused("Leave it")

  if each(true, false) { tab.click("Leave it") } else { tab.press("escape") }
  expect acres_and_purse(tab) == "18 ƒ9" and marked(tab, "would-flood") == []
  expect tab.is_disabled("Redo") and tab.is_focused(css("#board"))
  for button in ["Undo", "Let it flood"] { tab.click(button) }
  expect acres_and_purse(tab) == "0 ƒ45" and tab.is_disabled("Undo")
}

test "holding Redo's keys stops at a breach, and a no keeps the steps on both sides of it" {
  set_time_limit(120s)
  tab = open_game([first_ring, first_mill])
  tab.click(pass)
  use_tool(tab, "Remove", [village - 3])
  for button in ["Let it flood", pass, "Undo", "Undo", "Undo"] { tab.click(button) }
  hold_keys(tab, ["ctrl", "shift", "z"])
  tab.click("Leave it")
  expect acres_and_purse(tab) == "18 ƒ57"

  tab.click("Undo")
  expect acres_and_purse(tab) == "18 ƒ9" and tab.is_disabled("Undo")
  for button in ["Redo", "Redo", "Let it flood", "Redo"] { tab.click(button) }
  expect acres_and_purse(tab) == "0 ƒ87" and tab.is_disabled("Redo")
}

test "Undo's marks are the only ones, whatever the tool and wherever it points" {
  set_time_limit(120s)
  tab = close_ring_under_mill()
  for tool in ["Remove", "Dike", "Look"] {
    tab.click(tool)
    tab.click("Undo")
    point_at(tab, if tool == "Dike" { village + 2 } else { village - 3 })
    expect tab.count(css(".would-flood")) == 36 and tab.count(css(".cross, .sketch")) == 0
  }
}

test "a yes answers just the question that was asked last" {
  set_time_limit(120s)
  tab = close_ring_under_mill()
  tab.click("Undo")
  use_tool(tab, "Remove", [village - 3])
  expect tab.count(css(".would-flood")) == 19
  tab.click("Let it flood")
  expect acres_and_purse(tab) == "0 ƒ9"

  tab.click("Undo")
  use_tool(tab, "Remove", [village - 3])
  tab.press_in("Let it flood", "ctrl+z")
  expect tab.count(css(".would-flood")) == 36 and tab.is_focused("Leave it")
  tab.press_in("Let it flood", "ctrl+shift+z")
  expect tab.count(css(".would-flood")) == 19 and tab.is_focused("Leave it")
  for button in ["Undo", "Let it flood"] { tab.click(button) }
  expect acres_and_purse(tab) == "0 ƒ45"
}

test "an inner dike, a mill and a ring with no fields are undone at once" {
  set_time_limit(120s)
  tab = open_tab("/")
  use_tool(tab, "Dike", grid.ring_around(village, 3))
  use_tool(tab, "Mill", [village + 3])
  use_tool(tab, "Dike", [village - 2])
  expect acres_and_purse(tab) == "17 ƒ7"
  for expected in ["18 ƒ9", "0 ƒ24", "0 ƒ60"] {
    tab.click("Undo")
    expect acres_and_purse(tab) == expected and not tab.is_visible("Let it flood")
  }
}
