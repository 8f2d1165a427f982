// A drag works only on tiles that the player can see.
import test_tabs { BrowserTab, css, wait }
import ./player {
  dikes_drawn, farm, hold, marked, open_game, open_on_phone, text_of, touch, use_tool,
}
import ./rules/coast { village }
import ./rules/game { Move }
import ./words

with test_tabs

// The third press finds the map as large as it gets.
fn zoom_in_three_times(tab: BrowserTab) {
  for _ in 0..3 {
    if tab.is_enabled("Zoom in") { tab.click("Zoom in") }
  }

  wait(1s)
}

test "a finger that slides off the map builds just the dikes in view, for the hint's price" {
  set_time_limit(120s)
  tab = open_on_phone()
  zoom_in_three_times(tab)
  (map, tools) = (tab.bounding_box(css("#board")), tab.bounding_box(css(".tools")))
  touch(tab, village + 24)
  tile = tab.bounding_box(css(".cursor"))
  tab.finger_move(css(".tools"), tile.x + tile.width / 2.0 - tools.x, tools.height / 2.0)
  expect text_of(tab, "#hint") == "3 dikes for ƒ6."
  tab.finger_up()
  expect text_of(tab, "#purse") == "ƒ54" and tab.bounding_box(css("#board")) == map
}

test "a line that's drawn by the keys is built whole, though its start has left the view" {
  set_time_limit(120s)
  tab = open_on_phone()
  zoom_in_three_times(tab)
  for key in ["right", "enter"] + List.filled(6, "right") + ["enter"] {
    tab.press_in(css("#board"), key)
  }

  expect text_of(tab, "#purse") == "ƒ27" and dikes_drawn(tab) == 7
}

test "Remove does nothing when it's let go on the side panel" {
  set_time_limit(120s)
  tab = open_game(farm + [Move.wait], rules: :stormy_with_stumps)
  tab.resize(1280, 720)
  zoom_in_three_times(tab)
  tab.click("Remove")
  hold(tab, [village + 1, village + 3])
  expect text_of(tab, "#hint") == words.how_to_use(:remove) and marked(tab, "would-flood") == []
  tab.pointer_up()
  expect text_of(tab, "#purse") == "ƒ180" and tab.count(css(".number .lift")) == 2
  use_tool(tab, "Remove", [village + 1])
  expect text_of(tab, "#purse") == "ƒ195"
}
