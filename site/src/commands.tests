import test_tabs { BrowserTab, css, open_tab }
import ./player { first_mill, first_ring, hold, marked, open_game, pass, text_of }
import ./rules/coast { village }

with test_tabs

test "the keyboard alone can draw a line, build a mill and answer the question" {
  tab = open_game([first_ring])
  tab.focus(css("#board"))
  for key in ["2", "right", "enter", "right", "enter", "3", "up", "down", "right", "enter"] {
    tab.press(key)
  }

  expect text_of(tab, "#acres") == "18" and text_of(tab, "#purse") == "ƒ5"

  for key in ["4", "enter"] { tab.press(key) }
  expect tab.is_focused("Leave it")
  for key in ["tab", "enter"] { tab.press(key) }
  expect text_of(tab, "#acres") == "0" and tab.is_focused(css("#board"))
  tab.press("ctrl+z")
  expect text_of(tab, "#acres") == "18"
  tab.press("ctrl+shift+z")
  expect text_of(tab, "#acres") == "0" and tab.is_disabled("Redo")
}

// Uses the keys to go west to the sea dike, and asks to remove it.
fn ask_to_breach(tab: BrowserTab) {
  tab.focus(css("#board"))
  for key in ["4", "left", "left", "left", "enter"] { tab.press(key) }
  expect tab.is_focused("Leave it")
}

test "after Escape turns down the question, the arrows still move on the map" {
  tab = open_game([first_ring, first_mill])
  ask_to_breach(tab)
  for key in ["escape", "right"] { tab.press(key) }
  expect marked(tab, "cursor") == [village - 2] and text_of(tab, "#acres") == "18"
}

test "every shortcut that puts the question away gives the focus back to the map" {
  set_time_limit(120s)
  tab = open_game([first_ring, first_mill], rules: :stormy)
  for button in [pass, pass, "Undo"] { tab.click(button) }
  ask_to_breach(tab)
  tab.press(each(all).keys.replace("mod", "ctrl"))
  expect not tab.is_visible("Leave it") and tab.is_focused(css("#board"))
}

test "the left arrow moves a tile west, and stops at the edge of the map" {
  tab = open_tab("/")
  tab.press_in(css("#board"), "left")
  expect marked(tab, "cursor") == [village - 1]
  for _ in 0..13 { tab.press("left") }
  expect marked(tab, "cursor") == [village - 12]
}

test "Escape, another tool or losing the focus calls off a stroke" {
  set_time_limit(120s)
  tab = open_tab("/")
  for key in ["escape", "2", "tab"] {
    hold(tab, [village + 1, village + 3])
    expect tab.count(css(".sketch")) == 1
    tab.press(key)
    tab.pointer_up()
    expect text_of(tab, "#purse") == "ƒ60"
  }
}
