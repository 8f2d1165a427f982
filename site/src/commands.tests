import test_tabs { BrowserTab, css, open_tab }
import ./player { first_mill, first_ring, hold, marked, open_farm, open_game, pass, text_of }
import ./rules/coast { village }
import ./rules/game { Rules }

with test_tabs

test "the keyboard alone can draw a line, build a mill and answer the question" {
  tab = open_game([first_ring])
  tab.focus(css("#board"))
  for key in ["2", "right", "enter", "right", "enter", "3", "up", "down", "right", "enter"] {
    tab.press(key)
  }

  expect text_of(tab, "#acres") == "18" and text_of(tab, "#purse") == "ƒ5"

  for key in ["4", "enter"] { tab.press(key) }
  expect tab.is_focused("Leave it")
  for key in ["tab", "enter"] { tab.press(key) }
  expect text_of(tab, "#acres") == "0" and tab.is_focused(css("#board"))
  tab.press("ctrl+z")
  expect text_of(tab, "#acres") == "18"
  tab.press("ctrl+shift+z")
  expect text_of(tab, "#acres") == "0" and tab.is_disabled("Redo")
}

// Uses the keys to go west to the sea dike, and asks to remove it.
fn ask_to_breach(tab: BrowserTab) {
  tab.focus(css("#board"))
  for key in ["4", "left", "left", "left", "enter"] { tab.press(key) }
  expect tab.is_focused("Leave it")
}

test "after Escape turns down the question, the arrows still move on the map" {
  tab = open_game([first_ring, first_mill])
  ask_to_breach(tab)
  for key in ["escape", "right"] { tab.press(key) }
  expect marked(tab, "cursor") == [village - 2] and text_of(tab, "#acres") == "18"
}

test "every shortcut that puts the question away gives the focus back to the map" {
  set_time_limit(120s)
  tab = open_game([first_ring, first_mill], rules: :stormy)
  for button in [pass, pass, "Undo"] { tab.click(button) }
  ask_to_breach(tab)
  tab.press(each(all).keys.replace("mod", "ctrl"))
  expect not tab.is_visible("Leave it") and tab.is_focused(css("#board"))
}

test "the left arrow moves a tile west, and stops at the edge of the map" {
  tab = open_tab("/")
  tab.press_in(css("#board"), "left")
  expect marked(tab, "cursor") == [village - 1]
  for _ in 0..13 { tab.press("left") }
  expect marked(tab, "cursor") == [village - 12]
}

test "Escape, another tool or losing the focus calls off a stroke" {
  set_time_limit(120s)
  tab = open_tab("/")
  for key in ["escape", "2", "tab"] {
    hold(tab, [village + 1, village + 3])
    expect tab.count(css(".sketch")) == 1
    tab.press(key)
    tab.pointer_up()
    expect text_of(tab, "#purse") == "ƒ60"
  }
}

test "a new game asks first, and can be undone" {
  tab = open_game([first_ring, first_mill])
  tab.click("New game")
  tab.click("Keep playing")
  expect text_of(tab, "#acres") == "18"
  tab.click("New game")
  tab.click("New coast")
  expect text_of(tab, "#acres") == "0" and tab.count(css(".suggestion")) == 1
  tab.click("Undo")
  expect text_of(tab, "#acres") == "18"
}

test "Same coast keeps the coast, whichever it is" {
  tab = open_tab("/")
  tab.store(:local, "game", `{"seed":7,"moves":["wait"]}`)
  expect text_of(tab, "#year") == "1610"
  tab.click("New game")
  tab.click("Same coast")
  expect tab.stored(:local, "game") == `{"seed":7,"moves":[],"rules":"stormy_with_stumps"}`
}

test "the rules can be read and put away" {
  tab = open_tab("/")
  tab.click("How to play")
  expect tab.has_text(css("dialog"), "A dike costs ƒ2, ƒ5 or ƒ12")
  tab.press("escape")
  expect tab.count(css("dialog")) == 0
}

test "the rules teach storms and stumps, and list Stone's key only in a game that has it" {
  rules = each(Rules.all)
  tab = open_game([], rules: rules)
  tab.click("How to play")
  expect tab.has_text(
    css("dialog"),
    "in the 1630s from the west, then in the 1660s from the northeast",
  )
  expect tab.has_text(css("dialog"), "It costs ƒ5 a dike")
  expect tab.has_text(css("dl.shortcuts"), "Stone") == (rules != :calm)
  expect tab.has_text(css("dialog"), "A new game would have them.") == (rules == :calm)
  expect tab.has_text(css("dialog"), "A dike on a stump costs ƒ1.")
  expect tab.has_text(css("dialog"), "its storms leave none") == (rules == :stormy)
}

test "pressing things at random breaks nothing" {
  set_time_limit(120s)
  tab = if each(true, false) {
    open_game([first_ring, first_mill], rules: :calm)
  } else {
    open_farm()
  }

  tab.run_random_steps(40)
  expect tab.count(css("#rank")) == 1
}
