import test_tabs { BrowserTab, css, open_tab, wait }
import ../player {
  dikes_drawn, farm, first_mill, first_ring, open_farm, open_game, open_on_phone, pass, record_of,
  save_elsewhere, saved_game, text_of, use_tool, year_acres_and_purse,
}
import ../rules/coast { village }
import ../rules/game { Rules }

with test_tabs

test "a new game asks first, and can be undone" {
  tab = open_game([first_ring, first_mill])
  tab.click("New game")
  tab.click("Keep playing")
  expect text_of(tab, "#acres") == "18"
  tab.click("New game")
  tab.click("New coast")
  expect text_of(tab, "#acres") == "0" and tab.count(css(".suggestion")) == 1
  tab.click("Undo")
  expect text_of(tab, "#acres") == "18"
}

test "Same coast keeps the coast, whichever it is" {
  tab = open_tab("/")
  tab.store(:local, "game", `{"seed":7,"moves":["wait"]}`)
  expect text_of(tab, "#year") == "1610"
  tab.click("New game")
  tab.click("Same coast")
  expect tab.stored(:local, "game") == `{"seed":7,"moves":[],"rules":"stormy_with_stumps"}`
}

test "the rules can be read and put away" {
  tab = open_tab("/")
  tab.click("How to play")
  expect tab.has_text(css("dialog"), "A dike costs ƒ2, ƒ5 or ƒ12")
  tab.press("escape")
  expect tab.count(css("dialog")) == 0
}

test "the rules teach storms and stumps, and list Stone's key only in a game that has it" {
  rules = each(Rules.all)
  tab = open_game([], rules: rules)
  tab.click("How to play")
  expect tab.has_text(
    css("dialog"),
    "in the 1630s from the west, then in the 1660s from the northeast",
  )
  expect tab.has_text(css("dialog"), "It costs ƒ5 a dike")
  expect tab.has_text(css("dl.shortcuts"), "Stone") == (rules != :calm)
  expect tab.has_text(css("dialog"), "A new game would have them.") == (rules == :calm)
  expect tab.has_text(css("dialog"), "A dike on a stump costs ƒ1.")
  expect tab.has_text(css("dialog"), "its storms leave none") == (rules == :stormy)
}

test "a double click on Keep playing builds nothing, and the map works a second later" {
  set_time_limit(120s)
  tab = open_farm()
  tab.resize(1280, 720)
  for button in [pass, "Let it flood", "Undo", "New game"] { tab.click(button) }
  tab.double_click("Keep playing")
  expect year_acres_and_purse(tab) == "1630 | ƒ150 | 18" and tab.is_enabled("Redo")
  wait(1s)
  use_tool(tab, "Dike", [village - 1])
  expect year_acres_and_purse(tab) == "1630 | ƒ145 | 17"
}

test "a double click on Same coast or New coast begins a bare game, which is one step to undo" {
  set_time_limit(120s)
  tab = open_farm()
  tab.resize(1280, 720)
  tab.click("New game")
  tab.double_click(each("Same coast", "New coast"))
  expect year_acres_and_purse(tab) == "1600 | ƒ60 | 0" and dikes_drawn(tab) == 0
  tab.click("Undo")
  expect year_acres_and_purse(tab) == "1630 | ƒ150 | 18"
}

// The second of two taps seldom lands just where the first did.
fn press(tab: BrowserTab, button: Str, is_touch: Bool, is_double: Bool) {
  if not is_touch {
    return if is_double { tab.double_click(button) } else { tab.click(button) }
  }

  tab.focus(button)
  box = tab.bounding_box(button)
  tab.tap(button)
  if not is_double { return }
  wait(300ms)
  tab.finger_down(css("html"), box.x + box.width / 2.0 - 10.0, box.y + box.height / 2.0 - 15.0)
  tab.finger_up()
}

// Opens a dialog over the farm, closes it by this button, and describes all that came of that.
fn outcome(tab: BrowserTab, opener: Str, button: Str, is_touch: Bool, is_double: Bool) -> Text {
  save_elsewhere(tab, record_of(farm))

  tab.click(opener)
  press(tab, button, is_touch, is_double)
  wait(1s)
  moves = saved_game(tab)?.moves.size else panic("nothing is saved")
  asks = tab.count(css("dialog, .question"))
  "{moves} moves, {asks} asking, whole map {tab.is_disabled("Zoom out")}, focus {tab.is_focused(opener)}"
}

test "a double click or tap on any button of any dialog does what a single one does, with any tool" {
  set_time_limit(5m)
  is_touch = each(false, true)
  tab = if is_touch { open_on_phone() } else { open_farm() }
  if not is_touch { tab.resize(1280, 720) }
  tab.set_frame_rate(1)
  for opener in ["How to play", "New game"] {
    tab.click(opener)
    buttons = tab.texts(css("dialog button"))
    tab.press("escape")
    expect not buttons.is_empty()
    for button in buttons {
      single = outcome(tab, opener, button, is_touch, false)
      for tool in ["Dike", "Ditch", "Mill", "Remove", "Look", "Stone"] {
        tab.click(tool)
        expect outcome(tab, opener, button, is_touch, true) == single
        expect tab.attribute(tool, "aria-pressed") == "true"
      }
    }
  }
}

test "a double click beside a dialog only closes it" {
  set_time_limit(120s)
  tab = open_farm()
  tab.resize(1280, 720)
  tab.click(each("How to play", "New game"))
  tab.point_at(css("dialog"), -40.0, 100.0)
  tab.double_click(css("dialog"))
  expect tab.count(css("dialog")) == 0 and year_acres_and_purse(tab) == "1630 | ƒ150 | 18"
}
