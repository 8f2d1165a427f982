import test_tabs { BrowserTab, css, wait }
import ../player { dikes_drawn, farm, open_game, use_tool, year_acres_and_purse }
import ../rules/coast { village }

with test_tabs

fn open_farm() -> BrowserTab {
  tab = open_game(farm, rules: :stormy_with_stumps)
  tab.resize(1280, 720)
  tab
}

test "a double click on Keep playing builds nothing, and the map works a second later" {
  set_time_limit(120s)
  tab = open_farm()
  for button in ["Let ten years pass", "Let it flood", "Undo", "New game"] { tab.click(button) }
  tab.double_click("Keep playing")
  expect year_acres_and_purse(tab) == "1630 | ƒ150 | 18" and tab.is_enabled("Redo")
  wait(1s)
  use_tool(tab, "Dike", [village - 1])
  expect year_acres_and_purse(tab) == "1630 | ƒ145 | 17"
}

test "a double click on Same coast or New coast begins a bare game, which is one step to undo" {
  set_time_limit(120s)
  tab = open_farm()
  tab.click("New game")
  tab.double_click(each("Same coast", "New coast"))
  expect year_acres_and_purse(tab) == "1600 | ƒ60 | 0" and dikes_drawn(tab) == 0
  tab.click("Undo")
  expect year_acres_and_purse(tab) == "1630 | ƒ150 | 18"
}
