import test_tabs { open_tab }
import ./player { open_game, pass, saved_game, text_of, use_tool }
import ./rules/coast { village }
import ./rules/game { Move }
import ./rules/record { Record }

with test_tabs

test "a stroke is one step to undo or redo, and survives a reload" {
  set_time_limit(120s)
  tab = open_tab("/")
  use_tool(tab, "Dike", [village + 1, village + 3])
  expect text_of(tab, "#purse") == "ƒ54"
  tab.click("Undo")
  expect text_of(tab, "#purse") == "ƒ60"
  tab.click("Redo")
  tab.reload()
  expect text_of(tab, "#purse") == "ƒ54"
}

test "the buttons undo and redo every step, whichever screens it leads through" {
  set_time_limit(120s)
  tab = open_game(List.filled(each(8, 9), Move.wait))
  var saves: List<Record?> = [saved_game(tab)]
  for _ in 0..3 {
    if tab.is_visible(pass) and each(true, false) {
      tab.click(pass)
    } else {
      tab.click("New game")
      tab.click("New coast")
    }

    saves.push(saved_game(tab))
  }

  for (button, expected) in [("Undo", saves.reversed()), ("Redo", saves)] {
    for save in expected[1..] {
      tab.click(button)
      expect saved_game(tab) == save
    }
  }
}
