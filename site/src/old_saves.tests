// A saved game is played by the rules that it was begun under.
import test_tabs { css }
import ./player {
  farm, first_ring, northeastern_dikes, open_old_save, open_save_before_stumps, pass, saved_game,
  text_of, year_acres_and_purse,
}
import ./rules/game { Move, Rules }
import ./rules/sample_game

with test_tabs

const no_storms = "This game was begun before there were storms. A new game would have them."

test "a finished game from before the storms opens as it was left" {
  tab = open_old_save(sample_game.moves)
  expect text_of(tab, "#rank") == "A small country" and text_of(tab, "#weather") == no_storms
  expect text_of(tab, "#verdict")
    == "You won 177 acres from the sea, in 7 rings. The last harvest was ƒ294."
}

test "an unfinished one goes on with no storms or Stone, which the next game has" {
  tab = open_old_save(sample_game.moves[..18])
  expect tab.count(css(".would-break, .forecast")) == 0 and text_of(tab, "#weather") == no_storms
  for key in ["2", "6"] { tab.press(key) }
  expect not tab.is_visible("Stone") and text_of(tab, "[aria-pressed=true] b") == "Ditch"
  tab.click(pass)
  expect year_acres_and_purse(tab) == "1640 | ƒ110 | 57"
  tab.reload()
  expect year_acres_and_purse(tab) == "1640 | ƒ110 | 57"

  for button in ["New game", "Same coast", "Stone"] { tab.click(button) }
  expect text_of(tab, "[aria-pressed=true] b") == "Stone"
  expect text_of(tab, "#weather") == "Next storm: 1630s, from the west."
  tab.click("Undo")
  expect year_acres_and_purse(tab) == "1640 | ƒ110 | 57"
  expect not tab.is_visible("Stone") and text_of(tab, "[aria-pressed=true] b") == "Dike"
}

test "a game from before the stumps opens as it was left, and goes on at full price" {
  set_time_limit(120s)
  rebuilt = farm + [Move.wait, first_ring]
  tab = open_save_before_stumps(rebuilt)
  expect year_acres_and_purse(tab) == "1640 | ƒ168 | 18"
  for button in [pass, pass, pass, "Let it flood"] { tab.click(button) }
  expect year_acres_and_purse(tab) == "1670 | ƒ294 | 0"
  tab.reload()
  expect year_acres_and_purse(tab) == "1670 | ƒ294 | 0"
  expect saved_game(tab)?.after(first_ring).replay().purse == 294 - 7 * 2

  faced =
    open_save_before_stumps(rebuilt + [Move.wait, Move.wait, Move.work(:stone, northeastern_dikes)])
  expect text_of(faced, "#purse") == "ƒ229"
  faced.click(pass)
  expect year_acres_and_purse(faced) == "1670 | ƒ290 | 0"
}

test "an old save keeps its rules through every step, and every new game has storms and stumps" {
  set_time_limit(120s)
  moves: List<Move> = each([], [first_ring])
  old_rules = each(Rules.calm, Rules.stormy)
  tab = if old_rules == :calm { open_old_save(moves) } else { open_save_before_stumps(moves) }
  for button in [pass, "Undo"] {
    tab.click(button)
    expect saved_game(tab)?.rules == old_rules
  }

  for button in ["New game", each("Same coast", "New coast")] { tab.click(button) }
  expect saved_game(tab)?.rules == :stormy_with_stumps
  tab.click("Undo")
  expect saved_game(tab)?.rules == old_rules
  for button in ["Redo", pass] { tab.click(button) }
  expect saved_game(tab)?.rules == :stormy_with_stumps
}
