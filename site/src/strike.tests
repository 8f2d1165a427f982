import test_tabs { css, wait }
import ./player { dikes_drawn, farm, first_ring, marked, open_farm, open_game, pass, text_of }
import ./rules/game { Move }

with test_tabs

test "a storm is seen to strike, again on Redo, but not on Undo or a reload" {
  tab = open_farm()
  at_risk = marked(tab, "would-break")
  for button in [pass, "Redo"] {
    tab.click(button)
    expect tab.count(css(".gale")) == 0
    tab.click("Let it flood")
    expect text_of(tab, "#news") == "The storm of the 1630s broke 6 dikes."
    expect tab.count(css(".gale .wind-west")) == 1 and marked(tab, "wreck") == at_risk
    tab.click("Undo")
    expect tab.count(css(".gale, .wreck, #news")) == 0
  }

  for button in ["Redo", "Let it flood"] { tab.click(button) }
  way = each("time", "ten more years", "a reload")
  match way {
    "time" => wait(7s)
    "a reload" => tab.reload()
    else => for button in [pass, "Undo"] { tab.click(button) }
  }

  expect text_of(tab, "#year") == "1640" and tab.count(css(".gale, .wreck, #news")) == 0
}

test "the last storm strikes over the ending, and an old game has none" {
  tab = open_game(List.filled(9, Move.wait))
  tab.click(pass)
  expect text_of(tab, "#news") == "The storm of the 1690s broke no dike."
  expect tab.count(css(".wind-northwest, .wind-southwest")) == 2

  old_game = open_game(List.filled(9, Move.wait), rules: :calm)
  old_game.click(pass)
  old_game.type("Decade", "9")
  expect old_game.count(css(".gale, #news")) == 0
}

test "the playback shows each decade after its storm" {
  tab = open_game(farm + [Move.wait, first_ring] + List.filled(6, Move.wait))
  tab.click("Fields")
  for (decade, acres, dikes, winds) in [
    (2, 18, 18, 0), (3, 0, 12, 1), (5, 18, 18, 0), (6, 0, 11, 1),
  ] {
    tab.type("Decade", "{decade}")
    expect tab.count(css(".plot.shown")) == acres and dikes_drawn(tab) == dikes
    expect tab.count(css(".gale g")) == winds
  }
}
