import test_tabs { css, open_tab }
import ./picture/earthworks { dike_line }
import ./player { first_mill, first_ring, hold, open_farm, open_game, pass, text_of, use_tool }
import ./rules/coast { village }
import ./rules/grid { ring_around }
import ./rules/sample_game

with test_tabs

test "a ring and a mill win the first eighteen acres" {
  set_time_limit(120s)
  tab = open_tab("/")
  hold(tab, ring_around(village, 3))
  expect text_of(tab, "#hint") == "18 dikes for ƒ36." and text_of(tab, "#purse") == "ƒ60"
  tab.pointer_up()
  expect text_of(tab, "#purse") == "ƒ24" and text_of(tab, "#acres") == "0"
  expect tab.count(css(".pond.shown")) == 18 and tab.count(css(".plot.shown")) == 0

  tab.click("Mill")
  hold(tab, [village + 3])
  expect text_of(tab, "#hint") == "Mill 1 of its chain, for ƒ15. 18 acres would drain."
  expect tab.count(css(".would-drain")) == 18 and text_of(tab, "#board .lift") == "1"
  tab.pointer_up()
  expect text_of(tab, "#purse") == "ƒ9" and text_of(tab, "#acres") == "18"
  expect tab.count(css(".pond.shown")) == 0 and tab.count(css(".plot.shown")) == 18
  expect text_of(tab, ".number .lift") == "1" and tab.count(css(".figure .turning")) == 1
}

test "a mill inside the ring stands idle, and says so" {
  set_time_limit(120s)
  tab = open_game([first_ring])
  tab.click("Mill")
  hold(tab, [village + 2])
  expect text_of(tab, "#hint") == "A mill for ƒ15, which would stand idle."
  tab.pointer_up()
  expect text_of(tab, ".number .lift") == "!" and tab.count(css(".figure .turning")) == 0
}

test "a stroke is built as far as the money goes" {
  set_time_limit(120s)
  tab = open_game([first_ring, first_mill])
  tab.click("Ditch")
  hold(tab, ring_around(village, 1))
  expect text_of(tab, "#hint") == "4 ditches for ƒ8. Your purse runs out at a tile that costs ƒ2."
  tab.pointer_up()
  expect text_of(tab, "#purse") == "ƒ1"
}

test "a stroke skips the tiles that are too dear, and builds the cheaper ones beyond" {
  set_time_limit(120s)
  tab = open_game([first_ring, first_mill])
  hold(tab, [village - 11, village - 7])
  expect text_of(tab, "#hint") == "2 dikes for ƒ7. Your purse runs out at a tile that costs ƒ12."
  tab.pointer_up()
  expect text_of(tab, "#purse") == "ƒ2"

  var tiles = coast.generate(1)
  for spot in ring_around(village, 3) + [village - 10, village - 7] { tiles[spot].work = :dike }
  expect tab.attribute(css(".dike-road"), "d") == dike_line(tiles)
}

test "a refused click costs nothing, and leaves nothing to undo" {
  set_time_limit(120s)
  tab = open_tab("/")
  for (spot, reason) in [
    (25, "The open sea is too deep to build in."),
    (village, "High ground already holds the sea back, and can't be built on."),
  ] {
    use_tool(tab, "Dike", [spot])
    expect text_of(tab, "#hint") == reason
    expect text_of(tab, "#purse") == "ƒ60" and tab.is_disabled("Undo")
  }
}

test "the harvest adds up, and is paid" {
  set_time_limit(120s)
  tab = open_game([first_ring, first_mill])
  expect text_of(tab, "#harvest") == "Harvest ƒ48 · 10 decades left"
  use_tool(tab, "Ditch", [village + 2, village + 1])
  tab.click(pass)
  expect text_of(tab, "#year") == "1610" and text_of(tab, "#purse") == "ƒ{5 + 30 + 16}"
  expect tab.count(css(".tulips")) == 4 and tab.count(css(".cottage")) == 0

  tab.click(pass)
  expect tab.texts(css(".harvest li"))
    == ["Fishing ƒ30", "7 fields ƒ7", "3 tulip beds ƒ6", "6 cottages ƒ18"]
  expect text_of(tab, "#harvest") == "Harvest ƒ61 · 8 decades left"
  expect tab.count(css(".tulips")) == 3 and tab.count(css(".cottage")) == 6
}

test "the game and its ending fit a phone" {
  set_time_limit(120s)
  tab = open_game(sample_game.moves[..sample_game.moves.size - 1], rules: :calm)
  tab.resize(360, 740)
  expect not tab.overflows_horizontally(css("html"))
  tab.click(pass)
  expect tab.is_visible("Watch it grow") and not tab.overflows_horizontally(css("html"))
}

test "a ring is drawn unbroken under its mill, and only a joined ditch is drawn running" {
  tab = open_game([
    first_ring,
    first_mill,
    :work(:ditch, [village + 2]),
    :work(:ditch, [village - 2]),
  ])
  curves = tab.attribute(css(".dike-road"), "d")?.bytes.count(c => c == 'Q')
  expect curves == 18
  expect tab.attribute(css(".stagnant"), "d") == "M480.0 360.5h0"
  expect tab.count(css(".current")) == 2
}

test "pressing things at random breaks nothing" {
  set_time_limit(120s)
  tab = if each(true, false) {
    open_game([first_ring, first_mill], rules: :calm)
  } else {
    open_farm()
  }

  tab.run_random_steps(40)
  expect tab.count(css("#rank")) == 1
}
