// Whole storms, as the player meets them.
import json
import test_tabs { BrowserTab, css, wait }
import ./player {
  dikes_drawn, farm, first_ring, marked, open_game, placed, text_of, use_tool, year_acres_and_purse,
}
import ./rules/coast { village }
import ./rules/game { Move }
import ./rules/grid { Spot, distance, spots_where }
import ./rules/record { Record }
import ./rules/sample_game

with test_tabs

const first_fields = spots_where(spot => distance(spot, village) is 1 | 2)
const west_corner: Spot = village - 3

// The ring's two western sides, less the dike south of the corner, which a dune shelters.
const western_dikes: List<Spot> = [175, 198, 221, west_corner, 292, 316]

const pass = "Let ten years pass"

fn open_farm(more: List<Move> = []) -> BrowserTab { open_game(farm + more, rules: :stormy) }

test "the first storm is asked about, floods the farm on a yes, and can be undone" {
  tab = open_farm()
  expect year_acres_and_purse(tab) == "1630 | ƒ150 | 18"
  expect text_of(tab, "#harvest") == "Harvest ƒ30 · 7 decades left"
  expect tab.texts(css(".harvest b")) == ["ƒ30", "ƒ0", "ƒ0", "ƒ0"]
  expect text_of(tab, "#rank") == "A fishing village"

  for button in [pass, "Redo"] {
    for _ in 0..3 { tab.click(button) }
    expect text_of(tab, "#warning")
      == "The storm would break 6 dikes. The sea would flood the 24 marked tiles."
    expect marked(tab, "would-flood") == (first_fields + western_dikes).sorted()
    expect year_acres_and_purse(tab) == "1630 | ƒ150 | 18" and tab.is_focused("Leave it")
    tab.click("Leave it")
    expect year_acres_and_purse(tab) == "1630 | ƒ150 | 18" and marked(tab, "would-flood") == []

    for press in [button, "Let it flood"] { tab.click(press) }
    expect year_acres_and_purse(tab) == "1640 | ƒ180 | 0" and dikes_drawn(tab) == 12
    tab.click("Undo")
    expect year_acres_and_purse(tab) == "1630 | ƒ150 | 18" and dikes_drawn(tab) == 18
  }
}

test "the second storm leaves a mill standing where its dike was" {
  tab = open_farm([:wait, first_ring])
  expect year_acres_and_purse(tab) == "1640 | ƒ168 | 18"
  for _ in 0..2 { tab.click(pass) }
  expect text_of(tab, "#year") == "1660" and marked(tab, "sinking") == []
  tab.click(pass)
  expect text_of(tab, "#warning")
    == "The storm would break 7 dikes. The sea would flood the 25 marked tiles."
  tab.click("Let it flood")
  expect year_acres_and_purse(tab) == "1670 | ƒ294 | 0" and placed(tab, "figure").has(village + 3)
  expect saved_game(tab).replay().tiles[village + 3].work == :mill
}

fn saved_game(tab: BrowserTab) -> Record {
  json.try_decode<Record>(tab.stored(:local, "game") else "") else panic("nothing is saved")
}

test "an inner ring holds when the outer one breaks, and what drowned isn't won" {
  tab = open_game(sample_game.moves[..18], rules: :stormy)
  expect year_acres_and_purse(tab) == "1630 | ƒ15 | 57"
  expect text_of(tab, "#harvest") == "Harvest ƒ61 · 7 decades left"
  tab.click(pass)
  expect text_of(tab, "#warning")
    == "The storm would break 8 dikes. The sea would flood the 47 marked tiles."
  tab.click("Let it flood")
  expect year_acres_and_purse(tab) == "1640 | ƒ76 | 18"
    and placed(tab, "plot.shown") == first_fields

  tiles = saved_game(tab).replay().tiles
  expect grid.ring_around(village, 3).all(spot => tiles[spot].work.is_dike)
  expect tiles.count(tile => tile.won_in == 3) == 0
}

test "a yes lets no storm into a game that another tab has changed" {
  tab = open_farm()
  tab.click(pass)
  changed = Record { seed: 1, moves: farm + [Move.work(:dike, [village + 9])], rules: :stormy }
  is_heard = each(true, false)
  tab.store(:local, "game", json.encode(changed), is_heard: is_heard)
  if not is_heard { tab.click("Let it flood") }
  expect saved_game(tab) == changed and not tab.is_visible("Let it flood")
  expect text_of(tab, "#year") == "1630" and text_of(tab, "#acres") == "18"
}

test "years that looked harmless bring no storm to fields that another tab has drained" {
  wet: List<Move> = [first_ring, :wait, :wait, :wait]
  tab = open_game(wet, rules: :stormy)
  drained = Record { seed: 1, moves: wet + [player.first_mill], rules: :stormy }
  tab.store(:local, "game", json.encode(drained), is_heard: false)
  tab.click(pass)
  expect saved_game(tab) == drained and text_of(tab, "#acres") == "18"
}

test "the storm's question and a tool's take each other's place, and a yes answers the last" {
  set_time_limit(120s)
  tab = open_farm()
  use_tool(tab, "Remove", [west_corner])
  tab.click(pass)
  expect tab.count(css(".would-flood")) == 24 and tab.is_focused("Leave it")
  use_tool(tab, "Remove", [west_corner])
  expect tab.count(css(".would-flood")) == 19
  tab.click("Let it flood")
  expect year_acres_and_purse(tab) == "1630 | ƒ150 | 0"
}

test "pressing again in the same place is no yes, and the marks come into view on any screen" {
  set_time_limit(120s)
  (width, height) = each((1280, 720), (360, 740), (844, 390))
  tab = open_farm()
  tab.resize(width, height)
  tab.scroll_by(css("html"), 0.0, 2000.0)
  tab.point_at(css(".next"), each(20.0, 250.0), 20.0)
  for pause in [100ms, 1s] {
    tab.pointer_down()
    tab.pointer_up()
    wait(pause)
  }

  expect year_acres_and_purse(tab) == "1630 | ƒ150 | 18"
  for box in tab.bounding_boxes(css(".would-flood, .question")) {
    expect 0.0 <= box.y < box.y + box.height <= F64(height)
  }
}
