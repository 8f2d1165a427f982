// Picking up after a storm, as the player does it.
import test_tabs { BrowserTab, css, wait }
import ./player {
  dikes_drawn, farm, first_ring, hold, marked, northeastern_dikes, open_farm, open_game,
  open_save_before_stumps, pass, placed, point_at, text_of, use_tool, west_corner, western_dikes,
  year_acres_and_purse,
}
import ./rules/coast { village }
import ./rules/game { Move }
import ./rules/grid { Spot, ring_around }
import ./rules/sample_game

with test_tabs

// The farm in 1640, and the same with its ring drawn again.
const flooded_farm: List<Move> = farm + [Move.wait]
const mended_farm: List<Move> = flooded_farm + [first_ring]

// The sample game in 1640, and what the storm has left of its outer ring.
const flooded_sample: List<Move> = sample_game.moves[..18] + [Move.wait]
const outer_stumps: List<Spot> = [78, 123, 146, 169, 192, 216, 240, 264]

fn stumps(tab: BrowserTab) -> List<Spot> { placed(tab, "stump") }

test "a storm's stumps outlast its wrecks, and come and go with Undo and Redo" {
  set_time_limit(120s)
  tab = open_farm()
  tab.set_frame_rate(1)
  for button in [pass, "Let it flood"] { tab.click(button) }
  expect year_acres_and_purse(tab) == "1640 | ƒ180 | 0" and dikes_drawn(tab) == 12
  expect stumps(tab) == western_dikes
  wait(1m)
  expect stumps(tab) == western_dikes and marked(tab, "wreck") == []

  tab.click("Undo")
  expect text_of(tab, "#year") == "1630" and stumps(tab) == []
  for button in ["Redo", "Let it flood"] { tab.click(button) }
  expect stumps(tab) == western_dikes
  tab.reload()
  expect stumps(tab) == western_dikes
}

test "drawing the ring again costs a guilder a stump, and undoing that brings them back" {
  set_time_limit(120s)
  tab = open_game(flooded_farm)
  hold(tab, ring_around(village, 3))
  expect text_of(tab, "#hint") == "6 dikes for ƒ6. 18 acres would drain."
  tab.pointer_up()
  expect year_acres_and_purse(tab) == "1640 | ƒ174 | 18" and stumps(tab) == []

  tab.click("Undo")
  expect text_of(tab, "#warning") == "The sea would flood the 24 marked tiles."
  tab.click("Let it flood")
  expect year_acres_and_purse(tab) == "1640 | ƒ180 | 0" and stumps(tab) == western_dikes
}

test "a dike that's removed leaves no stump, even if it stood on one" {
  set_time_limit(120s)
  tab = open_game(mended_farm)
  use_tool(tab, "Remove", [west_corner])
  tab.click("Let it flood")
  expect year_acres_and_purse(tab) == "1640 | ƒ174 | 0" and stumps(tab) == []
  use_tool(tab, "Dike", [west_corner])
  expect text_of(tab, "#purse") == "ƒ172"
}

test "a stump under a mill takes a dike, and stays if the mill is taken down instead" {
  set_time_limit(120s)
  tab = open_game(mended_farm)
  for button in [pass, pass, pass, "Let it flood"] { tab.click(button) }
  expect year_acres_and_purse(tab) == "1670 | ƒ300 | 0" and stumps(tab) == northeastern_dikes
  expect placed(tab, "figure:has(.mill)") == [village + 1, village + 3]

  use_tool(tab, "Dike", ring_around(village, 3))
  expect year_acres_and_purse(tab) == "1670 | ƒ293 | 18" and stumps(tab) == []
  expect dikes_drawn(tab) == 18 and placed(tab, "figure:has(.mill)") == [village + 1, village + 3]

  for button in ["Undo", "Let it flood"] { tab.click(button) }
  use_tool(tab, "Remove", [village + 3])
  expect text_of(tab, "#purse") == "ƒ315" and stumps(tab) == northeastern_dikes
  expect placed(tab, "figure:has(.mill)") == [village + 1]
}

test "a dike on a stump costs the same at any depth" {
  set_time_limit(120s)
  tab = open_game(sample_game.moves[..18])
  for button in [pass, "Let it flood"] { tab.click(button) }
  expect year_acres_and_purse(tab) == "1640 | ƒ76 | 18" and stumps(tab) == outer_stumps
  expect outer_stumps.map(spot => coast.generate(1)[spot].depth).sorted()
    == [1, 1, 2, 2, 2, 3, 3, 3]
  use_tool(tab, "Dike", outer_stumps[..1])
  use_tool(tab, "Dike", outer_stumps[1..])
  expect year_acres_and_purse(tab) == "1640 | ƒ68 | 57" and stumps(tab) == []
}

test "a ditch comes and goes on a stump, and Remove finds nothing on a bare one" {
  set_time_limit(120s)
  tab = open_game(flooded_farm)
  use_tool(tab, "Ditch", [west_corner])
  expect text_of(tab, "#purse") == "ƒ178" and stumps(tab) == western_dikes
  for _ in 0..2 {
    use_tool(tab, "Remove", [west_corner])
    expect text_of(tab, "#hint") == "There's nothing here to remove."
    expect text_of(tab, "#purse") == "ƒ178" and stumps(tab) == western_dikes
  }

  use_tool(tab, "Dike", [west_corner])
  expect text_of(tab, "#purse") == "ƒ177" and stumps(tab) == [175, 198, 221, 292, 316]
}

test "a stump shelters nothing until a dike is built on it" {
  set_time_limit(120s)
  (corner, breakwater) = (village - 3 * 23, village - 6 * 23)
  tab = open_farm([Move.work(:stone, western_dikes), Move.work(:dike, [breakwater])])
  tab.click(pass)
  expect year_acres_and_purse(tab) == "1640 | ƒ176 | 18" and stumps(tab) == [breakwater]
  tab.click("Stone")
  expect marked(tab, "would-break") == [176, 177, corner, 202, 226, 250]

  use_tool(tab, "Dike", [breakwater])
  tab.click("Stone")
  expect text_of(tab, "#purse") == "ƒ175"
  expect marked(tab, "would-break") == [breakwater, 176, 177, 202, 226, 250]
}

test "the last guilder buys the dike on a stump, past a tile that's too dear" {
  set_time_limit(120s)
  westernmost = 192
  tab = open_game(flooded_sample + [Move.work(:mill, [386, 388, 390, 392, 394])])
  expect text_of(tab, "#purse") == "ƒ1"
  hold(tab, [westernmost - 1, westernmost])
  expect text_of(tab, "#hint") == "1 dike for ƒ1. Your purse runs out at a tile that costs ƒ5."
  before = dikes_drawn(tab)
  tab.pointer_up()
  expect text_of(tab, "#purse") == "ƒ0" and dikes_drawn(tab) == before + 1
  expect stumps(tab) == outer_stumps.filter(spot => spot != westernmost)
}

const how_to_dike = "Drag across the map to raise a dike."

test "the hint on how to use Dike gives the price on a stump, while there is one" {
  set_time_limit(120s)
  tab = open_game(flooded_farm)
  expect text_of(tab, "#hint") == "{how_to_dike} A dike on a stump costs ƒ1."
  for tool in ["Ditch", "Mill", "Remove", "Look", "Stone"] {
    tab.click(tool)
    expect not tab.has_text(css("#hint"), "stump")
  }

  // There's nothing else to say of a dike that's there already.
  tab.click("Dike")
  point_at(tab, village + 3)
  expect text_of(tab, "#hint") == "{how_to_dike} A dike on a stump costs ƒ1."
  point_at(tab, west_corner)
  expect text_of(tab, "#hint") == "1 dike for ƒ1."
  use_tool(tab, "Dike", ring_around(village, 3))
  expect text_of(tab, "#hint") == how_to_dike
}

test "a game from before the stumps shows none, and offers none" {
  tab = open_save_before_stumps(flooded_farm)
  expect dikes_drawn(tab) == 12 and stumps(tab) == [] and text_of(tab, "#hint") == how_to_dike
}
