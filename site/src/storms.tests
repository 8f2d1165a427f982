// Whole storms, as the player meets them.
import json
import test_tabs { BrowserTab, css, open_tab, wait }
import ./player {
  dikes_drawn, farm, first_fields, first_mill, first_ring, hold, marked, northeastern_dikes,
  open_farm, open_game, pass, placed, record_of, save_elsewhere, saved_game, text_of, use_tool,
  west_corner, western_dikes, year_acres_and_purse,
}
import ./rules/coast { village }
import ./rules/farming
import ./rules/game { Move }
import ./rules/grid { Spot }
import ./rules/record
import ./rules/sample_game
import ./rules/water { Water }

with test_tabs

// The dikes that are picked out, and the tiles of the forecast.
fn forecast(tab: BrowserTab) -> (List<Spot>, List<Spot>) {
  (marked(tab, "would-break"), marked(tab, "forecast"))
}

const nothing: (List<Spot>, List<Spot>) = ([], [])

test "the page names the next storm in every decade" {
  tab = open_tab("/")
  for storm in [
    "1630s, from the west.",
    "1660s, from the northeast.",
    "1690s, from the northwest and the southwest.",
  ] {
    for _ in 0..(if storm.starts_with("1630") { 3 } else { 2 }) {
      expect text_of(tab, "#weather") == "Next storm: {storm}"
      tab.click(pass)
    }

    expect text_of(tab, "#weather") == "Storm this turn: {storm}"
    tab.click(pass)
  }

  expect tab.count(css("#weather")) == 0
}

test "before a storm's turn, only Stone picks out the dikes that it would break" {
  tab = open_game([first_ring, first_mill])
  expect text_of(tab, "#weather") == "Next storm: 1630s, from the west. It would break 6 dikes."
  expect forecast(tab) == nothing and text_of(tab, "#advice") == "Wait for the harvest"
  tab.click("Stone")
  expect forecast(tab) == (western_dikes, [])
}

test "in its turn the forecast shows with any tool, and hides during any flood question" {
  set_time_limit(120s)
  tab = open_farm()
  expect text_of(tab, "#advice") == "The storm would drown 18 acres"
  for tool in ["Ditch", "Mill", "Remove", "Look", "Stone", "Dike"] {
    tab.click(tool)
    expect forecast(tab) == (western_dikes, (first_fields + western_dikes).sorted())
    expect marked(tab, "would-flood") == []
    tab.click(pass)
    expect forecast(tab) == nothing
  }

  for key in ["4", "left", "left", "left", "enter"] { tab.press_in(css("#board"), key) }
  expect tab.count(css(".would-flood")) == 19 and forecast(tab) == nothing
  tab.click("Leave it")
  expect tab.count(css(".forecast")) == 24
}

test "the first storm is asked about, floods the farm on a yes, and can be undone" {
  set_time_limit(120s)
  tab = open_farm()
  expect year_acres_and_purse(tab) == "1630 | ƒ150 | 18"
  expect text_of(tab, "#harvest") == "Harvest ƒ30 · 7 decades left"
  expect tab.texts(css(".harvest b")) == ["ƒ30", "ƒ0", "ƒ0", "ƒ0"]
  expect text_of(tab, "#rank") == "A fishing village"

  for button in [pass, "Redo"] {
    for _ in 0..3 { tab.click(button) }
    expect text_of(tab, "#warning")
      == "The storm would break 6 dikes. The sea would flood the 24 marked tiles."
    expect marked(tab, "would-flood") == (first_fields + western_dikes).sorted()
    expect year_acres_and_purse(tab) == "1630 | ƒ150 | 18" and tab.is_focused("Leave it")
    tab.click("Leave it")
    expect year_acres_and_purse(tab) == "1630 | ƒ150 | 18" and marked(tab, "would-flood") == []

    for press in [button, "Let it flood"] { tab.click(press) }
    expect year_acres_and_purse(tab) == "1640 | ƒ180 | 0" and dikes_drawn(tab) == 12
    tab.click("Undo")
    expect year_acres_and_purse(tab) == "1630 | ƒ150 | 18" and dikes_drawn(tab) == 18
  }
}

test "the second storm leaves a mill standing where its dike was" {
  tab = open_farm([:wait, first_ring])
  expect year_acres_and_purse(tab) == "1640 | ƒ174 | 18"
  for _ in 0..2 { tab.click(pass) }
  expect text_of(tab, "#year") == "1660" and marked(tab, "sinking") == []
  expect forecast(tab) == (northeastern_dikes, (first_fields + northeastern_dikes).sorted())
  tab.click(pass)
  expect text_of(tab, "#warning")
    == "The storm would break 7 dikes. The sea would flood the 25 marked tiles."
  tab.click("Let it flood")
  expect year_acres_and_purse(tab) == "1670 | ƒ300 | 0" and placed(tab, "figure").has(village + 3)
  expect saved_game(tab)?.replay().tiles[village + 3].work == :mill
}

test "an inner ring holds when the outer one breaks, and what drowned isn't won" {
  tab = open_game(sample_game.moves[..18])
  expect year_acres_and_purse(tab) == "1630 | ƒ15 | 57"
  expect text_of(tab, "#harvest") == "Harvest ƒ61 · 7 decades left"
  expect text_of(tab, "#advice") == "The storm would drown 39 acres"
  expect tab.count(css(".would-break")) == 8 and tab.count(css(".forecast")) == 47
  tab.click(pass)
  expect text_of(tab, "#warning")
    == "The storm would break 8 dikes. The sea would flood the 47 marked tiles."
  tab.click("Let it flood")
  expect year_acres_and_purse(tab) == "1640 | ƒ76 | 18"
    and placed(tab, "plot.shown") == first_fields

  tiles = saved_game(tab)?.replay().tiles else panic("nothing is saved")
  expect grid.ring_around(village, 3).all(spot => tiles[spot].work.is_dike)
  expect tiles.count(tile => tile.won_in == 3) == 0
}

test "a yes lets no storm into a game that another tab has changed" {
  tab = open_farm()
  tab.click(pass)
  changed = record_of(farm + [Move.work(:dike, [village + 9])])

  is_heard = each(true, false)
  save_elsewhere(tab, changed, is_heard: is_heard)
  if not is_heard { tab.click("Let it flood") }
  expect saved_game(tab) == changed and not tab.is_visible("Let it flood")
  expect text_of(tab, "#year") == "1630" and text_of(tab, "#acres") == "18"
}

test "years that looked harmless bring no storm to fields that another tab has drained" {
  wet: List<Move> = [first_ring, :wait, :wait, :wait]
  tab = open_game(wet)
  drained = record_of(wet + [first_mill])
  save_elsewhere(tab, drained, is_heard: false)
  tab.click(pass)
  expect saved_game(tab) == drained and text_of(tab, "#acres") == "18"
}

test "the storm's question and a tool's take each other's place, and a yes answers the last" {
  set_time_limit(120s)
  tab = open_farm()
  use_tool(tab, "Remove", [west_corner])
  tab.click(pass)
  expect tab.count(css(".would-flood")) == 24 and tab.is_focused("Leave it")
  use_tool(tab, "Remove", [west_corner])
  expect tab.count(css(".would-flood")) == 19
  tab.click("Let it flood")
  expect year_acres_and_purse(tab) == "1630 | ƒ150 | 0"
}

test "pressing again in the same place is no yes, and the marks come into view on any screen" {
  set_time_limit(120s)
  (width, height) = each((1280, 720), (360, 740), (844, 390))
  tab = open_farm()
  tab.resize(width, height)
  tab.scroll_by(css("html"), 0.0, 2000.0)
  tab.point_at(css(".next"), each(20.0, 250.0), 20.0)
  for pause in [100ms, 1s] {
    tab.pointer_down()
    tab.pointer_up()
    wait(pause)
  }

  expect year_acres_and_purse(tab) == "1630 | ƒ150 | 18"
  for box in tab.bounding_boxes(css(".would-flood, .question")) {
    expect 0.0 <= box.y < box.y + box.height <= F64(height)
  }
}

const face_the_west = Move.work(:stone, western_dikes)

test "Stone is dragged like a dike, and a faced ring stands the storm" {
  set_time_limit(120s)
  tab = open_farm()
  tab.press("6")
  hold(tab, [175, west_corner])
  expect text_of(tab, "#hint") == "Stone on 4 dikes for ƒ20."
  tab.pointer_up()
  use_tool(tab, "Stone", [292, 316])
  expect marked(tab, "faced") == western_dikes and text_of(tab, "#purse") == "ƒ120"
  expect text_of(tab, "#harvest") == "Harvest ƒ61 · 7 decades left" and forecast(tab) == nothing

  use_tool(tab, "Stone", [175, west_corner])
  expect text_of(tab, "#purse") == "ƒ120"
  expect text_of(tab, "#hint") == "A dike that's faced already needs no more."
  tab.click(pass)
  expect year_acres_and_purse(tab) == "1640 | ƒ181 | 18"
  tab.reload()
  expect year_acres_and_purse(tab) == "1640 | ƒ181 | 18" and marked(tab, "faced") == western_dikes
}

test "the hint gives every reason why Stone skips a tile" {
  set_time_limit(120s)
  tab = open_game([first_ring, :work(:stone, [175, 176, 177])])
  tab.click("Stone")
  hold(tab, [174, 178, 250])
  expect text_of(tab, "#hint")
    == "Stone on 1 dike for ƒ5. Only a dike can be faced. A dike that's faced already needs no more. "
      + "Your purse runs out at a tile that costs ƒ5."
  tab.pointer_up()
  expect text_of(tab, "#purse") == "ƒ4" and marked(tab, "faced") == [175, 176, 177, 178]
}

test "a faced dike that's removed and built again has lost its stone" {
  tab = open_farm([face_the_west, :work(:remove, [west_corner]), :work(:dike, [west_corner])])
  tab.click(pass)
  expect text_of(tab, "#purse") == "ƒ118"
  expect text_of(tab, "#warning")
    == "The storm would break 1 dike. The sea would flood the 19 marked tiles."
}

fn open_farm_with_breakwater(tiles_west: Int) -> BrowserTab {
  open_farm([
    :work(:stone, western_dikes.filter(spot => spot != west_corner)),
    :work(:dike, [village - tiles_west]),
  ])
}

test "a dike three tiles upwind is lost in the corner's place, with no question" {
  tab = open_farm_with_breakwater(6)
  expect text_of(tab, "#purse") == "ƒ123" and forecast(tab) == ([village - 6], [village - 6])
  expect text_of(tab, "#advice") == "Win another ring"
  tab.click(pass)
  expect year_acres_and_purse(tab) == "1640 | ƒ184 | 18" and dikes_drawn(tab) == 18
}

test "a dike four tiles upwind shelters nothing" {
  tab = open_farm_with_breakwater(7)
  tab.click(pass)
  expect text_of(tab, "#warning")
    == "The storm would break 2 dikes. The sea would flood the 20 marked tiles."
  tab.click("Let it flood")
  expect year_acres_and_purse(tab) == "1640 | ƒ153 | 0"
}

test "fields that stand the storm get their arrows, and sink with no question" {
  tab = open_farm([:wait, first_ring, :wait, :wait, :work(:stone, northeastern_dikes)])
  expect text_of(tab, "#purse") == "ƒ235" and marked(tab, "sinking") == first_fields
  expect forecast(tab) == nothing
  tab.click(pass)
  expect year_acres_and_purse(tab) == "1670 | ƒ296 | 0"
}

const longer_chain: List<Move> = [
  :work(:ditch, [village - 23]),
  :work(:mill, [village - 24]),
  :work(:ditch, [village - 1]),
  :work(:mill, [village + 23]),
]

// The farm in 1690, with two storms behind it.
const old_farm: List<Move> = [face_the_west, Move.wait]
  + longer_chain
  + [Move.wait, Move.wait, Move.work(:stone, northeastern_dikes), Move.wait, Move.wait, Move.wait]

test "the last storm decides the last harvest" {
  set_time_limit(120s)
  early = open_farm([face_the_west, Move.wait] + longer_chain)
  expect text_of(early, "#purse") == "ƒ147"
  for _ in 0..2 { early.click(pass) }
  expect marked(early, "would-break") == northeastern_dikes[1..]

  tab = open_farm(old_farm)
  expect year_acres_and_purse(tab) == "1690 | ƒ402 | 18"
  tab.click(pass)
  expect text_of(tab, "#warning")
    == "The storm would break 4 dikes. The sea would flood the 22 marked tiles."
  at_risk = marked(tab, "would-flood").filter(spot => not first_fields.has(spot))
  tab.click("Let it flood")
  expect tab.count(css(".rings li")) == 0 and tab.is_focused(css("#rank"))
  expect saved_game(tab).map(saved => farming.harvest(Water(saved.during(9).tiles))) == 30
  expect text_of(tab, "#rank") == "A fishing village"

  faced = open_farm(old_farm + [Move.work(:stone, at_risk)])
  faced.click(pass)
  expect text_of(faced, "#verdict")
    == "You won 18 acres from the sea, in 1 ring. The last harvest was ƒ57."
}

// The first ring has sunk, and its second lift is through a pocket to the east that has no stone.
// A dune shelters all but the pocket's two northern dikes from the second storm.
const ring_and_pocket: List<Move> = [
  first_ring,
  first_mill,
  :wait,
  :wait,
  :wait,
  face_the_west,
  :work(:dike, grid.ring_around(village + 4, 1)),
  :work(:ditch, [village + 4]),
  :work(:mill, [village + 5]),
  :wait,
  :work(:ditch, [village + 2]),
  :work(:mill, [village + 1]),
  :wait,
  :wait,
  :work(:stone, northeastern_dikes),
]

test "a storm's question tells the sea from a lost chain too, and fits between the map and the tools" {
  set_time_limit(120s)
  tab = open_game(ring_and_pocket)
  tab.click(pass)
  expect text_of(tab, "#warning")
    == "The storm would break 2 dikes. The sea would flood 2 of the marked tiles, and the other 18 would lose their chain of mills."
  expect marked(tab, "would-flood:has(.wave)") == [227, 228]
    and marked(tab, "unchained") == first_fields
  for (width, height) in [(1280, 720), (960, 600), (844, 390), (640, 800), (360, 740), (320, 640)] {
    tab.resize(width, height)
    question = tab.bounding_box(css(".question"))
    expect not tab.bounding_boxes(css(".window, .tools")).any(box => box.overlaps(question))
    expect not tab.overflows_horizontally(css("html"))
  }
}
