import random
import test_tabs { BrowserTab, css, wait }
import ../picture/layout
import ../player {
  first_mill, first_ring, marked, open_farm, open_game, pass, patchwork, record_of, text_of,
  use_tool, year_acres_and_purse,
}
import ../rules/coast { village }
import ../rules/flow { basin_of }
import ../rules/game { Move }
import ../rules/grid { Spot, ring_around }
import ../rules/sample_game
import ../rules/water { Water }

with test_tabs

test "the last decade ends with a map whose rings appear in the order that they were won" {
  tab = open_game(sample_game.moves[..sample_game.moves.size - 1], rules: :calm)
  expect text_of(tab, "#goal") == "A golden republic takes a harvest of ƒ340."
  tab.click(pass)
  expect text_of(tab, "#rank") == "A small country"
  expect text_of(tab, "#verdict")
    == "You won 177 acres from the sea, in 7 rings. The last harvest was ƒ294."
  expect tab.texts(css(".rings li")) == [
    "1 Oudeland 1600 18 acres",
    "2 Purmer 1620 12 acres",
    "3 Wormer 1630 27 acres",
    "4 Schermer 1640 21 acres",
    "5 Starnmeer 1660 58 acres",
    "6 Wieringen 1670 31 acres",
    "7 Koegras 1680 10 acres",
  ]

  expect text_of(tab, ".ring-label") == "1 Oudeland 1600"
  wait(2s)
  expect text_of(tab, ".ring-label") == "1 Oudeland 1600 | 2 Purmer 1620"
  wait(8s)
  expect tab.count(css(".lands .ring")) == 7 and tab.count(css(".atlas .mill")) == 16

  // The oldest color is on the land around the village.
  oldest = grid.spots_where(spot => grid.distance(spot, village) is 1 | 2)
  expect tab.attribute(css(".lands .ring-0"), "d") == layout.outline(oldest)
}

test "every ring is drawn on the land that was won in its decade, with its number on it" {
  tab = open_game(sample_game.moves, rules: :calm)
  tab.type("Decade", "9")
  water = Water(record_of(sample_game.moves, rules: :calm).replay().tiles)
  expect text_of(tab, ".ring-label .order") == "1 | 2 | 3 | 4 | 5 | 5 | 6 | 7"
  labels = marked(tab, "ring-label")
  for i, decade in [0, 2, 3, 4, 6, 6, 7, 8] {
    won = water.drained().filter(spot => water.tiles[spot].won_in == decade)
    expect tab.attribute(css(".lands .ring-{decade}"), "d") == layout.outline(won)
    expect won.has(labels[i])
  }
}

// Whether any label touches another, or the church.
fn do_labels_overlap(tab: BrowserTab) -> Bool {
  boxes = tab.bounding_boxes(css(".ring-label")) + [tab.bounding_box(css(".church"))]
  boxes.any(box => boxes.count(other => other.overlaps(box)) > 1)
}

test "the fifth ring has its name in the southern polder, and its number in the western one too" {
  tab = open_game(sample_game.moves, rules: :calm)
  tab.type("Decade", "9")
  tiles = record_of(sample_game.moves, rules: :calm).replay().tiles
  expect tab.texts(css(".ring-label"))[4..6] == ["5 Starnmeer 1660", "5"]
  expect marked(tab, "ring-label")[4..6].map(spot => basin_of(tiles, spot).size) == [40, 18]
}

test "a ring that a later dike cuts in two is numbered on both sides" {
  across = Move.work(:dike, [village - 2, village - 1, village + 1, village + 2])
  mills = Move.work(:mill, [village - 71, village + 71])
  tab = open_game(
    List.filled(8, Move.wait) + [first_ring, mills, :wait, across, :wait],
    rules: :calm,
  )
  tab.type("Decade", "9")
  expect text_of(tab, ".ring-label") == "1 Koegras 1680 | 1" and not do_labels_overlap(tab)
  expect marked(tab, "ring-label").map(spot => spot < village) == [true, false]
}

test "the church stands on the village's tile, and all seven names find room around it" {
  tab = open_game(sample_game.moves, rules: :calm)
  tab.type("Decade", "9")
  expect marked(tab, "church") == [village] and not do_labels_overlap(tab)
  expect tab.texts(css(".ring-label .name")) == tab.texts(css(".rings i"))
}

test "small rings that lie side by side have labels that can be read" {
  tab = open_game(patchwork(), rules: :calm)
  tab.type("Decade", "9")
  expect text_of(tab, ".ring-label .order") == "1 | 2 | 3" and not do_labels_overlap(tab)
}

test "every ring is numbered, and no label touches another, wherever the rings lie" {
  set_time_limit(120s)
  var rng = random.new(each(0..8))
  var fields = [-48, -47, -46, -25, -22, -2, 23, 24, 25, 47, 48].map(step => Spot(village + step))
  rng.shuffle(edit fields)
  tab = open_game(patchwork(dikes: fields[..1 + rng.below(4)]), rules: :calm)
  tab.type("Decade", "9")
  expect tab.texts(css(".ring-label .order")) == tab.texts(css(".rings b"))
  expect tab.count(css(".ring-label")) > 1 and not do_labels_overlap(tab)
}

test "Tab picks a ring out on the map" {
  tab = open_game(patchwork(), rules: :calm)
  wait(10s)
  tab.press("tab")
  expect tab.count(css(".lands .dimmed")) == 2
}

fn undimmed_rings(tab: BrowserTab) -> List<Int> {
  decades = List.filled_by(10, decade => decade)
  decades.filter(decade => tab.count(css(".lands .ring-{decade}:not(.dimmed)")) == 1)
}

test "the pointer and the keyboard each pick out every ring in turn, and then let go" {
  set_time_limit(120s)
  has_pointer = each(true, false)
  tab = open_game(sample_game.moves, rules: :calm)
  wait(10s)
  decades: List<Int> = [0, 2, 3, 4, 6, 7, 8]
  for decade in decades {
    if has_pointer { tab.hover(css(".rings .ring-{decade}")) } else { tab.press("tab") }
    expect undimmed_rings(tab) == [decade]
  }

  if has_pointer { tab.hover("Try a new coast") } else { tab.press("tab") }
  expect undimmed_rings(tab) == decades
}

test "the slider stops the playback, and shows the fields as they were" {
  tab = open_game(sample_game.moves, rules: :calm)
  tab.click("Fields")
  tab.type("Decade", "2")
  wait(5s)
  expect text_of(tab, "#decade") == "1620s" and tab.count(css(".plot.shown")) == 30
}

test "a country that's left to sink ends with nothing, and can be tried again" {
  tab = open_game([first_ring, first_mill] + List.filled(10, Move.wait), rules: :calm)
  expect text_of(tab, "#rank") == "A fishing village" and tab.count(css(".rings li")) == 0
  expect tab.has_text(css("#verdict"), "the sea has every acre")
  tab.click("Same coast again")
  expect text_of(tab, "#year") == "1600" and text_of(tab, "#purse") == "ƒ60"

  first_coast = tab.attribute(css(".shoal.depth-1"), "d")
  tab.click("Undo")
  tab.click("Try a new coast")
  expect tab.attribute(css(".shoal.depth-1"), "d") != first_coast
}

test "a game that was undone back into the last one's ending can be redone" {
  tab = open_game(List.filled(10, Move.wait))
  for button in ["Same coast again", pass, "Undo", "Undo", "Redo", "Redo"] { tab.click(button) }

  expect text_of(tab, "#year") == "1610"
}

// Takes the farm through its first storm to 1690, behind a ring of stone and a longer chain.
fn play_farm_to_1690() -> BrowserTab {
  tab = open_farm()
  for button in [pass, "Let it flood"] { tab.click(button) }
  for tool in ["Dike", "Stone"] { use_tool(tab, tool, ring_around(village, 3)) }
  for spot in [village - 23, village - 1] { use_tool(tab, "Ditch", [spot]) }
  for spot in [village - 24, village + 23] { use_tool(tab, "Mill", [spot]) }
  expect text_of(tab, "#purse") == "ƒ50"
  for _ in 0..5 { tab.click(pass) }
  tab
}

test "a farm that was flooded and won back ends as one ring, and its playback shows the flood" {
  set_time_limit(120s)
  tab = play_farm_to_1690()
  expect year_acres_and_purse(tab) == "1690 | ƒ316 | 18"
  expect text_of(tab, "#advice") == "The last ten years"
  tab.click(pass)
  expect text_of(tab, "#rank") == "A farm"
  expect text_of(tab, "#verdict")
    == "You won 18 acres from the sea, in 1 ring. The last harvest was ƒ57."

  tab.type("Decade", "3")
  expect text_of(tab, "#decade") == "1630s" and tab.count(css(".lands .ring")) == 1
  tab.click("Fields")
  expect tab.count(css(".plot.shown")) == 0

  tab.set_frame_rate(1)
  tab.click("Watch it grow")
  expect text_of(tab, "#decade") == "1600s"
  wait(10s)
  expect text_of(tab, "#decade") == "1690s" and tab.count(css(".plot.shown")) == 18
}
