import test_tabs { BrowserTab, css, open_tab }
import ../player {
  acres_and_purse, first_mill, first_ring, open_farm, open_game, pass, text_of, use_tool,
  west_corner,
}
import ../rules/coast { village }
import ../rules/game { Move }
import ../rules/grid { ring_around }

with test_tabs

test "the reeve asks for a mill, and says when it's in the wrong place" {
  set_time_limit(120s)
  tab = open_tab("/")
  use_tool(tab, "Dike", ring_around(village, 3))
  expect text_of(tab, "#purse") == "ƒ24" and text_of(tab, "#advice") == "Now lift the water out"
  use_tool(tab, "Mill", [village + 1])
  expect acres_and_purse(tab) == "0 ƒ9" and text_of(tab, "#advice") == "A mill is standing idle"
  use_tool(tab, "Remove", [village + 1])
  use_tool(tab, "Mill", [village + 3])
  expect acres_and_purse(tab) == "18 ƒ9"
  tab.click(pass)
  expect text_of(tab, "#purse") == "ƒ57"
}

test "he warns of the sea that's in the fields, and of the storm once it's out again" {
  set_time_limit(120s)
  tab = open_farm()
  use_tool(tab, "Remove", [west_corner])
  tab.click("Let it flood")
  expect acres_and_purse(tab) == "0 ƒ150" and text_of(tab, "#advice") == "The sea is in your fields"
  use_tool(tab, "Dike", [west_corner])
  expect acres_and_purse(tab) == "18 ƒ148"
  expect text_of(tab, "#advice") == "The storm would drown 18 acres"
}

// The dotted ring but for its west corner, and a mill.
const ring_with_a_gap: List<Move> = [
  :work(:dike, ring_around(village, 3).filter(spot => spot != village - 3)),
  first_mill,
]

fn advice_and_dotted_lines(tab: BrowserTab) -> (Text, Int) {
  (text_of(tab, "#advice"), tab.count(css(".suggestion")))
}

test "the reeve asks for the first ring's last dike, though there's no money for a mill" {
  set_time_limit(120s)
  tab = open_game(ring_with_a_gap)
  expect text_of(tab, "#purse") == "ƒ11"
  expect advice_and_dotted_lines(tab) == ("Close a ring of dikes", 1)
  use_tool(tab, "Dike", [village - 3])
  expect acres_and_purse(tab) == "18 ƒ9"
  expect advice_and_dotted_lines(tab) == ("Wait for the harvest", 0)
  tab.click(pass)
  expect text_of(tab, "#purse") == "ƒ57"
}

test "he goes on asking for it until no dike can be paid for" {
  set_time_limit(120s)
  tab = open_game(ring_with_a_gap)
  use_tool(tab, "Ditch", ring_around(village, 2)[..4])
  expect text_of(tab, "#purse") == "ƒ3"
  expect advice_and_dotted_lines(tab) == ("Close a ring of dikes", 1)
  use_tool(tab, "Ditch", [village - 1])
  expect text_of(tab, "#purse") == "ƒ1"
  expect advice_and_dotted_lines(tab) == ("Wait for the harvest", 0)
}

test "old fields are marked, then sink, and doing as the reeve says brings them back" {
  set_time_limit(120s)
  tab = open_game([first_ring, first_mill, :wait])
  expect tab.count(css(".sinking")) == 0
  tab.click(pass)
  expect text_of(tab, "#advice") == "18 acres about to sink" and tab.count(css(".sinking")) == 18
  tab.click(pass)
  expect text_of(tab, "#advice") == "18 acres sank under water" and text_of(tab, "#acres") == "0"
  expect tab.count(css(".awash")) == 6

  use_tool(tab, "Ditch", [village + 3, village + 2])
  use_tool(tab, "Mill", [village + 1])
  expect text_of(tab, "#acres") == "18" and text_of(tab, ".number .lift") == "2 | 1"
  expect tab.count(css(".awash")) == 0
}
