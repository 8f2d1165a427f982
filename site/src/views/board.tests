import test_tabs { css, wait }
import ../player {
  first_fields, first_mill, first_ring, marked, open_game, pass, placed, point_at, text_of,
  use_tool,
}
import ../rules/coast { village }
import ../rules/game { Move }

with test_tabs

test "the fields appear on the tiles that were marked to drain, and the mill where it was put" {
  set_time_limit(120s)
  tab = open_game([first_ring])
  tab.click("Mill")
  point_at(tab, village + 3)
  expect marked(tab, "would-drain") == first_fields
  use_tool(tab, "Mill", [village + 3])
  expect placed(tab, "plot.shown") == first_fields
  expect placed(tab, "figure") == [village, village + 3]
}

test "arrows are drawn on just the fields that then go under" {
  set_time_limit(120s)

  // The northern half is drained ten years before the southern.
  across = Move.work(:dike, [village - 2, village - 1, village + 1, village + 2])
  (north, south) = (Move.work(:mill, [village - 71]), Move.work(:mill, [village + 71]))
  tab = open_game([first_ring, across, north, :wait, south, :wait], rules: :calm)
  expect text_of(tab, "#acres") == "14" and marked(tab, "sinking") == first_fields[..7]
  tab.click(pass)
  expect placed(tab, "plot.drowned") == first_fields[..7]
  expect placed(tab, "plot.shown") == first_fields[11..]
  expect marked(tab, "sinking") == first_fields[11..]
}

test "the hint says why a tool can't be used" {
  set_time_limit(120s)
  tab = open_game([first_ring, first_mill])
  use_tool(tab, "Mill", [village + 2])
  expect text_of(tab, "#hint")
    == "Mills side by side steal each other's wind. Leave room for a ditch."
  use_tool(tab, "Ditch", [village - 3])
  expect text_of(tab, "#hint")
    == "A ditch can't cut a dike. Put a mill on the dike to carry the water over."
  expect tab.is_disabled("Undo")
}

test "a right click builds nothing, where a plain one builds a dike" {
  set_time_limit(120s)
  tab = open_game([])
  point_at(tab, village - 1)
  tab.right_click(css("#board"))
  expect marked(tab, "cursor") == [village - 1]
  expect text_of(tab, "#purse") == "ƒ60" and tab.is_disabled("Undo")
  tab.pointer_down()
  tab.pointer_up()
  expect text_of(tab, "#purse") == "ƒ58"
}
