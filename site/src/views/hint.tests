import test_tabs { css, wait }
import ../player { acres_and_purse, close_ring_under_mill }

with test_tabs

test "a double click on an answer builds nothing, though the map scrolls back under it" {
  set_time_limit(120s)
  (answer, expected) = each(("Leave it", "18 ƒ9"), ("Let it flood", "0 ƒ45"))
  tab = close_ring_under_mill()
  tab.resize(844, 390)
  tab.set_frame_rate(4)
  tab.click("Undo")
  tab.scroll_by(css(".tools"), 0.0, 250.0)
  wait(1s)
  tab.double_click(answer)
  expect tab.bounding_box(css("#frame")).y == 0.0
  expect acres_and_purse(tab) == expected and tab.count(css(".question")) == 0
}
