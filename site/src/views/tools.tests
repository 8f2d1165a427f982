import test_tabs { css }
import ../player { open_farm }

with test_tabs

test "all six tools fit a phone, side by side" {
  set_time_limit(120s)
  (width, height) = each((320, 640), (360, 740), (667, 375), (844, 390))
  tab = open_farm()
  tab.resize(width, height)
  tools = tab.bounding_boxes(css(".tool"))
  expect tools.size == 6 and not tab.overflows_horizontally(css("html"))
  for i, label in tab.bounding_boxes(css(".tool span")) {
    expect tools[i].y == tools[0].y and tools[i].width >= 44.0
    expect tools[i].x <= label.x and label.x + label.width <= tools[i].x + tools[i].width
  }
}
