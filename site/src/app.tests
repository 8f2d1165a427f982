import test_tabs { css, open_tab }

test "the picture shows a drained ring and its mill" with test_tabs {
  tab = open_tab("/")
  expect tab.count(css(".plot.shown")) == 18 and tab.texts(css(".lift")) == ["1"]
}
