import test_tabs { css, open_tab }

test "the first visit shows the sample's dogs" with test_tabs {
  tab = open_tab("/")
  expect tab.count(css(".portrait")) == 16 and tab.is_visible("Milanesa")
}
