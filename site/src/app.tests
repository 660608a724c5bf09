import test_tabs { css, open_tab }

with test_tabs

test "each tab opens its own sheet" {
  tab = open_tab("/")
  expect tab.texts(css(".brief h2")) == ["The Chapel of St Swithin"]
  tab.click("Sheet 3")
  expect tab.texts(css(".brief h2")) == ["Much Dripping Abbey"]
}
