import test_tabs { css, open_tab }

with test_tabs

test "the chart shows every district, ferry and depot" {
  tab = open_tab("/")
  expect tab.count(css(".district")) == 17
  expect tab.count(css(".ferry")) == 10
  expect tab.count(css(".depot")) == 8
}
