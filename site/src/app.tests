import test_tabs { css, open_tab }

with test_tabs

test "the page opens with a hundred sprinkles on twenty doughnuts" {
  tab = open_tab("/")
  expect tab.count(css(".doughnut")) == 20
  expect tab.count(css(".doughnut .sprinkle")) == 100
}
