import test_tabs { css, open_tab }

test "the gym is packed with copies of the example" with test_tabs {
  tab = open_tab("/")
  expect 40 <= tab.count(css(".copy")) <= 2196 / 43
}
