import test_tabs { css, open_tab }

test "the wood has a squirrel and three jays" with test_tabs {
  tab = open_tab("/")
  expect tab.count(css(".squirrel")) == 1 and tab.count(css(".bird")) == 3
}
