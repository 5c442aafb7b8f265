import test_tabs { css, open_tab }

with test_tabs

test "the board shows a price on each cell that isn't stone" {
  tab = open_tab("/")
  expect tab.count(css(".tile")) == 28 and tab.count(css(".price")) == 18
}

test "a click selects a cell" {
  tab = open_tab("/")
  expect tab.attribute(css("[aria-current]"), "id") == "cell-6-0"
  tab.click(css("#cell-1-2"))
  expect tab.attribute(css("[aria-current]"), "id") == "cell-1-2"
}
