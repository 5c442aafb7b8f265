import test_tabs { css, open_tab }
import ./player { cell, digits_in, open_clover, text_of }

with test_tabs

test "the board starts with prices and stones, and no colors" {
  tab = open_clover()
  expect text_of(tab, ".price") == "20|20|20|19|19|20|21|17|18|17|16|18|13|13|15|5|5|2"
  expect tab.count(css(".stone")) == 10
  expect tab.name_of(cell(1, 0)) == "Row 2, cell 1: stone"
  expect tab.name_of(cell(0, 6)) == "Top cell G: 21 coins"
  expect digits_in(tab, ".face") == "....... ...... ..... .... ... .. ."
}

test "a click selects a cell, and buys nothing" {
  tab = open_clover()
  expect tab.attribute(css(".tile[aria-current]"), "id") == "cell-6-0"
  tab.double_click(cell(1, 2))
  expect tab.attribute(css(".tile[aria-current]"), "id") == "cell-1-2"
  expect text_of(tab, "#spent") == "0"
}

test "play starts on the cheapest cell, even where the point is stone" {
  tab = open_tab("/?puzzle=beacon-1")
  expect tab.name_of(css(".tile[aria-current]")) == "Row 9, cell 3: 7 coins"
}
