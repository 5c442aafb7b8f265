import test_tabs { css, open_tab }
import ./player { buy, cell, digits_in, open_clover, selected_cell, text_of, win_clover }

with test_tabs

test "the board starts with prices and stones, and no colors" {
  tab = open_clover()
  expect text_of(tab, ".price") == "20|20|20|19|19|20|21|17|18|17|16|18|13|13|15|5|5|2"
  expect tab.count(css(".stone")) == 10
  expect tab.name_of(cell(1, 0)) == "Row 2, cell 1: stone"
  expect tab.name_of(cell(0, 6)) == "Top cell G: 21 coins"
  expect digits_in(tab, ".face") == "....... ...... ..... .... ... .. ."
}

test "a click selects a cell, and buys nothing" {
  tab = open_clover()
  expect tab.attribute(css(selected_cell), "id") == "cell-6-0"
  tab.double_click(cell(1, 2))
  expect tab.attribute(css(selected_cell), "id") == "cell-1-2"
  expect text_of(tab, "#spent") == "0"
}

test "play starts on the cheapest cell, even where the point is stone" {
  tab = open_tab("/?puzzle=beacon-1")
  expect tab.name_of(css(selected_cell)) == "Row 9, cell 3: 7 coins"
}

test "the letters and the row numbers match the cells' names" {
  tab = open_clover()
  expect text_of(tab, ".letter") == "A|B|C|D|E|F|G" and text_of(tab, ".row-number") == "2|3|4|5|6|7"
}

test "the cursor and the glow are drawn on their cells" {
  tab = open_clover()
  buy(tab, [(6, 0), (5, 0), (5, 1)])
  expect tab.attribute(cell(5, 1), "transform") == "translate(262 344)"
  expect tab.attribute(css(".cursor"), "transform") == "translate(262 344) scale(1.15)"
  expect tab.attribute(cell(6, 0), "transform") == "translate(232 396)"
  expect tab.attribute(css(".spotlight[data-cell='6-0']"), "transform")
    == "translate(232 396) scale(1.1)"
}

test "after a win, the pattern fills in from the top down" {
  tab = open_clover()
  win_clover(tab)
  for (place, delay) in [("0-0", " 0ms"), ("1-0", " 260ms"), ("3-2", " 870ms"), ("6-0", " 0ms")] {
    expect tab.attribute(css("#cell-{place} .face"), "style") is some(style)
      and style.contains(delay)
  }
}
