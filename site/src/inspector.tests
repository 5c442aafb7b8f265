import test_tabs { css }
import ./player { buy, cell, open_clover, pencil, places_of, text_of }

with test_tabs

test "a deep cell shows the few top cells that it depends on" {
  tab = open_clover()
  expect text_of(tab, "#dependence") == "It depends on just 3 of the 7 top cells over it:"
  expect text_of(tab, "#formula") == "A + 2D + G"
  expect text_of(tab, ".weight") == "×1|×2|×1"
    and places_of(tab, ".weight") == ["0-0", "0-3", "0-6"]
}

test "the board lights a cell's ancestors, and draws its leaps" {
  tab = open_clover()
  tab.click(cell(3, 2))
  expect places_of(tab, ".ancestor") == ["0-2", "0-5", "1-2", "1-3", "1-4", "2-2", "2-3"]
  expect places_of(tab, ".arc") == ["0-2", "0-5"]
  tab.click(cell(0, 2))
  expect text_of(tab, ".inspector h2") == "Top cell C" and tab.count(css(".ancestor")) == 0
}

test "a cell's sums show only the colors that the player has" {
  tab = open_clover()
  buy(tab, [(2, 0), (5, 0)])
  pencil(tab, 4, 1, 0)
  tab.click(cell(5, 0))
  expect text_of(tab, ".inspector .equation") == "? + 0 = 1|2 + ? = 1"
  expect tab.has_text(css(".inspector .leap"), "A leap of 3 rows")
}

test "a weight stands over its top cell, and a leap's ring is on its cell" {
  tab = open_clover()
  expect tab.attribute(cell(0, 6), "transform") == "translate(412 84)"
  expect tab.attribute(css(".weight[data-cell='0-6']"), "x") == "412"
  expect tab.attribute(cell(3, 0), "transform") == "translate(142 240)"
  ring = css(".arc[data-cell='3-0'] circle")
  expect tab.attribute(ring, "cx") == "142" and tab.attribute(ring, "cy") == "240"
}
