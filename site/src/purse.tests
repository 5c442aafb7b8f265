import test_tabs { css }
import ./player {
  buy, cell, clover_target, clover_top, digits_in, open_clover, pencil, pencil_top, places_of,
  text_of,
}

with test_tabs

test "buying a cell shows its color, charges its price and narrows the top row down" {
  tab = open_clover()
  expect text_of(tab, ".purse dd") == "0|85|2,187"
  tab.click(cell(1, 3))
  tab.click("Uncover for 17 coins")
  expect digits_in(tab, ".face") == "....... ...1.. ..... .... ... .. ."
  expect tab.count(css("#cell-1-3 .color-1")) == 1
  expect tab.name_of(cell(1, 3)) == "Row 2, cell 4: color 1"
  expect text_of(tab, ".purse dd") == "17|85|729"
  expect text_of(tab, "#needed") == "To be sure of the top row, you need 6 more cells."
  expect tab.is_disabled("Uncovered")
}

test "a stone can't be bought" {
  tab = open_clover()
  tab.click(cell(3, 1))
  expect tab.is_disabled("Stone isn’t for sale")
}

test "the target price really buys enough" {
  tab = open_clover()
  buy(tab, clover_target)
  expect text_of(tab, ".purse dd") == "85|85|1" and tab.count(css(".purse.over")) == 0
  expect text_of(tab, "#needed") == "You have enough to work out the whole top row."
}

test "a player is told that they can't be sure until their last cell, and not after" {
  tab = open_clover()
  buy(tab, clover_target[..6])
  pencil_top(tab, clover_top)
  expect text_of(tab, "#needed") == "To be sure of the top row, you need 1 more cell."
  expect tab.count(css("#risk")) == 1 and tab.is_visible("Guess the top row")
  buy(tab, clover_target[6..])
  expect tab.count(css("#risk")) == 0 and tab.is_visible("Name the top row")
}

test "a mark on a cell that follows is still read out as a mark" {
  tab = open_clover()
  buy(tab, [(6, 0), (5, 0)])
  expect tab.name_of(cell(5, 1)) == "Row 6, cell 2: 5 coins"
  pencil(tab, 5, 1, 2)
  expect tab.name_of(cell(5, 1)) == "Row 6, cell 2: 5 coins, penciled 2"
}

test "the page warns of a cell that follows from far away, and shows from what" {
  tab = open_clover()

  // The bottom cell is A + 2 × D + G.
  buy(tab, [(6, 0), (2, 2), (0, 0), (0, 3), (0, 6)])
  expect tab.has_text(css(".notice"), "already follows from the 3 glowing cells")
  expect places_of(tab, ".spotlight") == ["0-0", "0-3", "6-0"]
  expect text_of(tab, "#spent") == "54"

  tab.click("Pay 21 coins anyway")
  expect digits_in(tab, ".face") == "1..0..1 ...... ..0.. .... ... .. 2"
  expect text_of(tab, ".purse dd") == "75|85|27" and tab.count(css(".notice")) == 0
}

test "pressing Uncover again doesn't get past the warning" {
  tab = open_clover()
  buy(tab, [(6, 0), (5, 0), (5, 1)])
  tab.double_click(css("#buy"))
  tab.click("Keep my coins")
  expect text_of(tab, "#spent") == "7" and tab.count(css(".notice")) == 0
}

test "the warning goes when another cell is selected" {
  tab = open_clover()
  buy(tab, [(6, 0), (5, 0), (5, 1)])
  expect tab.is_visible("Pay 5 coins anyway")
  tab.click(cell(0, 0))
  expect tab.count(css(".notice")) == 0 and tab.count(css(".spotlight")) == 0
}

test "the gauge shows how much of the target has gone" {
  tab = open_clover()
  buy(tab, [(1, 1), (1, 3)])
  expect tab.attribute(css(".gauge div"), "style") is some(style) and style.contains("width: 40%")
}
