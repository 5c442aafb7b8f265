import test_tabs { css }
import ./player { buy, cell, clover_target, digits_in, open_clover, pencil, places_of, text_of }

with test_tabs

test "the first hint picks the cheapest cell" {
  tab = open_clover()
  tab.click(cell(0, 0))
  tab.click("Hint")
  expect tab.has_text(css(".notice"), "Uncover this cell next.")
  expect places_of(tab, "[aria-current]") == ["6-0"] and text_of(tab, "#spent") == "0"
}

test "a hint sets out a sum, and pencils in its answer if asked" {
  tab = open_clover()
  buy(tab, [(5, 0), (2, 0)])
  tab.click("Hint")
  expect tab.has_text(css(".notice"), "a leap of 3 rows")
  expect text_of(tab, ".notice .equation") == "2 + ? = 1"
  expect places_of(tab, ".spotlight") == ["2-0", "5-0"]
  tab.click("Pencil it in for me")
  expect digits_in(tab, ".mark") == "....... ...... ...2. .... ... .. ."
}

test "a hint goes when another cell is selected, so its color can't be penciled there" {
  tab = open_clover()
  buy(tab, [(5, 0), (2, 0)])
  tab.click("Hint")
  expect tab.is_visible("Pencil it in for me")
  tab.click(cell(0, 0))
  expect not tab.is_visible("Pencil it in for me")
}

test "a hint finds a wrong mark" {
  tab = open_clover()
  buy(tab, clover_target)
  pencil(tab, 3, 3, 0)
  tab.click(cell(0, 0))
  tab.click("Hint")
  expect tab.has_text(css(".notice"), "Look at this mark again.")
  expect places_of(tab, "[aria-current]") == ["3-3"]
}

test "a game that's won on target with a hint earns two stars" {
  tab = open_clover()
  buy(tab, clover_target)
  tab.click("Hint")
  while tab.is_visible("Pencil it in for me") {
    tab.click("Pencil it in for me")
    tab.click("Hint")
  }

  expect text_of(tab, ".notice") == "You have it. Name the top row."
  tab.click("Name the top row")
  expect text_of(tab, "#headline") == "On target" and tab.count(css(".result .earned")) == 2
}

test "where no sum of two will do, a hint gives a longer one" {
  tab = open_clover()
  buy(tab, [(1, 3), (0, 6), (5, 1), (0, 2), (0, 0), (2, 3), (5, 0)])
  for _ in 0..3 {
    tab.click("Hint")
    tab.click("Pencil it in for me")
  }

  tab.click("Hint")
  expect places_of(tab, ".spotlight") == ["0-0", "0-2", "2-3", "5-0"]
  expect tab.has_text(css(".notice"), "1 + 2 + 2 + 2 × 1 = ?")
  expect places_of(tab, "[aria-current]") == ["0-1"]
}
