// The game that README.md shows, step by step.
import test_tabs { css, open_tab }
import ./player { cell, digits_in, pencil, text_of }

with test_tabs

test "the game in README.md plays exactly as shown" {
  tab = open_tab("/")
  expect text_of(tab, "#level") == "Spark 1" and text_of(tab, ".purse dd") == "0|27|16"
  expect text_of(tab, ".price") == "12|10|10|11|9|8|9|6|6|3"

  steps: List<((Int, Int), Int, Text, List<(Int, Int, Int)>)> = [
    ((3, 0), 3, "3|27|8", []),
    ((2, 0), 6, "9|27|4", [(2, 1, 1)]),
    ((1, 1), 8, "17|27|2", [(1, 0, 0), (1, 2, 1)]),
    ((0, 1), 10, "27|27|1", [(0, 0, 1), (0, 2, 1), (0, 3, 0)]),
  ]
  for (place, price, purse, marks) in steps {
    tab.click(cell(place.0, place.1))
    tab.click("Uncover for {price} coins")
    expect text_of(tab, ".purse dd") == purse
    for (row, column, color) in marks { pencil(tab, row, column, color) }
    expect tab.count(css(".clash, .notice")) == 0
  }

  expect digits_in(tab, ".face") == ".1.. .0. 0. 1"
  tab.click("Name the top row")
  expect digits_in(tab, ".face") == "1110 001 01 1" and text_of(tab, "#headline") == "Perfect"
  expect tab.count(css(".result .earned")) == 3 and tab.count(css("#crown")) == 1
}
