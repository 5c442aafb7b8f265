import test_tabs { css, open_tab }
import ./player { buy, open_clover, open_spark, places_of, text_of, win_clover }

with test_tabs

test "a newcomer starts on the smallest puzzle, and comes back to the one that they left" {
  tab = open_tab("/")
  expect tab.address() == "/?puzzle=spark-1" and tab.count(css(".tile")) == 10
  tab.click("Spark 1")
  tab.click(css("#level-rose"))
  tab.click("Next puzzle")
  expect text_of(tab, ".pencil") == "0|1|2|3|4" and text_of(tab, "#target") == "180"
  expect open_tab("/").address() == "/?puzzle=rose-2"
}

test "each puzzle keeps its own game, and its own warning" {
  tab = open_clover()
  expect not tab.is_visible("Previous puzzle")
  buy(tab, [(6, 0), (5, 0), (5, 1)])
  tab.click("Next puzzle")
  expect text_of(tab, "#spent") == "0" and tab.count(css(".notice")) == 0
  tab.click("Previous puzzle")
  expect text_of(tab, "#spent") == "7"
  tab.back()
  expect text_of(tab, "#level") == "Clover 2" and text_of(tab, "#spent") == "0"
}

test "a tab stays on its puzzle when another moves on" {
  first = open_tab("/")
  _ = open_clover()
  expect text_of(first, "#level") == "Spark 1"
}

test "a broken link says so" {
  tab = open_tab("/?puzzle=clover-0")
  expect tab.has_text(css(".toast"), "That link doesn’t name a puzzle")
  expect tab.address() == "/?puzzle=spark-1"
}

test "the picker shows each level's best stars and its wins" {
  tab = open_clover()
  win_clover(tab)
  tab.click("Another Clover")
  buy(tab, List.filled_by(7, column => (0, column)))
  tab.click("Name the top row")
  tab.reload()
  tab.click("On to Mosaic")
  tab.click("Mosaic 1")
  expect text_of(tab, "#level-clover small") == "3 colors, 7 wide|2 won"
  expect tab.count(css("#level-clover .earned")) == 3 and tab.count(css(".picker .earned")) == 3
  tab.click(css("#level-clover"))
  expect text_of(tab, "#level") == "Clover 2" and tab.count(css(".picker")) == 0
}

test "the picker keeps the stars that were earned, and counts a puzzle's win once" {
  tab = open_spark()
  buy(tab, List.filled_by(4, column => (0, column)))
  tab.click("Name the top row")
  tab.press("n")
  tab.visit("/?puzzle=clover-1")
  tab.click("Hint")
  win_clover(tab)
  tab.click("Clover 1")
  expect text_of(tab, "#level-spark small") == "2 colors, 4 wide|1 won"
  expect tab.count(css("#level-spark .earned")) == 1
  expect tab.count(css("#level-clover .earned")) == 2
}

test "the last puzzle of a level leads round to its first" {
  tab = open_tab("/?puzzle=spark-999998")
  tab.click("Next puzzle")
  expect text_of(tab, "#level") == "Spark 999999"
  tab.click("Next puzzle")
  expect text_of(tab, "#level") == "Spark 1"
}

test "a link takes the player's place in its level, and the game that they left is still saved" {
  tab = open_tab("/?puzzle=spark-2")
  buy(tab, [(3, 0)])
  for puzzle in ["spark-50", "sprig-1"] { tab.visit("/?puzzle={puzzle}") }
  tab.click("Sprig 1")
  tab.click(css("#level-spark"))
  expect text_of(tab, "#level") == "Spark 50"
  tab.visit("/?puzzle=spark-2")
  expect places_of(tab, ".tile:has(.face)") == ["3-0"] and text_of(tab, "#spent") == "3"
}
