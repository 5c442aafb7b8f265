// Where the focus goes when the puzzle changes. The whole screen is drawn afresh then.
import test_tabs { BrowserTab, css, open_tab }
import ./player { text_of, win_clover }

with test_tabs

const selected_cell = ".tile[aria-current]"

test "Enter on Next can be pressed again, and the picker leads to the new board" {
  tab = open_tab("/?puzzle=spark-1")

  // Measuring moves the test to Chromium, whose handling of the focus is what's in question.
  _ = tab.bounding_box(css("#level"))
  for key in ["tab", "tab", "enter", "enter"] { tab.press(key) }
  expect text_of(tab, "#level") == "Spark 3" and tab.is_focused("Next puzzle")

  tab.press("shift+tab")
  tab.press("enter")
  tab.press_in(css("#level-clover"), "enter")
  expect text_of(tab, "#level") == "Clover 1" and tab.is_focused(css(selected_cell))
}

test "going on from a win puts the focus on the new board" {
  tab = open_tab("/?puzzle=clover-1")
  win_clover(tab)
  tab.press_in(each("Another Clover", "On to Mosaic"), "enter")
  expect tab.is_focused(css(selected_cell))
}
