// Where the focus goes when its control goes or is disabled, or the whole puzzle changes.
import json
import test_tabs { BrowserTab, css, open_tab }
import ./player { buy, cell, open_spark, text_of, win_clover }
import ./rules/cells
import ./rules/saved { SavedGame }

with test_tabs

const selected_cell = ".tile[aria-current]"

// An arrow that has the focus shows its tip, so its name alone would match both.
const next_arrow = "a[aria-label='Next puzzle']"
const previous_arrow = "a[aria-label='Previous puzzle']"

test "Enter on Next can be pressed again, and the picker leads to the new board" {
  tab = open_tab("/?puzzle=spark-1")

  // Measuring moves the test to Chromium, whose handling of the focus is what's in question.
  _ = tab.bounding_box(css("#level"))
  for key in ["tab", "tab", "enter", "enter"] { tab.press(key) }
  expect text_of(tab, "#level") == "Spark 3" and tab.is_focused(css(next_arrow))

  tab.press("shift+tab")
  tab.press("enter")
  tab.press_in(css("#level-clover"), "enter")
  expect text_of(tab, "#level") == "Clover 1" and tab.is_focused(css(selected_cell))
}

test "going on from a win puts the focus on the new board" {
  tab = open_tab("/?puzzle=clover-1")
  win_clover(tab)
  tab.press_in(each("Another Clover", "On to Mosaic"), "enter")
  expect tab.is_focused(css(selected_cell))
}

type Way = next | previous | another | next_level | picker | back | back_and_forward

// Wins the puzzle that's open, as another tab would.
fn win(tab: BrowserTab) {
  won = SavedGame { bought: cells.in_row(0, tab.count(css(".letter"))), is_won: true }
  tab.store(:local, "game:{tab.address().cut('=').1 else ""}", json.encode(won))
}

// Goes to another puzzle, and gives what should then have the focus.
fn go(tab: BrowserTab, way: Way) -> Text {
  if way is :another | :next_level { win(tab) }
  match way {
    :next => tab.press_in(css(next_arrow), "enter")
    :previous => tab.press_in(css(previous_arrow), "enter")
    :another => tab.press_in(css(".onward a:first-child"), "enter")
    :next_level => tab.press_in(css(".onward .primary"), "enter")
    :picker => {
      tab.press_in(css("#level"), "enter")
      tab.press_in(css(".picker li:has(+ li > [aria-current]) a"), "enter")
    }
    :back => tab.back()
    :back_and_forward => {
      tab.back()
      tab.forward()
    }
  }

  match way {
    :next => css(next_arrow)
    :previous if tab.is_visible(css(previous_arrow)) => css(previous_arrow)
    else => css(selected_cell)
  }
}

test "after any two changes of puzzle, the focus is on the arrow that was used, or on the board" {
  set_time_limit(2m)

  // The first two give Back somewhere to go.
  ways: List<Way> = [:next, :previous, each(Way.all), each(Way.all)]
  tab = open_tab("/?puzzle=prism-2")
  for way in ways {
    if way == :previous and not tab.is_visible(css(previous_arrow)) { continue }
    expect tab.is_focused(go(tab, way))
  }
}

test "loading a page moves the focus nowhere" {
  tab = open_tab(each("/", "/?puzzle=clover-2", "/?puzzle=clover-0"))
  expect not tab.is_focused(css(selected_cell))
  tab.click(css(next_arrow))
  tab.reload()
  expect not tab.is_focused(css(selected_cell)) and not tab.is_focused(css(next_arrow))
}

test "choosing the level that's already open doesn't lose the focus" {
  tab = open_tab("/?puzzle=clover-1")
  _ = tab.bounding_box(css("#level"))
  tab.press_in(css("#level"), "enter")
  tab.press_in(css("#level-clover"), "enter")
  expect tab.is_focused(css("#level"))
}

test "opening an arrow in another tab doesn't claim the focus for it" {
  tab = open_tab("/?puzzle=spark-1")
  _ = tab.bounding_box(css("#level"))
  tab.press_in(css(next_arrow), "ctrl+enter")
  expect text_of(tab, "#level") == "Spark 1"
  expect tab.is_focused(go(tab, :another))
}

fn open_spark_in_chromium() -> BrowserTab {
  tab = open_spark()
  _ = tab.bounding_box(css("#level"))
  tab
}

test "either answer to the warning leaves the focus on its cell" {
  (answer, spent) = each(("Keep my coins", "22"), ("Pay 9 coins anyway", "31"))
  tab = open_spark_in_chromium()
  buy(tab, [(0, 0), (0, 1)])
  tab.click(cell(1, 0))
  tab.press("u")
  tab.press_in(answer, "enter")
  expect tab.is_focused(cell(1, 0)) and text_of(tab, "#spent") == spent
}

test "so does Uncover, once it's disabled" {
  tab = open_spark_in_chromium()
  tab.press_in(css("#buy"), "enter")
  expect tab.is_focused(cell(3, 0)) and text_of(tab, "#spent") == "3"
}

test "Back withdraws the question about giving up, and puts the focus on the board" {
  tab = open_spark_in_chromium()
  tab.click(css(next_arrow))
  tab.click("Give up")
  tab.back()
  expect text_of(tab, "#level") == "Spark 1" and tab.is_focused(cell(3, 0))
  expect tab.count(css("#headline, dialog")) == 0
  tab.forward()
  expect text_of(tab, "#level") == "Spark 2" and tab.count(css("#headline")) == 0
}
