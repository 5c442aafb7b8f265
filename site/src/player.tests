// Steps and questions that the page tests share. Most of them play Clover 1, which is this
// triangle, with these prices. A dot is a stone.
//
//     1 1 2 0 1 0 1      20  20  20  19  19  20  21
//      2 0 2 1 1 1          .  17  18  17  16  18
//       2 2 0 2 2            13   .  13  15   .
//        1 2 2 1                .   .   .   .
//         0 1 0                   .   .   .
//          1 1                      5   5
//           2                         2
import test_tabs { BrowserTab, css, open_tab }

pub const clover_target = [(6, 0), (5, 0), (2, 0), (2, 2), (1, 4), (1, 1), (0, 3)]

pub fn open_clover() -> BrowserTab { open_tab("/?puzzle=clover-1") }

// Measuring anything does this. It's for tests of what a real browser does with the focus or the
// pointer.
pub fn move_to_chromium(tab: BrowserTab) { _ = tab.bounding_box(css("#level")) }

// Where the two puzzles' games, and the record of stars, are in storage.
pub const clover_key = "game:clover-1"
pub const spark_key = "game:spark-1"
pub const record_key = "progress"

// Gives the tab what one in another browser has saved, without its hearing of that. So it's behind,
// as a tab that was frozen would be.
pub fn fall_behind(tab: BrowserTab, ahead: BrowserTab, key: Str) {
  tab.store(:local, key, ahead.stored(:local, key), is_heard: false)
}

pub fn cell(row: Int, column: Int) -> Text { css("#cell-{row}-{column}") }

pub const selected_cell = ".tile[aria-current]"

pub fn buy(tab: BrowserTab, places: [(Int, Int)]) {
  for (row, column) in places {
    tab.click(cell(row, column))
    tab.click(css("#buy"))
  }
}

pub fn press_all(tab: BrowserTab, keys: Str) {
  for key in keys.split(' ') { tab.press(key) }
}

pub fn text_of(tab: BrowserTab, selector: Str) -> Text { tab.texts(css(selector)).join("|") }

// The cells that match a selector, as "row-column" in reading order.
pub fn places_of(tab: BrowserTab, selector: Str) -> List<Text> {
  var found = List<Text>()
  for row in 0..7 {
    for column in 0..7 - row {
      place = "{row}-{column}"
      if tab.count(css("{selector}[data-cell='{place}']")) > 0 { found.push(place) }
    }
  }

  found
}

// The digits that the board draws in one of its layers, row by row, with a dot where it has none.
pub fn digits_in(tab: BrowserTab, layer: Str) -> Text {
  width = tab.count(css(".letter"))
  List
    .filled_by(width, row => {
      List
        .filled_by(width - row, column => {
          digit = text_of(tab, "#cell-{row}-{column} {layer}")
          if digit.is_empty() { "." } else { digit }
        })
        .join("")
    })
    .join(" ")
}

pub fn pencil(tab: BrowserTab, row: Int, column: Int, color: Int) {
  tab.click(cell(row, column))
  tab.click("Pencil in {color}")
}

// Pencils a color into each top cell that's still covered.
pub fn pencil_top(tab: BrowserTab, row: [Int]) {
  for column, color in row {
    if tab.count(css("#cell-0-{column} .face")) == 0 { pencil(tab, 0, column, color) }
  }
}

pub const clover_top = [1, 1, 2, 0, 1, 0, 1]

pub fn win_clover(tab: BrowserTab) {
  buy(tab, clover_target)
  pencil_top(tab, clover_top)
  tab.click("Name the top row")
}

pub const confirm_button = ".confirm .danger"

pub fn give_up(tab: BrowserTab) {
  tab.click("Give up")
  tab.click(css(confirm_button))
}

// Spark 1 is 1110 001 01 1. Its target is 27, and a fine is 13.
pub const spark_top = [1, 1, 1, 0]

pub fn open_spark() -> BrowserTab { open_tab("/?puzzle=spark-1") }

pub fn name_row(tab: BrowserTab, row: [Int]) {
  pencil_top(tab, row)
  tab.click(css("button.name"))
}

// These are Spark 1's target cells, which are 4.1, 3.1, 2.2 and B.
pub const spark_target = [(3, 0), (2, 0), (1, 1), (0, 1)]

// Works back from those cells as a player would. With two colors, a difference is also a sum.
pub fn win_spark_at_target(tab: BrowserTab) {
  buy(tab, spark_target)
  colors = spark_target.map(((row, column)) => {
    text_of(tab, "#cell-{row}-{column} .face").to_int() else panic("a bought cell shows its color")
  })

  (bottom, third, second, b) = (colors[0], colors[1], colors[2], colors[3])
  c = (second + b) % 2
  name_row(tab, [(third + second + b) % 2, b, c, (bottom + third + second + c) % 2])
}

// The stars and the words that the picker has for Spark, while Spark 1 is open.
pub fn spark_record(tab: BrowserTab) -> (Int, Text) {
  tab.click("Spark 1")
  record = (tab.count(css("#level-spark .earned")), text_of(tab, "#level-spark .record small"))
  tab.click("Close")
  record
}

// The try's number, and the best stars that are shown beside it.
pub fn standing(tab: BrowserTab) -> (Text, Int) {
  (text_of(tab, "#try"), tab.count(css("#best .earned")))
}

pub fn expect_in_window(tab: BrowserTab, selector: Str, window_height: Int) {
  for part in tab.bounding_boxes(css(selector)) {
    expect part.y >= 0.0 and part.y + part.height <= F64(window_height)
  }
}

// It's in the window, and the dock doesn't lie over it.
pub fn expect_in_sight(tab: BrowserTab, selector: Str, window_height: Int) {
  expect_in_window(tab, selector, window_height)
  for cell in tab.bounding_boxes(css(selector)) {
    if tab.count(css(".dock")) > 0 { expect not cell.overlaps(tab.bounding_box(css(".dock"))) }
  }
}

// What the picker says of crowns, when only Spark has any.
pub fn crowns_in_picker(tab: BrowserTab) -> Text {
  tab.click(css("#level"))
  crowns = text_of(tab, ".picker .crowns")
  expect text_of(tab, "#level-spark .crowns") == crowns
  tab.click("Close")
  crowns
}
