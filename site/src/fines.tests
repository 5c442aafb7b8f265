// A row that was fined is ruled out. Most of these play Spark 1, which is 1110 001 01 1. Its target
// is 27, and a fine is 13.
import test_tabs { BrowserTab, css, open_blank_tab, open_tab }
import ./player {
  buy, digits_in, name_row, open_spark, pencil_top, record_key, spark_key, spark_top, text_of,
}

with test_tabs

const enough = "You have enough to work out the whole top row."

fn guess(tab: BrowserTab, row: [Int]) {
  pencil_top(tab, row)
  tab.click("Guess the top row")
}

// These cost 18, and both 1110 and 0001 fit them.
fn open_with_three_cells() -> BrowserTab {
  tab = open_spark()
  buy(tab, [(1, 0), (2, 0), (3, 0)])
  tab
}

fn open_with_one_row_left() -> BrowserTab {
  tab = open_with_three_cells()
  guess(tab, [0, 0, 0, 1])
  tab
}

test "a fine that leaves one row makes the player certain" {
  tab = open_with_one_row_left()
  expect text_of(tab, ".purse dd") == "31|27|1" and text_of(tab, "#needed") == enough
  expect text_of(tab, ".purse dt") == "Spent|Target|Top rows left"
  pencil_top(tab, [1, 1, 1, 0])
  expect tab.count(css("#risk")) == 0
  tab.click("Name the top row")
  expect text_of(tab, "#headline") == "Very close" and tab.count(css(".result .earned")) == 2
  expect text_of(tab, "#verdict") == "You found the top row for 4 coins over the target."
}

test "naming the right one of two rows is still a guess" {
  tab = open_with_three_cells()
  guess(tab, [1, 1, 1, 0])
  expect text_of(tab, "#headline") == "A lucky guess" and tab.count(css(".result .earned")) == 1
  expect text_of(tab, "#spent") == "18"
}

test "with one row left, Uncover warns of a cell that the other cells don't give" {
  tab = open_with_one_row_left()
  buy(tab, [(0, 1)])
  expect text_of(tab, "#spent") == "31" and tab.count(css(".spotlight")) == 0
  expect text_of(tab, ".notice p")
    == "You don’t need to pay for this one. Your wrong guesses have left only one top row."
  tab.click("Pay 10 coins anyway")
  expect text_of(tab, ".purse dd") == "41|27|1"
  pencil_top(tab, [1, 1, 1, 0])
  tab.click("Name the top row")
  expect text_of(tab, "#headline") == "Solved" and tab.count(css(".result .earned")) == 1
}

test "with one row left, a cell that follows from the others is still shown to" {
  tab = open_with_one_row_left()
  buy(tab, [(2, 1)])
  expect tab.has_text(css(".notice"), "already follows from the 2 glowing cells")
  expect tab.count(css(".spotlight")) == 2
}

test "with one row left, hints lead from the fined row to that one, for nothing" {
  tab = open_with_one_row_left()
  for _ in 0..20 {
    tab.click("Hint")
    if tab.has_text(css(".notice"), "You have it.") { break }

    // The fined row does fit what's uncovered, so the hint mustn't say otherwise.
    if tab.has_text(css(".notice"), "Look at this mark again.") {
      expect tab.has_text(css(".notice"), "the only top row that your wrong guesses have left")
      tab.click("Erase")
    } else {
      expect tab.has_text(css(".notice"), "You can work this cell out.")
      tab.click("Pencil it in for me")
    }
  }

  expect text_of(tab, ".notice") == "You have it. Name the top row."
  expect digits_in(tab, ".mark").starts_with("1110 ") and text_of(tab, "#spent") == "31"
}

test "where no sum will do, a hint gives a color of the one row left" {
  tab = open_with_one_row_left()
  tab.click("Erase all")
  for _ in 0..3 {
    tab.click("Hint")
    tab.click("Pencil it in for me")
  }

  tab.click("Hint")
  expect text_of(tab, ".notice p")
    == "You can work this cell out. Your wrong guesses have left only one top row, which has 1 here."
  expect text_of(tab, ".inspector h2") == "Top cell A" and tab.count(css(".spotlight")) == 0
}

test "a fined row is taken off the count only while it fits" {
  (row, left, outlook) = each(
    ([0, 1, 0, 0], 2, "To be sure of the top row, you need 1 more cell."),
    ([0, 0, 0, 1], 1, enough),
  )
  tab = open_spark()
  buy(tab, [(2, 0), (3, 0)])
  expect text_of(tab, ".purse dd") == "9|27|4"
  guess(tab, row)
  expect text_of(tab, ".purse dd") == "22|27|3"
  expect text_of(tab, "#needed") == "To be sure of the top row, you need at most 2 more cells."
  buy(tab, [(1, 0)])
  expect text_of(tab, ".purse dd") == "31|27|{left}" and text_of(tab, "#needed") == outlook
  expect tab.is_visible(if left == 1 { "Name the top row" } else { "Guess the top row" })
}

test "with three colors, being certain takes two different fines, which a reload keeps" {
  tab = open_tab("/?puzzle=sprig-1")
  buy(tab, [(4, 0), (3, 0), (2, 0), (1, 1)])
  expect text_of(tab, ".purse dd") == "24|37|3"
  for _ in 0..2 {
    guess(tab, [1, 1, 0, 2, 2])
    expect text_of(tab, ".purse dd") == "40|37|2"
  }

  guess(tab, [2, 0, 1, 1, 0])
  expect text_of(tab, ".purse dd") == "56|37|1"
  tab.reload()
  expect text_of(tab, ".purse dd") == "56|37|1"
  pencil_top(tab, [0, 2, 2, 0, 1])
  tab.click("Name the top row")
  expect text_of(tab, "#headline") == "Solved" and tab.count(css(".result .earned")) == 1
}

test "a win that was saved as a lucky guess is judged again, and loses no stars" {
  (recorded, best) = each((1, 2), (3, 3))
  tab = open_blank_tab()
  tab.store(:local, spark_key, """
    \{"bought": [\{"row": 1, "column": 0}, \{"row": 2, "column": 0}, \{"row": 3, "column": 0}],
     "marks": [\{"cell": \{"row": 0, "column": 0}, "color": 1},
               \{"cell": \{"row": 0, "column": 1}, "color": 1},
               \{"cell": \{"row": 0, "column": 2}, "color": 1},
               \{"cell": \{"row": 0, "column": 3}, "color": 0}],
     "wrong_answers": [[0, 0, 0, 1]], "has_used_hints": false, "is_won": true}
    """)
  tab.store(:local, record_key, """
    \{"opened": [], "wins": [\{"id": \{"level": "spark", "number": 1}, "stars": {recorded}}]}
    """)
  tab.visit("/?puzzle=spark-1")
  expect text_of(tab, "#headline") == "Very close" and tab.count(css(".result .earned")) == 2
  tab.click("Spark 1")
  expect tab.count(css(".picker .earned")) == best
  expect text_of(tab, "#level-spark .record small") == "1 won"
}

test "a row of one color is counted as left, and is fined, though it's never dealt" {
  tab = open_spark()
  buy(tab, [(0, 0), (0, 1), (0, 2)])
  expect text_of(tab, ".purse dd") == "32|27|2"
  guess(tab, [1, 1, 1, 1])
  expect text_of(tab, ".purse dd") == "45|27|1"
  name_row(tab, spark_top)
  expect text_of(tab, "#headline") == "Solved" and tab.count(css(".result .earned")) == 1
  expect text_of(tab, "#sum") == "27 + 22 + 13 − 17 = 45"
}
