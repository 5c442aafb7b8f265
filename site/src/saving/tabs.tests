// Two tabs share a game. One can fall behind: it hears nothing while it's frozen, and hears late
// when both move at once.
import json
import test_tabs { BrowserTab, css, open_blank_tab, open_tab }
import ../player {
  buy, cell, clover_key, confirm_button, fall_behind, give_up, open_clover, open_spark, pencil,
  pencil_top, spark_key, text_of, win_clover,
}
import ../rules/cells { Cell }
import ../rules/saved { Mark, SavedGame }
import ../rules/wheel { Color }

with test_tabs

type Move = uncover | pay_anyway | pencil | erase | erase_all | undo | hint | guess | win | give_up

// Makes all of a move but its last press, and returns the button for that.
fn prepare(tab: BrowserTab, move: Move) -> Text {
  match move {
    :uncover => tab.click(cell(2, 2))
    :pay_anyway => buy(tab, [(5, 1)])
    :pencil => tab.click(cell(3, 0))
    :erase | :undo => pencil(tab, 4, 0, 1)
    :win => pencil_top(tab, [1, 1, 2, 0, 1, 0, 1])
    :give_up => tab.click("Give up")
    :erase_all | :hint | :guess => {}
  }

  match move {
    :uncover => css("#buy")
    :pay_anyway => "Pay 5 coins anyway"
    :pencil => "Pencil in 1"
    :erase => "Erase"
    :erase_all => "Erase all"
    :undo => "Undo"
    :hint => "Hint"
    :guess | :win => "Guess the top row"
    :give_up => css(confirm_button)
  }
}

// Two cells are bought. The penciled top row is wrong, but fits every cell below it.
fn open_midgame(browser: Str) -> BrowserTab {
  row: List<Color> = [2, 0, 0, 2, 2, 2, 2]
  marks = List.filled_by(7, column => Mark { cell: Cell(0, column), color: row[column] })
  tab = open_blank_tab(browser: browser)
  tab.store(:local, clover_key, json.encode(SavedGame { bought: [Cell(6, 0), Cell(5, 0)], marks }))
  tab.visit("/?puzzle=clover-1")
  tab
}

fn game_on_show(tab: BrowserTab) -> Text { text_of(tab, ".tile, .purse, #headline") }

// This tries every move in a tab that's behind, after every kind of move in another.
test "a move on a board that's out of date erases nothing, and brings the board up to date" {
  set_time_limit(2m)
  late = each(Move.all)
  missed = each(Move.uncover, Move.pencil, Move.hint, Move.guess, Move.win, Move.give_up)

  (tab, other) = (open_midgame("tab"), open_midgame("other"))
  button = prepare(tab, late)
  other.click(prepare(other, missed))
  newest = other.stored(:local, clover_key)
  fall_behind(tab, other, clover_key)
  tab.click(button)

  expect tab.stored(:local, clover_key) == newest
  expect game_on_show(tab) == game_on_show(other)
  expect tab.count(css(".notice")) == 0 and (missed is :win | :give_up or tab.is_disabled("Undo"))
  expect tab.has_text(css(".toast"), "that move wasn’t made")
}

test "two tabs share one game, and neither can undo or resell the other's moves" {
  (first, second) = (open_clover(), open_clover())
  buy(first, [(6, 0), (5, 0)])
  pencil(first, 0, 0, 2)
  buy(first, [(5, 1)])
  expect first.is_visible("Pay 5 coins anyway")

  buy(second, [(5, 1)])
  second.click("Pay 5 coins anyway")
  pencil(second, 0, 1, 0)
  expect not first.is_visible("Pay 5 coins anyway") and first.is_disabled("Undo")
  for tab in [first, second] {
    expect text_of(tab, "#spent") == "12" and text_of(tab, ".mark") == "2|0"
  }
}

test "a tab that missed a purchase doesn't take it back" {
  tab = open_clover()
  tab.store(:local, clover_key, `{"bought": [{"row": 0, "column": 0}]}`, is_heard: false)
  pencil(tab, 0, 1, 2)
  tab.reload()
  expect text_of(tab, "#spent") == "20"
}

test "a win in another tab withdraws the question, and can't be given up" {
  (first, second) = (open_clover(), open_clover())
  first.click("Give up")
  expect first.count(css(confirm_button)) == 1
  win_clover(second)
  expect first.count(css("{confirm_button}, #give-up")) == 0
  expect text_of(first, "#headline") == "Perfect"
}

test "a tab that's behind can't restart a newer try, and catches up" {
  (first, second) = (open_spark(), open_tab("/?puzzle=spark-1", browser: "frozen"))
  for tab in [first, second] { give_up(tab) }
  first.click("Try again")
  buy(first, [(3, 0)])
  fall_behind(second, first, spark_key)
  second.click("Try again")
  expect second.stored(:local, spark_key) == first.stored(:local, spark_key)
  for tab in [first, second] {
    expect text_of(tab, "#try") == "Try 2" and text_of(tab, "#spent") == "3"
  }
}

test "a tab that's behind can't give up a newer try, or move in one, though the boards look alike" {
  (first, second) = (open_spark(), open_tab("/?puzzle=spark-1", browser: "frozen"))
  (is_giving_up, is_heard) = each((true, true), (true, false), (false, false))
  if is_giving_up { second.click("Give up") }
  give_up(first)
  first.click("Try again")
  if is_heard {
    second.store(:local, spark_key, first.stored(:local, spark_key))
  } else {
    fall_behind(second, first, spark_key)
    second.click(css(if is_giving_up { confirm_button } else { "#buy" }))
  }

  expect second.stored(:local, spark_key) == first.stored(:local, spark_key)
  expect text_of(second, "#try") == "Try 2" and second.count(css(".face, .confirm")) == 0
}
