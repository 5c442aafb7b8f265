// A tab can fall behind the saved game: it hears nothing while it's frozen, and hears late when two
// tabs move at once. These try every move in such a tab, after every kind of move in another.
import json
import test_tabs { BrowserTab, css, open_blank_tab }
import ./player { buy, cell, clover_key, confirm_button, fall_behind, pencil, pencil_top, text_of }
import ./rules/cells { Cell }
import ./rules/saved { Mark, SavedGame }
import ./rules/wheel { Color }

with test_tabs

type Move = uncover | pay_anyway | pencil | erase | erase_all | undo | hint | guess | win | give_up

// Makes all of a move but its last press, and returns the button for that.
fn prepare(tab: BrowserTab, move: Move) -> Text {
  match move {
    :uncover => tab.click(cell(2, 2))
    :pay_anyway => buy(tab, [(5, 1)])
    :pencil => tab.click(cell(3, 0))
    :erase | :undo => pencil(tab, 4, 0, 1)
    :win => pencil_top(tab, [1, 1, 2, 0, 1, 0, 1])
    :give_up => tab.click("Give up")
    :erase_all | :hint | :guess => {}
  }

  match move {
    :uncover => css("#buy")
    :pay_anyway => "Pay 5 coins anyway"
    :pencil => "Pencil in 1"
    :erase => "Erase"
    :erase_all => "Erase all"
    :undo => "Undo"
    :hint => "Hint"
    :guess | :win => "Guess the top row"
    :give_up => css(confirm_button)
  }
}

// Two cells are bought. The penciled top row is wrong, but fits every cell below it.
fn open_midgame(browser: Str) -> BrowserTab {
  row: List<Color> = [2, 0, 0, 2, 2, 2, 2]
  marks = List.filled_by(7, column => Mark { cell: Cell(0, column), color: row[column] })
  tab = open_blank_tab(browser: browser)
  tab.store(:local, clover_key, json.encode(SavedGame { bought: [Cell(6, 0), Cell(5, 0)], marks }))
  tab.visit("/?puzzle=clover-1")
  tab
}

fn game_on_show(tab: BrowserTab) -> Text { text_of(tab, ".tile, .purse, #headline") }

test "a move on a board that's out of date erases nothing, and brings the board up to date" {
  set_time_limit(2m)
  late = each(Move.all)
  missed = each(Move.uncover, Move.pencil, Move.hint, Move.guess, Move.win, Move.give_up)

  (tab, other) = (open_midgame("tab"), open_midgame("other"))
  button = prepare(tab, late)
  other.click(prepare(other, missed))
  newest = other.stored(:local, clover_key)
  fall_behind(tab, other, clover_key)
  tab.click(button)

  expect tab.stored(:local, clover_key) == newest
  expect game_on_show(tab) == game_on_show(other)
  expect tab.count(css(".notice")) == 0 and (missed is :win | :give_up or tab.is_disabled("Undo"))
  expect tab.has_text(css(".toast"), "that move wasn’t made")
}
