// The second half of a double press comes before anyone can read what the first has changed.
import json
import test_tabs { BrowserTab, css, open_blank_tab, wait }
import ./player {
  buy, cell, give_up, move_to_chromium, open_clover, pencil_top, spark_key, text_of,
}
import ./rules/cells { Cell }
import ./rules/saved { SavedGame }
import ./rules/tries { Retry }

with test_tabs

// These either charge, or can leave something that charges in their place.
type Button =
  | offer
  | uncover
  | held_back
  | pay_anyway
  | keep_coins
  | hint
  | pencil_in
  | guess
  | try_again

// Spark 1 on its third try, with a fine of 13, so that the offer stops short.
fn open_fined_try() -> BrowserTab {
  well_bought = [Cell(3, 0), Cell(2, 1), Cell(1, 1), Cell(0, 2)]
  retry = Retry { number: 3, best_stars: 0, has_crown: false, well_bought }
  tab = open_blank_tab()
  tab.store(:local, spark_key, json.encode(SavedGame { retry, wrong_answers: [[0, 1, 0, 0]] }))
  tab.visit("/?puzzle=spark-1")
  tab
}

// Gets ready to press the button. Gives its target, and what one press should charge.
fn prepare(tab: BrowserTab, button: Button) -> (Text, Int) {
  match button {
    :offer | :uncover | :hint => {}
    :held_back | :pay_anyway | :keep_coins | :pencil_in | :try_again => buy(tab, [(3, 0), (2, 0)])
    :guess => pencil_top(tab, [0, 0, 0, 0])
  }

  match button {
    :held_back => tab.click(cell(2, 1))
    :pay_anyway | :keep_coins => buy(tab, [(2, 1)])
    :pencil_in => tab.click("Hint")
    :try_again => give_up(tab)
    else => {}
  }

  match button {
    :offer => (css("#offer"), 17)
    :uncover => (css("#buy"), 3)
    :held_back => (css("#buy"), 0)
    :pay_anyway => ("Pay 6 coins anyway", 6)
    :keep_coins => ("Keep my coins", 0)
    :hint => ("Hint", 0)
    :pencil_in => ("Pencil it in for me", 0)
    :guess => ("Guess the top row", 13)
    :try_again => ("Try again", 0)
  }
}

fn spent(tab: BrowserTab) -> Int {
  text_of(tab, "#spent").to_int() else panic("Spent is a number")
}

test "two presses in one place, 0.3 seconds apart, charge just what the first was shown" {
  set_time_limit(2m)
  (width, height, is_by_key) =
    each((1280, 800, true), (1280, 800, false), (915, 412, false), (320, 568, false))
  tab = open_fined_try()
  tab.resize(width, height)

  // In Chromium, the second click lands on whatever is under the pointer by then.
  move_to_chromium(tab)
  button = each(Button.all)
  (target, price) = prepare(tab, button)
  before = if button == :try_again { 0 } else { spent(tab) }
  wait(1s)
  if is_by_key { tab.focus(target) } else { tab.hover(target) }
  for _ in 0..2 {
    if is_by_key {
      tab.press("enter")
    } else {
      tab.pointer_down()
      tab.pointer_up()
    }

    wait(300ms)
    expect spent(tab) == before + price
  }
}

test "the warning leaves Uncover where it was, so a double click can't pay" {
  tab = open_clover()
  buy(tab, [(6, 0), (5, 0)])
  for (width, height) in [(1280, 800), (390, 760)] {
    tab.resize(width, height)
    tab.click(cell(5, 1))
    before = tab.bounding_box(css("#buy"))
    tab.double_click(css("#buy"))
    expect tab.bounding_box(css("#buy")) == before and text_of(tab, "#spent") == "7"
    tab.click("Keep my coins")
  }
}
