import test_tabs { css, open_tab }
import ./player {
  cell, digits_in, move_to_chromium, open_clover, open_spark, places_of, press_all, selected_cell,
  text_of,
}

with test_tabs

// Spark 1 is 1110 001 01 1.
test "a whole game can be played from the keyboard" {
  tab = open_tab("/")
  press_all(tab, "u up u up u up u")
  expect digits_in(tab, ".face") == ".1.. .0. 0. 1"
  press_all(tab, "left 1 right right 1 right 1 backspace 0 n")
  expect digits_in(tab, ".face") == "1110 001 01 1"
}

test "giving up, reading the account and trying again all work from the keyboard" {
  tab = open_tab("/")
  move_to_chromium(tab)
  press_all(tab, "up up up u tab enter u escape")
  expect tab.is_focused(css("#give-up")) and text_of(tab, "#spent") == "10"
  press_all(tab, "enter tab enter")
  expect tab.is_focused(css("#headline")) and text_of(tab, "#headline") == "You gave up"
  press_all(tab, "tab tab tab tab enter")
  expect places_of(tab, selected_cell) == ["3-0"]
  press_all(tab, "shift+tab shift+tab shift+tab shift+tab enter")
  expect text_of(tab, "#try") == "Try 2" and tab.is_focused(cell(3, 0))
}

test "the arrows stop at the edges, and take the focus with them" {
  tab = open_clover()
  press_all(tab, "down left right")
  expect places_of(tab, "[aria-current]") == ["6-0"]
  press_all(tab, "up up up up up up up")
  expect places_of(tab, "[aria-current]") == ["0-3"] and tab.is_focused(cell(0, 3))
  press_all(tab, "right right right right down")
  expect places_of(tab, "[aria-current]") == ["1-5"]
}

test "keys can't get past the warning, or pencil a color that the puzzle lacks" {
  tab = open_clover()
  press_all(tab, "u up u left u u u")
  expect tab.is_visible("Pay 5 coins anyway") and text_of(tab, "#spent") == "7"
  press_all(tab, "2 4 1 ctrl+z")
  expect text_of(tab, ".mark") == "2"
}

test "keys do nothing to the game while the help is open" {
  tab = open_clover()
  tab.click("How to play")
  press_all(tab, "u escape")
  expect text_of(tab, "#spent") == "0" and tab.count(css(".help")) == 0
  tab.press("u")
  expect text_of(tab, "#spent") == "2"
}

test "Enter after a hint stays on the hint's cell, so U buys the one that it advised" {
  tab = open_clover()
  press_all(tab, "up up up up h enter u")
  expect text_of(tab, "#spent") == "2"
}

table Key | text: Str {
  left    | "left"
  right   | "right"
  up      | "up"
  down    | "down"
  enter   | "enter"
  pencil  | "1"
  erase   | "backspace"
  undo    | "ctrl+z"
  uncover | "u"
  hint    | "h"
  answer  | "n"
}

test "whatever keys are pressed, a cell that has the focus is the selected one" (keys: [Key; 6]) {
  set_time_limit(2m)
  tab = open_spark()
  tab.press("up")
  for key in keys {
    tab.press(key.text)
    expect tab.is_focused(css(selected_cell)) or tab.count(css("#headline")) == 1
  }
}

test "keys still work once Uncover has been clicked, and so disabled" {
  tab = open_clover()
  move_to_chromium(tab)
  tab.click(css("#buy"))
  tab.press("up")
  tab.press("1")
  expect digits_in(tab, ".mark") == "....... ...... ..... .... ... .1 ."
}
