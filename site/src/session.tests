import test_tabs { css, open_tab }
import ./player {
  buy, cell, clover_key, clover_top, digits_in, fall_behind, open_clover, pencil, pencil_top,
  text_of, win_clover,
}

with test_tabs

test "a reload keeps the purchases, the marks and the fees" {
  tab = open_clover()
  pencil_top(tab, [0, 0, 0, 0, 0, 0, 0])
  tab.click("Guess the top row")
  buy(tab, [(6, 0), (0, 0)])
  tab.reload()
  expect digits_in(tab, ".face") == "1...... ...... ..... .... ... .. 2"
  expect digits_in(tab, ".mark") == ".000000 ...... ..... .... ... .. ."
  expect text_of(tab, "#spent") == "44"
}

test "a reload keeps a win, and doesn't forget a hint" {
  tab = open_clover()
  tab.click("Hint")
  tab.reload()
  win_clover(tab)
  tab.reload()
  expect text_of(tab, "#headline") == "On target"
}

test "two tabs share one game, and neither can undo or resell the other's moves" {
  (first, second) = (open_clover(), open_clover())
  buy(first, [(6, 0), (5, 0)])
  pencil(first, 0, 0, 2)
  buy(first, [(5, 1)])
  expect first.is_visible("Pay 5 coins anyway")

  buy(second, [(5, 1)])
  second.click("Pay 5 coins anyway")
  pencil(second, 0, 1, 0)
  expect not first.is_visible("Pay 5 coins anyway") and first.is_disabled("Undo")
  for tab in [first, second] {
    expect text_of(tab, "#spent") == "12" and text_of(tab, ".mark") == "2|0"
  }
}

test "a save that can't be read starts the puzzle afresh" {
  tab = open_clover()
  tab.store(:local, clover_key, `{"bought": [{"row": -1}]}`)
  tab.reload()
  buy(tab, [(6, 0)])
  expect text_of(tab, "#spent") == "2"
}

test "the game can be played when nothing can be saved" {
  tab = open_clover()
  tab.set_storage_full(true)
  win_clover(tab)
  expect text_of(tab, "#headline") == "Perfect"
}

test "a tab whose save once failed doesn't erase a win from another tab" {
  (first, second) = (open_clover(), open_tab("/?puzzle=clover-1", browser: "other"))
  first.set_storage_full(true)
  buy(first, [(6, 0)])
  first.set_storage_full(false)
  win_clover(second)
  fall_behind(first, second, clover_key)
  pencil(first, 0, 0, 2)
  first.reload()
  expect text_of(first, "#spent") == "85" and text_of(first, "#headline") == "Perfect"
}

test "a tab that missed a purchase doesn't take it back" {
  tab = open_clover()
  tab.store(:local, clover_key, `{"bought": [{"row": 0, "column": 0}]}`, is_heard: false)
  pencil(tab, 0, 1, 2)
  tab.reload()
  expect text_of(tab, "#spent") == "20"
}
