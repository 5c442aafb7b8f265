// What's still there when a puzzle is opened again.
import test_tabs { css }
import ../player {
  buy, clover_target, clover_top, digits_in, open_clover, pencil_top, record_key, text_of,
  win_clover,
}

with test_tabs

test "a reload keeps the purchases, the marks and the fines" {
  tab = open_clover()
  pencil_top(tab, [0, 0, 0, 0, 0, 0, 0])
  tab.click("Guess the top row")
  buy(tab, [(6, 0), (0, 0)])
  tab.reload()
  expect digits_in(tab, ".face") == "1...... ...... ..... .... ... .. 2"
  expect digits_in(tab, ".mark") == ".000000 ...... ..... .... ... .. ."
  expect text_of(tab, "#spent") == "44"
}

test "a reload keeps a win, and doesn't forget a hint" {
  tab = open_clover()
  tab.click("Hint")
  tab.reload()
  win_clover(tab)
  tab.reload()
  expect text_of(tab, "#headline") == "On target"
}

test "any won game that's opened is in the record, whatever had become of that" {
  stars = each(1, 2, 3)
  remains: Str? = each(none, `{"wins": 7}`, `{"opened": [], "wins": []}`)
  tab = open_clover()
  if stars == 2 { tab.click("Hint") }
  if stars > 1 { buy(tab, clover_target) }
  pencil_top(tab, clover_top)
  tab.press("n")
  tab.click("Next puzzle")
  tab.store(:local, record_key, remains)

  for _ in 0..2 {
    tab.visit("/?puzzle=clover-1")
    tab.click("Clover 1")
    expect tab.count(css(".result .earned")) == stars and tab.count(css(".picker .earned")) == stars
    expect text_of(tab, "#level-clover .record small") == "1 won"
  }
}
