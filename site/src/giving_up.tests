import test_tabs { css }
import ./player {
  buy, clover_key, clover_top, digits_in, give_up, open_clover, pencil_top, text_of,
}

with test_tabs

test "declining to give up changes nothing" {
  tab = open_clover()
  buy(tab, [(6, 0), (0, 6), (2, 3)])
  before = (tab.screen(), tab.stored(:local, clover_key))
  tab.click("Give up")
  expect digits_in(tab, ".face") == "......1 ...... ...2. .... ... .. 2"
  if each(true, false) { tab.click("Cancel") } else { tab.press("escape") }
  expect (tab.screen(), tab.stored(:local, clover_key)) == before
}

test "giving up fills in the pattern, and nothing wins after it, even after a reload" {
  tab = open_clover()
  buy(tab, [(6, 0), (0, 6), (2, 3)])
  if each(false, true) { pencil_top(tab, clover_top) }
  give_up(tab)
  expect tab.is_focused(css("#headline"))
  ended = tab.stored(:local, clover_key)
  for _ in 0..2 {
    for key in ["n", "up", "u", "h", "1", "ctrl+z", "n"] { tab.press(key) }
    expect digits_in(tab, ".face") == "1120101 202111 22022 1221 010 11 2"
    expect text_of(tab, "#headline") == "You gave up" and text_of(tab, "#spent") == "38"
    expect tab.count(css(".earned, #buy, #give-up, #needed, .keepsake, .toast")) == 0
    expect not tab.is_visible("Copy a challenge for a friend")
    expect tab.stored(:local, clover_key) == ended
    tab.click("Clover 1")
    expect text_of(tab, "#level-clover small") == "3 colors, 7 wide"
    expect tab.count(css(".picker .earned")) == 0
    tab.reload()
  }
}
