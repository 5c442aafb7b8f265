import test_tabs { css, open_tab }
import ./player {
  buy, clover_key, clover_top, confirm_button, digits_in, fall_behind, give_up, open_clover,
  pencil_top, text_of, win_clover,
}

with test_tabs

test "declining to give up changes nothing" {
  tab = open_clover()
  buy(tab, [(6, 0), (0, 6), (2, 3)])
  before = (tab.screen(), tab.stored(:local, clover_key))
  tab.click("Give up")
  expect digits_in(tab, ".face") == "......1 ...... ...2. .... ... .. 2"
  if each(true, false) { tab.click("Cancel") } else { tab.press("escape") }
  expect (tab.screen(), tab.stored(:local, clover_key)) == before
}

test "giving up fills in the pattern, and nothing wins after it, even after a reload" {
  tab = open_clover()
  buy(tab, [(6, 0), (0, 6), (2, 3)])
  if each(false, true) { pencil_top(tab, clover_top) }
  give_up(tab)
  expect tab.is_focused(css("#headline"))
  ended = tab.stored(:local, clover_key)
  for _ in 0..2 {
    for key in ["n", "up", "u", "h", "1", "ctrl+z", "n"] { tab.press(key) }
    expect digits_in(tab, ".face") == "1120101 202111 22022 1221 010 11 2"
    expect text_of(tab, "#headline") == "You gave up" and text_of(tab, "#spent") == "38"
    expect tab.count(css(".earned, #buy, #give-up, #needed, .keepsake, .toast")) == 0
    expect not tab.is_visible("Copy a challenge for a friend")
    expect tab.stored(:local, clover_key) == ended
    tab.click("Clover 1")
    expect text_of(tab, "#level-clover small") == "3 colors, 7 wide"
    expect tab.count(css(".picker .earned")) == 0
    tab.reload()
  }
}

test "a win in another tab withdraws the question, and can't be given up" {
  (first, second) = (open_clover(), open_clover())
  first.click("Give up")
  expect first.count(css(confirm_button)) == 1
  win_clover(second)
  expect first.count(css("{confirm_button}, #give-up")) == 0
  expect text_of(first, "#headline") == "Perfect"
}

test "a try isn't given up unless that's saved, or a reload would let it be won" {
  tab = open_clover()
  buy(tab, [(6, 0)])
  tab.set_storage_full(true)
  always(() => tab.count(css(".face")) == 1, () => give_up(tab))
  expect text_of(tab, ".toast").contains("Giving up couldn’t be saved")
  tab.set_storage_full(false)
  give_up(tab)
  tab.reload()
  expect text_of(tab, "#headline") == "You gave up" and text_of(tab, "#spent") == "2"
}

test "giving up in a tab whose save once failed doesn't erase a win from another tab" {
  (first, second) = (open_clover(), open_tab("/?puzzle=clover-1", browser: "other"))
  first.set_storage_full(true)
  buy(first, [(6, 0)])
  first.set_storage_full(false)
  win_clover(second)
  fall_behind(first, second, clover_key)
  give_up(first)
  first.reload()
  expect text_of(first, "#headline") == "Perfect"
}

test "nor can that tab win a try that another has given up, and it catches up" {
  (first, second) = (open_clover(), open_clover())
  first.set_storage_full(true)
  pencil_top(first, clover_top)
  first.set_storage_full(false)
  give_up(second)
  is_retried = each(false, true)
  if is_retried { second.click("Try again") }
  newest = second.stored(:local, clover_key)
  first.press("n")
  expect text_of(first, "#headline, #try") == if is_retried { "Try 2" } else { "You gave up" }
  expect first.stored(:local, clover_key) == newest
  second.click("Clover 1")
  expect second.count(css(".earned")) == 0
}
