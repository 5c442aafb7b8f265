// What the page says when something that it saved can't be read.
import test_tabs { BrowserTab, css }
import ./player { buy, open_clover, text_of }

with test_tabs

const game_key = "game:clover-1"

fn says_game_is_damaged(tab: BrowserTab) -> Bool {
  text_of(tab, ".toast").contains("saved game couldn’t be read")
}

test "a save that's cut short is said to be unreadable, until there's a new one" {
  tab = open_clover()
  expect not says_game_is_damaged(tab)
  buy(tab, [(6, 0)])
  tab.store(:local, game_key, tab.stored(:local, game_key)?.first_bytes(20), is_heard: false)
  tab.reload()
  expect says_game_is_damaged(tab) and text_of(tab, "#spent") == "0"
  buy(tab, [(6, 0)])
  tab.reload()
  expect not says_game_is_damaged(tab) and text_of(tab, "#spent") == "2"
}
