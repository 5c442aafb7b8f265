// What becomes of a tab's play after the browser's storage has been too full to save it.
import test_tabs { BrowserTab, css, open_tab }
import ./player { buy, cell, digits_in, name_row, open_clover, open_spark, spark_top, text_of }

with test_tabs

fn says_it_is_unsaved(tab: BrowserTab) -> Bool { tab.screen().contains("be saved on this device") }

fn board_and_spent(tab: BrowserTab) -> (Text, Text) {
  (digits_in(tab, ".face"), text_of(tab, "#spent"))
}

test "once there's room, a win goes in the record, though another tab has saved that since" {
  tab = open_tab("/?puzzle=sprig-1")
  tab.set_storage_full(true)
  tab.click("Sprig 1")
  tab.click(css("#level-spark"))
  tab.set_storage_full(false)
  tab.click("Dismiss")
  _ = open_clover()
  buy(tab, [(3, 0), (2, 1), (1, 1), (0, 2)])
  name_row(tab, spark_top)
  tab.click("Another Spark")
  tab.reload()
  tab.click("Spark 2")
  expect tab.count(css("#level-spark .earned")) == 3
  expect text_of(tab, "#level-spark :is(.record small, .crowns)") == "1 won|1 crown"
}

test "an unsaved move gives way to another tab's, or else is saved with the next" {
  tab = open_spark()
  tab.set_storage_full(true)
  buy(tab, [(3, 0)])
  tab.set_storage_full(false)
  has_gone_on = each(true, false)
  other = open_spark()
  if has_gone_on { buy(other, [(0, 0)]) }
  buy(tab, [(2, 1)])
  expected = if has_gone_on { ("1... ... .1 .", "18") } else { (".... ... .1 1", "9") }
  for each_tab in [tab, other] {
    expect board_and_spent(each_tab) == expected
    each_tab.reload()
    expect board_and_spent(each_tab) == expected
  }
}

test "a move that isn't saved is said not to be, even after the notice has been dismissed" {
  tab = open_spark()
  tab.set_storage_full(true)
  buy(tab, [(3, 0)])
  tab.click("Dismiss")
  buy(tab, [(2, 1)])
  expect says_it_is_unsaved(tab)
}
