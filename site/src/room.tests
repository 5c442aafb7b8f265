// What becomes of a tab's play after the browser's storage has been too full to save it.
import json
import random
import test_tabs { BrowserTab, css, open_tab }
import ./player {
  buy, digits_in, fall_behind, name_row, open_clover, open_spark, pencil, press_all, record_key,
  spark_key, spark_top, text_of,
}
import ./rules/cells
import ./rules/progress { Progress }

with test_tabs

fn says_it_is_unsaved(tab: BrowserTab) -> Bool { tab.screen().contains("be saved on this device") }

fn board_and_spent(tab: BrowserTab) -> (Text, Text) {
  (digits_in(tab, ".face"), text_of(tab, "#spent"))
}

test "once there's room, a win goes in the record, though another tab has saved that since" {
  tab = open_tab("/?puzzle=sprig-1")
  tab.set_storage_full(true)
  tab.click("Sprig 1")
  tab.click(css("#level-spark"))
  tab.set_storage_full(false)
  tab.click("Dismiss")
  _ = open_clover()
  buy(tab, [(3, 0), (2, 1), (1, 1), (0, 2)])
  name_row(tab, spark_top)
  tab.click("Another Spark")
  tab.reload()
  tab.click("Spark 2")
  expect tab.count(css("#level-spark .earned")) == 3
  expect text_of(tab, "#level-spark :is(.record small, .crowns)") == "1 won|1 crown"
}

test "an unsaved move gives way to another tab's, or else is saved with the next" {
  tab = open_spark()
  tab.set_storage_full(true)
  buy(tab, [(3, 0)])
  tab.set_storage_full(false)
  has_gone_on = each(true, false)
  other = open_spark()
  if has_gone_on { buy(other, [(0, 0)]) }
  buy(tab, [(2, 1)])
  expected = if has_gone_on { ("1... ... .1 .", "18") } else { (".... ... .1 1", "9") }
  for each_tab in [tab, other] {
    expect board_and_spent(each_tab) == expected
    each_tab.reload()
    expect board_and_spent(each_tab) == expected
  }
}

test "a move that isn't saved is said not to be, even after the notice has been dismissed" {
  tab = open_spark()
  tab.set_storage_full(true)
  buy(tab, [(3, 0)])
  tab.click("Dismiss")
  buy(tab, [(2, 1)])
  expect says_it_is_unsaved(tab)
}

// The tab says whether it has anything unsaved, however often its notices have been dismissed.
fn expect_to_say(tab: BrowserTab, is_unsaved: Bool) {
  for _ in 0..tab.count(css("#notices button")) { tab.click(css("#notices p:last-child button")) }
  expect says_it_is_unsaved(tab) == is_unsaved
}

test "as storage fills and empties, each tab shows the saved game, or says that it doesn't" {
  set_time_limit(2m)
  var rng = random.new(each(0..4))
  tabs = [open_clover(), open_clover()]

  // Each move pencils the next cell, so a game is the list of its colors.
  var saved = List<Text>()
  var unsaved: List<List<Text>?> = [none, none]
  for cell in cells.all(7) {
    (mover, is_full, color) = (rng.below(2), rng.below(2) == 0, rng.below(3))
    for tab in tabs { tab.set_storage_full(is_full) }
    pencil(tabs[mover], cell.row, cell.column, color)
    after = (unsaved[mover] else saved) + ["{color}"]
    if is_full { unsaved[mover] = after } else { (saved, unsaved) = (after, [none, none]) }

    for at, tab in tabs {
      expect tab.texts(css(".mark")) == (unsaved[at] else saved)
      expect_to_say(tab, unsaved[at] is not none)
    }
  }

  expect open_clover().texts(css(".mark")) == saved
}

test "as storage fills and empties, every win in either tab is in the record, or is said not to be" {
  set_time_limit(2m)
  var rng = random.new(each(0..4))
  var numbers = [100, 200]
  tabs = [open_tab("/?puzzle=spark-100"), open_tab("/?puzzle=spark-200")]
  var recorded = List<Int>()
  var unsaved: List<List<Int>> = [[], []]
  for _ in 0..20 {
    (mover, is_full) = (rng.below(2), rng.below(2) == 0)
    tab = tabs[mover]
    for each_tab in tabs { each_tab.set_storage_full(is_full) }
    if tab.count(css("#headline")) == 0 {
      tab.click(css("#cell-0-0"))
      press_all(tab, "u right u right u right u n")
      if not recorded.has(numbers[mover]) { unsaved[mover].push(numbers[mover]) }
    } else if rng.below(3) == 0 and unsaved[mover].has(numbers[mover]) and not is_full {
      tab.click("Try again")
    } else {
      tab.click("Another Spark")
      numbers[mover] += 1
    }

    if not is_full { recorded.append(replace(edit unsaved[mover], [])) }
    record = json.decode<Progress>(tab.stored(:local, record_key) else "")
    expect record.wins.map(win => Int(win.id.number)) == recorded
    if not is_full or not unsaved[mover].is_empty() { expect_to_say(tab, is_full) }
  }

  for at, tab in tabs {
    tab.click(css("#level"))
    expect text_of(tab, "#level-spark .record small") == "{recorded.size + unsaved[at].size} won"
  }
}

test "a tab that missed the other's move catches up at its next, and erases nothing" {
  tab = open_spark()
  tab.set_storage_full(true)
  buy(tab, [(3, 0)])
  tab.set_storage_full(each(false, true))
  other = open_tab("/?puzzle=spark-1", browser: "other")
  buy(other, [(0, 0)])
  newest = other.stored(:local, spark_key)
  fall_behind(tab, other, spark_key)
  buy(tab, [(2, 1)])
  expect board_and_spent(tab) == board_and_spent(other)
  expect tab.stored(:local, spark_key) == newest
  tab.set_storage_full(false)
  buy(tab, [(2, 1)])
  tab.reload()
  expect board_and_spent(tab) == ("1... ... .1 .", "18")
}

test "unsaved moves outlast the loss of the save, or a move in another puzzle" {
  tab = open_spark()
  buy(tab, [(3, 0)])
  tab.set_storage_full(true)
  pencil(tab, 0, 0, 1)
  tab.set_storage_full(false)
  (key, text): (Text, Text?) =
    each((spark_key, none), (spark_key, some(`{"bou`)), ("game:spark-10", some("\{}")))
  tab.store(:local, key, text, is_heard: each(true, false))
  pencil(tab, 0, 1, 0)
  tab.click("Undo")
  expect tab.is_enabled("Undo") and not says_it_is_unsaved(tab)
  tab.reload()
  expect text_of(tab, ".mark, #spent") == "1|3"
}
