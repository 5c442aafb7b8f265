// What becomes of a tab's play when the browser's storage is too full to save it, and afterward.
import json
import random
import test_tabs { BrowserTab, css, open_blank_tab, open_tab }
import ../player {
  buy, clover_key, clover_top, crowns_in_picker, digits_in, fall_behind, give_up, name_row,
  open_clover, open_spark, pencil, pencil_top, press_all, record_key, spark_key, spark_record,
  spark_top, standing, text_of, win_clover, win_spark_at_target,
}
import ../rules/cells
import ../rules/progress { Progress }

with test_tabs

fn says_it_is_unsaved(tab: BrowserTab) -> Bool { tab.screen().contains("be saved on this device") }

fn board_and_spent(tab: BrowserTab) -> (Text, Text) {
  (digits_in(tab, ".face"), text_of(tab, "#spent"))
}

test "once there's room, a win goes in the record, though another tab has saved that since" {
  tab = open_tab("/?puzzle=sprig-1")
  tab.set_storage_full(true)
  tab.click("Sprig 1")
  tab.click(css("#level-spark"))
  tab.set_storage_full(false)
  tab.click("Dismiss")
  _ = open_clover()
  buy(tab, [(3, 0), (2, 1), (1, 1), (0, 2)])
  name_row(tab, spark_top)
  tab.click("Another Spark")
  tab.reload()
  tab.click("Spark 2")
  expect tab.count(css("#level-spark .earned")) == 3
  expect text_of(tab, "#level-spark :is(.record small, .crowns)") == "1 won|1 crown"
}

test "an unsaved move gives way to another tab's, or else is saved with the next" {
  tab = open_spark()
  tab.set_storage_full(true)
  buy(tab, [(3, 0)])
  tab.set_storage_full(false)
  has_gone_on = each(true, false)
  other = open_spark()
  if has_gone_on { buy(other, [(0, 0)]) }
  buy(tab, [(2, 1)])
  expected = if has_gone_on { ("1... ... .1 .", "18") } else { (".... ... .1 1", "9") }
  for each_tab in [tab, other] {
    expect board_and_spent(each_tab) == expected
    each_tab.reload()
    expect board_and_spent(each_tab) == expected
  }
}

test "a move that isn't saved is said not to be, even after the notice has been dismissed" {
  tab = open_spark()
  tab.set_storage_full(true)
  buy(tab, [(3, 0)])
  tab.click("Dismiss")
  buy(tab, [(2, 1)])
  expect says_it_is_unsaved(tab)
}

// The tab says whether it has anything unsaved, however often its notices have been dismissed.
fn expect_to_say(tab: BrowserTab, is_unsaved: Bool) {
  for _ in 0..tab.count(css("#notices button")) { tab.click(css("#notices p:last-child button")) }
  expect says_it_is_unsaved(tab) == is_unsaved
}

test "as storage fills and empties, each tab shows the saved game, or says that it doesn't" {
  set_time_limit(2m)
  var rng = random.new(each(0..4))
  tabs = [open_clover(), open_clover()]

  // Each move pencils the next cell, so a game is the list of its colors.
  var saved = List<Text>()
  var unsaved: List<List<Text>?> = [none, none]
  for cell in cells.all(7) {
    (mover, is_full, color) = (rng.below(2), rng.below(2) == 0, rng.below(3))
    for tab in tabs { tab.set_storage_full(is_full) }
    pencil(tabs[mover], cell.row, cell.column, color)
    after = (unsaved[mover] else saved) + ["{color}"]
    if is_full { unsaved[mover] = after } else { (saved, unsaved) = (after, [none, none]) }

    for at, tab in tabs {
      expect tab.texts(css(".mark")) == (unsaved[at] else saved)
      expect_to_say(tab, unsaved[at] is not none)
    }
  }

  expect open_clover().texts(css(".mark")) == saved
}

test "as storage fills and empties, every win in either tab is in the record, or is said not to be" {
  set_time_limit(2m)
  var rng = random.new(each(0..4))
  var numbers = [100, 200]
  tabs = [open_tab("/?puzzle=spark-100"), open_tab("/?puzzle=spark-200")]
  var recorded = List<Int>()
  var unsaved: List<List<Int>> = [[], []]
  for _ in 0..20 {
    (mover, is_full) = (rng.below(2), rng.below(2) == 0)
    tab = tabs[mover]
    for each_tab in tabs { each_tab.set_storage_full(is_full) }
    if tab.count(css("#headline")) == 0 {
      tab.click(css("#cell-0-0"))
      press_all(tab, "u right u right u right u n")
      if not recorded.has(numbers[mover]) { unsaved[mover].push(numbers[mover]) }
    } else if rng.below(3) == 0 and unsaved[mover].has(numbers[mover]) and not is_full {
      tab.click("Try again")
    } else {
      tab.click("Another Spark")
      numbers[mover] += 1
    }

    if not is_full { recorded.append(replace(edit unsaved[mover], [])) }
    record = json.decode<Progress>(tab.stored(:local, record_key) else "")
    expect record.wins.map(win => Int(win.id.number)) == recorded
    if not is_full or not unsaved[mover].is_empty() { expect_to_say(tab, is_full) }
  }

  for at, tab in tabs {
    tab.click(css("#level"))
    expect text_of(tab, "#level-spark .record small") == "{recorded.size + unsaved[at].size} won"
  }
}

test "a tab with an unsaved move, that missed another's, catches up at its next and erases nothing" {
  tab = open_spark()
  tab.set_storage_full(true)
  buy(tab, [(3, 0)])
  tab.set_storage_full(each(false, true))
  other = open_tab("/?puzzle=spark-1", browser: "other")
  buy(other, [(0, 0)])
  newest = other.stored(:local, spark_key)
  fall_behind(tab, other, spark_key)
  buy(tab, [(2, 1)])
  expect board_and_spent(tab) == board_and_spent(other)
  expect tab.stored(:local, spark_key) == newest
  tab.set_storage_full(false)
  buy(tab, [(2, 1)])
  tab.reload()
  expect board_and_spent(tab) == ("1... ... .1 .", "18")
}

test "unsaved moves outlast the loss of the save, or a move in another puzzle" {
  tab = open_spark()
  buy(tab, [(3, 0)])
  tab.set_storage_full(true)
  pencil(tab, 0, 0, 1)
  tab.set_storage_full(false)
  (key, text): (Text, Text?) =
    each((spark_key, none), (spark_key, some(`{"bou`)), ("game:spark-10", some("\{}")))
  tab.store(:local, key, text, is_heard: each(true, false))
  pencil(tab, 0, 1, 0)
  tab.click("Undo")
  expect tab.is_enabled("Undo") and not says_it_is_unsaved(tab)
  tab.reload()
  expect text_of(tab, ".mark, #spent") == "1|3"
}

test "the game can be played when nothing can be saved" {
  tab = open_clover()
  tab.set_storage_full(true)
  win_clover(tab)
  expect text_of(tab, "#headline") == "Perfect"
}

test "a tab whose save once failed doesn't erase a win from another tab" {
  (first, second) = (open_clover(), open_tab("/?puzzle=clover-1", browser: "other"))
  first.set_storage_full(true)
  buy(first, [(6, 0)])
  first.set_storage_full(false)
  win_clover(second)
  fall_behind(first, second, clover_key)
  pencil(first, 0, 0, 2)
  first.reload()
  expect text_of(first, "#spent") == "85" and text_of(first, "#headline") == "Perfect"
}

test "a try isn't given up unless that's saved, or a reload would let it be won" {
  tab = open_clover()
  buy(tab, [(6, 0)])
  tab.set_storage_full(true)
  always(() => tab.count(css(".face")) == 1, () => give_up(tab))
  expect text_of(tab, ".toast").contains("Giving up couldn’t be saved")
  tab.set_storage_full(false)
  give_up(tab)
  tab.reload()
  expect text_of(tab, "#headline") == "You gave up" and text_of(tab, "#spent") == "2"
}

test "giving up in a tab whose save once failed doesn't erase a win from another tab" {
  (first, second) = (open_clover(), open_tab("/?puzzle=clover-1", browser: "other"))
  first.set_storage_full(true)
  buy(first, [(6, 0)])
  first.set_storage_full(false)
  win_clover(second)
  fall_behind(first, second, clover_key)
  give_up(first)
  first.reload()
  expect text_of(first, "#headline") == "Perfect"
}

test "a tab whose save once failed can't win a try that another has given up, and catches up" {
  (first, second) = (open_clover(), open_clover())
  first.set_storage_full(true)
  pencil_top(first, clover_top)
  first.set_storage_full(false)
  give_up(second)
  is_retried = each(false, true)
  if is_retried { second.click("Try again") }
  newest = second.stored(:local, clover_key)
  first.press("n")
  expect text_of(first, "#headline, #try") == if is_retried { "Try 2" } else { "You gave up" }
  expect first.stored(:local, clover_key) == newest
  second.click("Clover 1")
  expect second.count(css(".earned")) == 0
}

test "a give-up that couldn't be saved leaves the crown within reach" {
  tab = open_spark()
  tab.set_storage_full(true)
  give_up(tab)
  expect text_of(tab, "#reach") == "Crown within reach"
}

test "a new try can be played when nothing can be saved" {
  tab = open_spark()
  give_up(tab)
  tab.set_storage_full(true)
  tab.click("Try again")
  win_spark_at_target(tab)
  expect text_of(tab, "#headline") == "Perfect" and standing(tab) == ("Try 2", 3)
}

test "a win whose stars couldn't be saved gets them when it's next opened" {
  tab = open_blank_tab()
  tab.set_storage_full(true)
  tab.visit("/?puzzle=clover-1")
  tab.set_storage_full(false)

  _ = open_spark()

  // This leaves storage as if there had been room for the game, but not for its stars.
  record = tab.stored(:local, record_key)
  win_clover(tab)
  tab.store(:local, record_key, record, is_heard: false)
  tab.reload()
  expect text_of(tab, "#headline") == "Perfect"
  tab.click("Clover 1")
  expect tab.count(css("#level-clover .earned")) == 3
}

fn win_spark_unsaved_and_make_room() -> BrowserTab {
  tab = open_spark()
  tab.set_storage_full(true)
  win_spark_at_target(tab)
  expect text_of(tab, "#headline") == "Perfect"
  expect text_of(tab, ".result #unsaved") == "Your play couldn’t be saved on this device."
  tab.set_storage_full(false)
  tab
}

test "once there's room, trying again saves the win, its crown and its good cells" {
  tab = win_spark_unsaved_and_make_room()
  tab.click("Try again")
  expect tab.count(css("#unsaved")) == 0
  tab.reload()
  expect text_of(tab, "#try") == "Try 2"
  expect tab.is_visible("Buy last try’s 4 good cells for 27 coins")
  expect spark_record(tab) == (3, "1 won") and crowns_in_picker(tab) == "1 crown"
}

test "a win that was never saved is gone after a reload, and its crown is still to be earned" {
  tab = win_spark_unsaved_and_make_room()
  tab.reload()
  expect tab.count(css("#try")) == 0 and text_of(tab, "#spent") == "0"
  expect text_of(tab, "#reach") == "Crown within reach" and spark_record(tab) == (0, "")
}
