import test_tabs { BrowserTab, becomes_true, css, open_blank_tab, open_tab, wait }
import ./player {
  buy, cell, digits_in, fall_behind, give_up, move_to_chromium, name_row, open_clover, open_spark,
  pencil, selected_cell, spark_key, spark_top, text_of,
}

with test_tabs

const button = "#offer"

fn offer(tab: BrowserTab) -> Text { text_of(tab, button) }

// Of these cells, 3.1 and 4.1 are well bought. The second try is 1011 110 01 1.
fn reach_try_2() -> BrowserTab {
  tab = open_spark()
  buy(tab, [(0, 0), (1, 0), (2, 0), (3, 0)])
  expect offer(tab) == ""
  name_row(tab, spark_top)
  expect offer(tab) == ""
  tab.click("Try again")
  tab
}

test "one press buys last try's good cells, in that order, and isn't a hint" {
  tab = reach_try_2()
  tab.click("Buy last try’s 2 good cells for 9 coins")
  expect digits_in(tab, ".face") == ".... ... 0. 1" and text_of(tab, ".purse dd") == "9|27|4"
  expect offer(tab) == "" and tab.is_focused(css(selected_cell))
  buy(tab, [(1, 1), (0, 1)])
  name_row(tab, [1, 0, 1, 1])
  expect tab.count(css(".result .earned")) == 3 and tab.count(css(".crown")) == 0
  expect text_of(tab, "#bought .line span")
    == "Row 3, cell 1|Row 4, cell 1|Row 2, cell 2|Top cell B"
}

test "the offer takes just the covered cells, also after a reload, and clears their marks and Undo" {
  tab = reach_try_2()
  buy(tab, [(3, 0)])
  tab.reload()
  expect offer(tab) == "Buy last try’s 1 good cell for 6 coins"
  pencil(tab, 2, 0, 1)
  pencil(tab, 0, 0, 1)
  tab.click(css(button))
  expect digits_in(tab, ".face") == ".... ... 0. 1" and digits_in(tab, ".mark") == "1... ... .. ."
  expect text_of(tab, "#spent") == "9" and tab.is_disabled("Undo") and tab.is_focused(cell(0, 0))
}

test "the offer goes when the try ends, and remembers only the try just before" {
  tab = open_clover()
  buy(tab, [(6, 0), (0, 6), (2, 3)])
  give_up(tab)
  tab.click("Try again")
  expect offer(tab) == "Buy last try’s 1 good cell for 2 coins"
  give_up(tab)
  expect offer(tab) == "" and tab.is_focused(css("#headline"))
  tab.click("Try again")
  expect text_of(tab, "#try") == "Try 3" and offer(tab) == ""
}

test "on the narrowest phone the offer covers no cell, and works by keyboard" {
  set_time_limit(2m)
  tab = open_tab("/?puzzle=rose-1")
  tab.resize(320, 568)
  buy(tab, [(9, 0), (5, 4), (5, 0), (5, 1), (5, 2), (4, 0), (2, 0), (2, 6), (1, 0), (0, 0)])
  give_up(tab)
  tab.click("Try again")
  expect offer(tab) == "Buy last try’s 10 good cells for 170 coins"
  box = tab.bounding_box(css(button))
  expect box.y >= 0.0 and not tab.bounding_boxes(css(".cover, .dock")).any(it => it.overlaps(box))
  for part in ["html", button] { expect not tab.overflows_horizontally(css(part)) }

  // These pass Give up, five pencils, Uncover, Hint and Name.
  for _ in 0..10 { tab.press("tab") }
  expect tab.is_focused(css(button))
  tab.press(each("enter", "space"))
  expect text_of(tab, ".purse dd") == "170|170|1" and tab.is_focused(css(selected_cell))
  name_row(tab, [3, 0, 2, 1, 3, 2, 2, 1, 4, 1])
  expect tab.count(css(".result .earned")) == 3
}

test "an offer that's pressed in two tabs is paid for once" {
  (first, second) = (reach_try_2(), open_tab("/?puzzle=spark-1", browser: "frozen"))
  second.store(:local, spark_key, first.stored(:local, spark_key))
  first.click(css(button))
  fall_behind(second, first, spark_key)
  second.click(css(button))
  expect second.stored(:local, spark_key) == first.stored(:local, spark_key)
  for tab in [first, second] {
    expect digits_in(tab, ".face") == ".... ... 0. 1" and text_of(tab, "#spent") == "9"
    expect offer(tab) == "" and tab.is_focused(css(selected_cell))
  }
}

test "a press on an offer that's out of date charges nothing, and shows the new one" {
  (first, second) = (reach_try_2(), open_tab("/?puzzle=spark-1", browser: "frozen"))
  second.store(:local, spark_key, first.stored(:local, spark_key))
  buy(first, [(3, 0)])
  fall_behind(second, first, spark_key)
  second.click("Buy last try’s 2 good cells for 9 coins")
  expect text_of(second, "#spent") == "3"
  expect offer(second) == "Buy last try’s 1 good cell for 6 coins"
}

test "a try that was begun before there were offers has none, but the next one has" {
  tab = open_blank_tab()
  tab.store(
    :local,
    spark_key,
    `{"retry":{"number":2,"best_stars":2,"has_crown":false},"bought":[{"row":3,"column":0}],`
      + `"marks":[],"wrong_answers":[],"has_used_hints":false,"is_unwarned":true,"is_won":false,`
      + `"has_given_up":false}`,
  )
  tab.visit("/?puzzle=spark-1")
  expect digits_in(tab, ".face") == ".... ... .. 1" and text_of(tab, "#try, #spent") == "3|Try 2"
  expect offer(tab) == "" and tab.count(css(".toast")) == 0
  give_up(tab)
  tab.click("Try again")
  expect offer(tab) == "Buy last try’s 1 good cell for 3 coins"
}

test "the offer leaves out a cell that would follow, which Uncover still warns about" {
  tab = reach_try_2()
  buy(tab, [(2, 1)])
  before = text_of(tab, "#spent").to_int() else panic("Spent is a number")
  tab.click("Buy last try’s 1 good cell for 6 coins")
  expect digits_in(tab, ".face") == ".... ... 01 ." and text_of(tab, "#spent") == "{before + 6}"
  expect offer(tab) == "" and tab.count(css(".notice")) == 0
  buy(tab, [(3, 0)])
  expect tab.is_visible("Pay 3 coins anyway")
}

type Exit = key | uncover | other_tab

test "however the offer goes in the middle of a try, the focus is on the selected cell" {
  set_time_limit(2m)
  tab = reach_try_2()
  buy(tab, [(2, 0)])
  tab.click(cell(3, 0))
  move_to_chromium(tab)
  tab.focus(css(button))
  match each(Exit.all) {
    :key => tab.press("u")
    :uncover => tab.click(css("#buy"))
    :other_tab => open_spark().click(css(button))
  }

  expect becomes_true(1s, () => offer(tab) == "") and tab.is_focused(cell(3, 0))
}

test "no control moves when the offer goes, so a double click does no more than a click" {
  set_time_limit(2m)
  tab = reach_try_2()
  (width, height) = each((1280, 800), (390, 760))
  tab.resize(width, height)
  before = tab.bounding_box(css(".controls"))
  tab.double_click(css(button))
  expect tab.bounding_box(css(".controls")) == before
  expect text_of(tab, "#spent") == "9" and tab.count(css(".mark, .notice")) == 0
}

// After this fine, the offer stops short of C, the last of the four good cells.
fn reach_an_offer_that_stops_short(tab: BrowserTab) {
  tab.visit("/?puzzle=spark-1")
  buy(tab, [(3, 0), (2, 1), (1, 1), (0, 2)])
  give_up(tab)
  tab.click("Try again")
  tab.click(css(button))
  give_up(tab)
  tab.click("Try again")
  name_row(tab, [0, 1, 0, 0])
  expect text_of(tab, "#spent") == "13" and offer(tab) == "Buy last try’s 3 good cells for 17 coins"
}

test "a double tap buys only what the offer showed at first, and a later tap buys the rest" {
  set_time_limit(2m)
  tab = open_blank_tab()
  tab.add_touch_screen()
  tab.resize(each(320, 390), 700)
  reach_an_offer_that_stops_short(tab)
  tab.tap(css(button))
  wait(150ms)
  tab.tap(css(button))
  expect text_of(tab, ".purse dd") == "30|27|2" and tab.count(css("#cell-0-2 .face")) == 0
  expect offer(tab) == "Buy last try’s 1 good cell for 10 coins"
  wait(1s)
  tab.tap(css(button))
  expect text_of(tab, ".purse dd") == "40|27|1"
}
