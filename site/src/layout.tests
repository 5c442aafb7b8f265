// That the page fits a small window. What a move scrolls into sight is in scrolling.tests.
import test_tabs { css, open_blank_tab, open_tab }
import ./player {
  buy, cell, confirm_button, expect_in_sight, give_up, name_row, open_spark, pencil_top, spark_top,
  text_of,
}
import ./rules/levels { Level }

with test_tabs

test "the widest puzzles fit a phone, above its controls" {
  tab = open_tab("/?puzzle=" + each("beacon-2", "rose-2"))
  tab.resize(360, 640)
  expect not tab.overflows_horizontally(css("html"))
  expect not tab.bounding_box(css(".board")).overlaps(tab.bounding_box(css(".dock")))
}

test "the buttons fit the narrowest phone" {
  tab = open_tab("/?puzzle=rose-2")
  tab.resize(320, 568)
  tab.click(cell(0, 0))
  expect not tab.overflows_horizontally(css(".controls"))
}

test "nothing spills off a phone, at any level, with the longest words showing" {
  set_time_limit(2m)
  level = each(Level.all)
  tab = open_tab("/?puzzle={level.name}-999999")
  pencil_top(tab, List.filled(level.width, 0))
  for width in [320, 360] {
    tab.resize(width, 568)
    for part in ["html", ".controls"] { expect not tab.overflows_horizontally(css(part)) }
    expect tab.bounding_box(css("h1")).height <= tab.bounding_box(css("header")).height
  }
}

test "the header fits a touch screen, whose buttons are larger, with both arrows showing" {
  set_time_limit(2m)
  tab = open_blank_tab()
  tab.add_touch_screen()
  tab.resize(320, 568)
  for level in Level.all {
    for number in [2, 999_999] {
      tab.visit("/?puzzle={level.name}-{number}")
      expect not tab.overflows_horizontally(css("header"))
      help = tab.bounding_box("How to play")
      expect help.x + help.width <= 320.0
    }
  }
}

test "a late try's standing, its account and each dialog fit the narrowest phone" {
  tab = open_tab("/?puzzle=rose-1")
  tab.resize(320, 568)
  tab.store(
    :local,
    "game:rose-1",
    `{"retry": {"number": 1000, "best_stars": 3, "has_crown": true}}`,
  )
  name_row(tab, List.filled(10, 0))
  steps = [css("#give-up"), css(confirm_button), css("#level"), "Close", "How to play"]
  for step in steps {
    tab.click(step)
    for part in ["html", ".standing", ".result", "dialog"] {
      expect tab.count(css(part)) == 0 or not tab.overflows_horizontally(css(part))
    }
  }

  expect text_of(tab, "#try") == "Try 1000" and text_of(tab, "#sum") == "170 + 0 + 31 − 170 = 31"
}

test "on the narrowest phone, a try's standing is clear of the cells and the controls" {
  set_time_limit(2m)
  level = each("spark", "sprig", "beacon")
  tab = open_tab("/?puzzle={level}-1")
  tab.resize(320, 568)
  for step in ["Give up", "Try again", "Give up"] {
    expect_in_sight(tab, ".standing > *", 568)
    for part in tab.bounding_boxes(css(".standing > *")) {
      expect not tab.bounding_boxes(css(".cover")).any(cell => cell.overlaps(part))
    }

    if step == "Give up" { give_up(tab) } else { tab.click(step) }
  }
}

test "after a win, the ways onward are above the account, and in sight without scrolling" {
  tab = open_spark()
  tab.resize(1280, 800)
  buy(tab, [(3, 0), (2, 1), (1, 1), (0, 2)])
  name_row(tab, spark_top)
  expect tab.texts(css(".onward a")) == ["Another Spark", "On to Sprig"]
  expect_in_sight(tab, "h1, .onward a", 800)
  expect tab.bounding_box(css(".onward")).y < tab.bounding_box(css(".account")).y
}
