import test_tabs { css, open_blank_tab, open_tab }
import ./player {
  buy, cell, confirm_button, digits_in, move_to_chromium, name_row, open_clover, pencil_top,
  text_of,
}
import ./rules/levels { Level }

with test_tabs

test "the widest puzzles fit a phone, above its controls" {
  tab = open_tab("/?puzzle=" + each("beacon-2", "rose-2"))
  tab.resize(360, 640)
  expect not tab.overflows_horizontally(css("html"))
  expect not tab.bounding_box(css(".board")).overlaps(tab.bounding_box(css(".dock")))
}

test "the buttons fit the narrowest phone" {
  tab = open_tab("/?puzzle=rose-2")
  tab.resize(320, 568)
  tab.click(cell(0, 0))
  expect not tab.overflows_horizontally(css(".controls"))
}

test "nothing spills off a phone, at any level, with the longest words showing" {
  set_time_limit(2m)
  level = each(Level.all)
  tab = open_tab("/?puzzle={level.name}-999999")
  pencil_top(tab, List.filled(level.width, 0))
  for width in [320, 360] {
    tab.resize(width, 568)
    for part in ["html", ".controls"] { expect not tab.overflows_horizontally(css(part)) }
    expect tab.bounding_box(css("h1")).height <= tab.bounding_box(css("header")).height
  }
}

test "nor on a touch screen, whose buttons are larger, with both arrows showing" {
  set_time_limit(2m)
  tab = open_blank_tab()
  tab.add_touch_screen()
  tab.resize(320, 568)
  for level in Level.all {
    for number in [2, 999_999] {
      tab.visit("/?puzzle={level.name}-{number}")
      expect not tab.overflows_horizontally(css("header"))
      help = tab.bounding_box("How to play")
      expect help.x + help.width <= 320.0
    }
  }
}

test "nor does a late try's standing, its account, the question before it or the picker" {
  tab = open_tab("/?puzzle=rose-1")
  tab.resize(320, 568)
  tab.store(
    :local,
    "game:rose-1",
    `{"retry": {"number": 1000, "best_stars": 3, "has_crown": true}}`,
  )
  name_row(tab, List.filled(10, 0))
  steps = [css("#give-up"), css(confirm_button), css("#level"), "Close", "How to play"]
  for step in steps {
    tab.click(step)
    for part in ["html", ".standing", ".result", "dialog"] {
      expect tab.count(css(part)) == 0 or not tab.overflows_horizontally(css(part))
    }
  }

  expect text_of(tab, "#try") == "Try 1000" and text_of(tab, "#sum") == "170 + 0 + 31 − 170 = 31"
}

test "the warning leaves Uncover where it was, so a double click can't pay" {
  tab = open_clover()
  buy(tab, [(6, 0), (5, 0)])
  for (width, height) in [(1280, 800), (390, 760)] {
    tab.resize(width, height)
    tab.click(cell(5, 1))
    before = tab.bounding_box(css("#buy"))
    tab.double_click(css("#buy"))
    expect tab.bounding_box(css("#buy")) == before and text_of(tab, "#spent") == "7"
    tab.click("Keep my coins")
  }
}

test "keys still work once Uncover has been clicked, and so disabled" {
  tab = open_clover()
  move_to_chromium(tab)
  tab.click(css("#buy"))
  tab.press("up")
  tab.press("1")
  expect digits_in(tab, ".mark") == "....... ...... ..... .... ... .1 ."
}

test "random clicks and keys break nothing" {
  set_time_limit(2m)
  open_clover().run_random_steps(60)
}
