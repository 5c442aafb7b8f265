// In a small window the controls and their notices lie over the foot of the page. These check
// that they're in sight, and don't hide the cells that the page is talking about.
import json
import test_tabs { BrowserTab, css, open_tab, wait }
import ./player {
  buy, clover_key, clover_top, expect_in_sight, expect_in_window, give_up, open_clover, open_spark,
  press_all, selected_cell, text_of,
}
import ./rules/cells { Cell }
import ./rules/dealer { deal }
import ./rules/levels { Level, PuzzleId }
import ./rules/saved { Mark, SavedGame }
import ./rules/wheel { Color }

with test_tabs

test "on a phone, the warning doesn't cover the cells that it points to" {
  tab = open_clover()
  tab.resize(360, 640)
  buy(tab, [(6, 0), (5, 0), (5, 1)])
  expect_in_sight(tab, ".spotlight", 640)
}

test "in a window that's half a laptop's screen, the arrows don't go under the controls" {
  tab = open_tab("/?puzzle=beacon-1")
  tab.resize(683, 650)
  tab.press("up")
  expect_in_sight(tab, ".cursor", 650)
}

// Puts Clover 1 in this state, as another tab would.
fn set_game(tab: BrowserTab, bought: List<Cell>, top: List<Color> = []) {
  marks = List.filled_by(top.size, column => Mark { cell: Cell(0, column), color: top[column] })
  tab.store(:local, clover_key, json.encode(SavedGame { bought, marks }))
}

test "in any window, what a move points to is in sight" {
  set_time_limit(2m)
  (width, height) = each((320, 568), (360, 640), (683, 650), (740, 360), (1280, 560))
  tab = open_clover()
  tab.resize(width, height)

  // A phone on its side has room for only a row or two above a notice.
  pointed_to = if height > 400 { ".cursor, .spotlight" } else { ".cursor" }

  // A full top row adds a line about guessing to the controls.
  set_game(tab, [Cell(6, 0), Cell(5, 0)], top: [0, 0, 0, 0, 0, 0, 0])
  for key in List.filled(6, "up") + List.filled(6, "down") + ["up"] {
    tab.press(key)
    expect_in_sight(tab, ".cursor", height)
  }

  tab.press("u")
  expect tab.is_visible("Keep my coins")
  expect_in_sight(tab, pointed_to, height)

  for _ in 0..6 { tab.press("up") }
  tab.press("n")
  expect tab.has_text(css(".notice"), "That can’t be it.")
  expect_in_sight(tab, ".spotlight", height)

  // The last of these hints is a long one, whose cells run from the top row to the sixth.
  set_game(tab, [
    Cell(1, 3), Cell(0, 6), Cell(5, 1), Cell(0, 2), Cell(0, 0), Cell(2, 3), Cell(5, 0),
  ])
  for _ in 0..4 {
    tab.click("Hint")
    expect_in_sight(tab, pointed_to, height)
    tab.click("Pencil it in for me")
  }

  set_game(tab, [], top: clover_top.map(color => Color(color)))
  tab.click("Guess the top row")
  wait(3s)
  expect_in_sight(tab, ".face", height)
}

test "on the narrowest phone, the account fits, and a line brings its cells into sight" {
  tab = open_clover()
  tab.resize(320, 568)
  buy(tab, [(6, 0), (0, 6), (2, 3)])
  give_up(tab)
  for part in ["html", ".result"] { expect not tab.overflows_horizontally(css(part)) }
  for line in ["#line-0-6", "#line-0-3"] {
    tab.click(css(line))
    expect_in_sight(tab, ".cursor, .spotlight", 568)
  }
}

test "a new try starts with its offer and its selected cell in sight" {
  set_time_limit(2m)
  (level, width, height) =
    each((Level.rose, 320, 568), (Level.beacon, 360, 640), (Level.spark, 1280, 560))
  id = PuzzleId { level, number: 1 }
  tab = open_tab("/?puzzle={id.text()}")
  tab.resize(width, height)
  ended = SavedGame { bought: deal(id).target_cells, has_given_up: true }
  tab.store(:local, "game:{id.text()}", json.encode(ended))
  tab.click("Try again")
  expect tab.count(css("#offer")) == 1
  expect_in_sight(tab, "#offer, .cursor", height)
}

test "on a large phone held sideways, the warning and its cell are in sight" {
  set_time_limit(2m)
  (width, height) = each((915, 412), (896, 414), (932, 430), (1024, 500))
  tab = open_spark()
  tab.resize(width, height)
  buy(tab, [(0, 0), (0, 1), (1, 0)])
  expect text_of(tab, ".choices button") == "Keep my coins|Pay 9 coins anyway"
  expect_in_window(tab, ".notice", height)
  expect_in_sight(tab, selected_cell, height)
  expect text_of(tab, "#spent") == "22"
}

test "on a large phone held sideways, a hint is in sight" {
  tab = open_spark()
  tab.resize(915, 412)
  buy(tab, [(0, 0), (0, 1)])
  tab.click("Hint")
  expect text_of(tab, ".notice button") == "Pencil it in for me"
  expect_in_window(tab, ".notice", 412)
}

test "on a large phone held sideways, the cost of a wrong guess is in sight, before and after" {
  tab = open_spark()
  tab.resize(915, 412)
  press_all(tab, "up up up left 0 right 1 right 0 right 0")
  expect tab.has_text(css("#risk"), "A wrong guess costs 13 coins")
  expect_in_window(tab, "button.name, #risk", 412)
  tab.click("Guess the top row")
  expect tab.has_text(css(".notice"), "The guess cost 13 coins")
  expect_in_window(tab, ".notice", 412)
}

// Whatever is showing of the notice, the Guess button and its cost is wholly in the window.
fn expect_notices_in_sight(tab: BrowserTab, window_height: Int) {
  expect tab.count(css("#risk")) == Int(tab.is_visible("Guess the top row"))
  expect_in_window(tab, ".notice, #risk, button.name", window_height)
  expect not tab.overflows_horizontally(css("html"))
}

// Presses a key with the page scrolled to its top, and again at its foot.
fn expect_notice_from(tab: BrowserTab, key: Str, words: [Str], window_height: Int) {
  for at, distance in [-5000.0, 5000.0] {
    tab.scroll_by(css("button.name"), 0.0, distance)
    expect_notices_in_sight(tab, window_height)
    tab.press(key)
    expect tab.has_text(css(".notice"), words[at])
    expect_notices_in_sight(tab, window_height)
    expect_in_sight(tab, selected_cell, window_height)
  }
}

// These are the smallest windows, and those on each side of where the layout changes.
test "in any window, however it's scrolled, a notice and the selected cell come into sight" {
  set_time_limit(2m)
  (width, height) = each(
    (320, 568),
    (568, 320),
    (740, 385),
    (895, 700),
    (896, 320),
    (915, 412),
    (1280, 639),
    (896, 640),
  )

  // Spark has the largest cells, and a full top row adds the cost of a guess to every notice.
  tab = open_spark()
  tab.resize(width, height)
  buy(tab, [(0, 0), (0, 1)])
  press_all(tab, "right 0 right 0 down left left")
  expect_notice_from(tab, "u", ["You don’t need to pay", "You don’t need to pay"], height)
  expect_notice_from(tab, "h", ["You can work", "You can work"], height)
  press_all(tab, "down down")
  expect_notice_from(tab, "n", ["The guess cost 13 coins", "There’s no second fee"], height)

  // Rose has the smallest cells, and the second of these hints is as long as they come.
  bought = [(0, 1), (1, 2), (2, 0), (2, 4), (0, 7), (2, 6), (5, 4), (1, 3), (4, 1), (0, 5)]
  saved = SavedGame { bought: bought.map(((row, column)) => Cell(row, column)) }
  tab.store(:local, "game:rose-1", json.encode(saved))
  tab.visit("/?puzzle=rose-1")
  tab.press("h")
  tab.click("Pencil it in for me")
  expect_notice_from(tab, "h", ["No sum of two", "No sum of two"], height)
}
