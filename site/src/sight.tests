// In a small window the controls and their notices lie over the foot of the page. These check
// that they're in sight, and don't hide the cells that the page is talking about.
import json
import test_tabs { BrowserTab, css, open_tab, wait }
import ./player { buy, clover_top, give_up, name_row, open_clover, open_spark, spark_top, text_of }
import ./rules/cells { Cell }
import ./rules/dealer { deal }
import ./rules/levels { Level, PuzzleId }
import ./rules/saved { Mark, SavedGame }
import ./rules/wheel { Color }

with test_tabs

fn expect_in_window(tab: BrowserTab, selector: Str, window_height: Int) {
  for part in tab.bounding_boxes(css(selector)) {
    expect part.y >= 0.0 and part.y + part.height <= F64(window_height)
  }
}

fn expect_in_sight(tab: BrowserTab, selector: Str, window_height: Int) {
  expect_in_window(tab, selector, window_height)
  for cell in tab.bounding_boxes(css(selector)) {
    if tab.count(css(".dock")) > 0 { expect not cell.overlaps(tab.bounding_box(css(".dock"))) }
  }
}

test "on a phone, the warning doesn't cover the cells that it points to" {
  tab = open_clover()
  tab.resize(360, 640)
  buy(tab, [(6, 0), (5, 0), (5, 1)])
  expect_in_sight(tab, ".spotlight", 640)
}

test "in a window that's half a laptop's screen, the arrows don't go under the controls" {
  tab = open_tab("/?puzzle=beacon-1")
  tab.resize(683, 650)
  tab.press("up")
  expect_in_sight(tab, ".cursor", 650)
}

// Puts Clover 1 in this state, as another tab would.
fn set_game(tab: BrowserTab, bought: List<Cell>, top: List<Color> = []) {
  marks = List.filled_by(top.size, column => Mark { cell: Cell(0, column), color: top[column] })
  tab.store(:local, "game:clover-1", json.encode(SavedGame { bought, marks }))
}

test "in any window, what a move points to is in sight" {
  set_time_limit(2m)
  (width, height) = each((320, 568), (360, 640), (683, 650), (740, 360), (1280, 560))
  tab = open_clover()
  tab.resize(width, height)

  // A phone on its side has room for only a row or two above a notice.
  pointed_to = if height > 400 { ".cursor, .spotlight" } else { ".cursor" }

  // A full top row adds a line about guessing to the controls.
  set_game(tab, [Cell(6, 0), Cell(5, 0)], top: [0, 0, 0, 0, 0, 0, 0])
  for key in List.filled(6, "up") + List.filled(6, "down") + ["up"] {
    tab.press(key)
    expect_in_sight(tab, ".cursor", height)
  }

  tab.press("u")
  expect tab.is_visible("Keep my coins")
  expect_in_sight(tab, pointed_to, height)

  for _ in 0..6 { tab.press("up") }
  tab.press("n")
  expect tab.has_text(css(".notice"), "That can’t be it.")
  expect_in_sight(tab, ".spotlight", height)

  // The last of these hints is a long one, whose cells run from the top row to the sixth.
  set_game(tab, [
    Cell(1, 3), Cell(0, 6), Cell(5, 1), Cell(0, 2), Cell(0, 0), Cell(2, 3), Cell(5, 0),
  ])
  for _ in 0..4 {
    tab.click("Hint")
    expect_in_sight(tab, pointed_to, height)
    tab.click("Pencil it in for me")
  }

  set_game(tab, [], top: clover_top.map(color => Color(color)))
  tab.click("Guess the top row")
  wait(3s)
  expect_in_sight(tab, ".face", height)
}

test "on the narrowest phone, the account fits, and a line brings its cells into sight" {
  tab = open_clover()
  tab.resize(320, 568)
  buy(tab, [(6, 0), (0, 6), (2, 3)])
  give_up(tab)
  for part in ["html", ".result"] { expect not tab.overflows_horizontally(css(part)) }
  for line in ["#line-0-6", "#line-0-3"] {
    tab.click(css(line))
    expect_in_sight(tab, ".cursor, .spotlight", 568)
  }
}

test "on the narrowest phone, a try's standing is clear of the cells and the controls" {
  set_time_limit(2m)
  level = each("spark", "sprig", "beacon")
  tab = open_tab("/?puzzle={level}-1")
  tab.resize(320, 568)
  for step in ["Give up", "Try again", "Give up"] {
    expect_in_sight(tab, ".standing > *", 568)
    for part in tab.bounding_boxes(css(".standing > *")) {
      expect not tab.bounding_boxes(css(".cover")).any(cell => cell.overlaps(part))
    }

    if step == "Give up" { give_up(tab) } else { tab.click(step) }
  }
}

test "after a win, the ways onward are above the account, and in sight without scrolling" {
  tab = open_spark()
  tab.resize(1280, 800)
  buy(tab, [(3, 0), (2, 1), (1, 1), (0, 2)])
  name_row(tab, spark_top)
  expect tab.texts(css(".onward a")) == ["Another Spark", "On to Sprig"]
  expect_in_sight(tab, "h1, .onward a", 800)
  expect tab.bounding_box(css(".onward")).y < tab.bounding_box(css(".ledger")).y
}

test "a new try starts with its offer and its selected cell in sight" {
  set_time_limit(2m)
  (level, width, height) =
    each((Level.rose, 320, 568), (Level.beacon, 360, 640), (Level.spark, 1280, 560))
  id = PuzzleId { level, number: 1 }
  tab = open_tab("/?puzzle={id.text()}")
  tab.resize(width, height)
  ended = SavedGame { bought: deal(id).target_cells, has_given_up: true }
  tab.store(:local, "game:{id.text()}", json.encode(ended))
  tab.click("Try again")
  expect tab.count(css("#rebuy")) == 1
  expect_in_sight(tab, "#rebuy, .cursor", height)
}

const selected_cell = ".tile[aria-current]"

// A test's click scrolls to its button, and a key doesn't.
fn press_all(tab: BrowserTab, keys: Str) {
  for key in keys.split(' ') { tab.press(key) }
}

test "on a large phone held sideways, the warning and its cell are in sight" {
  set_time_limit(2m)
  (width, height) = each((915, 412), (896, 414), (932, 430), (1024, 500))
  tab = open_spark()
  tab.resize(width, height)
  buy(tab, [(0, 0), (0, 1), (1, 0)])
  expect text_of(tab, ".choices button") == "Keep my coins|Pay 9 coins anyway"
  expect_in_window(tab, ".notice", height)
  expect_in_sight(tab, selected_cell, height)
  expect text_of(tab, "#spent") == "22"
}

test "so is a hint" {
  tab = open_spark()
  tab.resize(915, 412)
  buy(tab, [(0, 0), (0, 1)])
  tab.click("Hint")
  expect text_of(tab, ".notice button") == "Pencil it in for me"
  expect_in_window(tab, ".notice", 412)
}

test "so is the cost of a wrong guess, before it's made and after" {
  tab = open_spark()
  tab.resize(915, 412)
  press_all(tab, "up up up left 0 right 1 right 0 right 0")
  expect tab.has_text(css("#risk"), "A wrong guess costs 13 coins")
  expect_in_window(tab, "button.name, #risk", 412)
  tab.click("Guess the top row")
  expect tab.has_text(css(".notice"), "The guess cost 13 coins")
  expect_in_window(tab, ".notice", 412)
}
