// Until a row is named, nothing on the page may depend on whether it's the right one.
import json
import test_tabs { BrowserTab, css, open_tab }
import ./player { buy, cell, name_row, open_spark, pencil_top, spark_key, spark_target, text_of }
import ./rules/cells { Cell }
import ./rules/saved { SavedGame }
import ./rules/tries { Retry }

with test_tabs

const telling_attributes = [
  "class", "style", "disabled", "tabindex", "title", "data-tip", "aria-label", "aria-pressed",
  "aria-current", "transform", "points", "d", "fill",
]

// How this element and all that it holds are drawn and read out, but for those that match `except`.
fn drawing_of(tab: BrowserTab, path: Str, except: Str) -> List<Text> {
  if tab.count(css("{path}:is({except})")) > 0 { return [] }
  attributes = telling_attributes.map(name => tab.attribute(css(path), name) else "")
  var lines: List<Text> = ["{path}: {attributes.join("|")}"]
  for child in 1..=tab.count(css("{path} > *")) {
    lines.extend(drawing_of(tab, "{path} > :nth-child({child})", except))
  }

  lines
}

test "the page looks and reads the same for the right row as for another that fits" {
  set_time_limit(2m)
  tab = open_spark()
  buy(tab, [(1, 0), (2, 0), (3, 0)])
  pages = [[0, 0, 0, 1], [1, 1, 1, 0]].map(row => {
    pencil_top(tab, row)

    // With a top cell selected, its mark would show in the pencils too.
    tab.click(cell(3, 0))
    (drawing_of(tab, ".page", "[id^='cell-0-']"), tab.texts(css("header, .briefing, .side")))
  })

  expect pages[0] == pages[1]
}

type Scene = penciled | hinted | warned | fined

// Spark 1412 and 2034 have the same prices, and the same colors below their top rows, which are
// 1000 and 0111. So only a page that peeks could tell them apart.
test "the same moves in twin puzzles draw the same page, though the row is right in only one" {
  set_time_limit(2m)
  scene = each(Scene.all)
  pages = [1412, 2034].map(number => {
    tab = open_tab("/?puzzle=spark-{number}")
    buy(tab, [(3, 0), (2, 0)])
    if scene == :fined {
      pencil_top(tab, [1, 1, 0, 1])
      tab.click("Guess the top row")
      expect text_of(tab, "#possible") == "3"
    }

    pencil_top(tab, [1, 0, 0, 0])
    if scene == :hinted { tab.click("Hint") }
    if scene == :warned { buy(tab, [(2, 1)]) }
    (drawing_of(tab, ".page", "nav"), tab.texts(css("main, .toast")))
  })

  expect pages[0] == pages[1]
}

test "the twins, Spark 1412 and 2034, have the top rows 1000 and 0111" {
  (number, row) = each((1412, [1, 0, 0, 0]), (2034, [0, 1, 1, 1]))
  tab = open_tab("/?puzzle=spark-{number}")
  pencil_top(tab, row)
  tab.click("Guess the top row")
  expect text_of(tab, "#headline") == "A lucky guess"
}

// In Spark 1, the target's first three cells and a fine for 0100 leave one row in try 2, whose row
// is 1011, and two in try 3.
test "the offer is the same whether or not its first cells will make the player certain" {
  (number, left, rest) = each((2, "1", ""), (3, "2", "Buy last try’s 1 good cell for 10 coins"))
  well_bought = spark_target.map(((row, column)) => Cell(row, column))
  retry = Retry { number, best_stars: 0, has_crown: false, well_bought }
  tab = open_spark()
  tab.store(:local, spark_key, json.encode(SavedGame { retry }))
  name_row(tab, [0, 1, 0, 0])
  tab.click("Buy last try’s 3 good cells for 17 coins")
  expect text_of(tab, ".purse dd") == "30|27|{left}" and text_of(tab, "#offer") == rest
}
