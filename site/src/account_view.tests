import test_tabs { BrowserTab, css }
import ./player {
  buy, cell, give_up, name_row, open_clover, open_spark, places_of, selected_cell, spark_top,
  text_of,
}

with test_tabs

fn lines(tab: BrowserTab, list: Str) -> List<Text> { tab.texts(css("#{list} .line")) }

fn win_with_two_needless_cells() -> BrowserTab {
  tab = open_spark()
  buy(tab, [(0, 0), (1, 0), (2, 0), (3, 0)])
  expect tab.count(css(".account, .sign, [aria-label*='needless']")) == 0
  name_row(tab, spark_top)
  tab
}

test "a win's account lists its cells and the missed ones, and adds them up" {
  tab = win_with_two_needless_cells()
  expect tab.count(css(".result .earned")) == 2
  expect lines(tab, "bought") == [
    "Top cell A needless 12",
    "Row 2, cell 1 needless 9",
    "Row 3, cell 1 well bought 6",
    "Row 4, cell 1 well bought 3",
  ]
  expect lines(tab, "missed") == ["Row 2, cell 2 missed 8", "Top cell B missed 10"]
  expect text_of(tab, "#sum") == "27 + 21 + 0 − 18 = 30" and tab.count(css("#fines")) == 0
}

test "the board gives each kind of cell its own shape, and says it aloud" {
  tab = win_with_two_needless_cells()
  expect places_of(tab, "g:has(> .sign > circle)") == ["2-0", "3-0"]
  expect places_of(tab, "g:has(> .sign > rect)") == ["0-0", "1-0"]
  expect places_of(tab, "g:has(> .sign > polygon)") == ["0-1", "1-1"]
  expect [cell(3, 0), cell(0, 0), cell(0, 1), cell(0, 2)].map(tile => tab.name_of(tile)) == [
    "Row 4, cell 1: color 1, well bought", "Top cell A: color 1, needless",
    "Top cell B: color 1, missed", "Top cell C: color 1",
  ]
}

test "choosing a line selects its cell, and lights just what a needless one follows from" {
  tab = win_with_two_needless_cells()
  key: Str? = each(none, "enter", "space")
  tab.click("Show the target’s cells")
  choices: List<(Text, List<Text>)> = [
    ("1-0", ["1-1", "2-0"]),
    ("0-0", ["0-1", "1-1", "2-0"]),
    ("2-0", []),
    ("0-1", []),
  ]
  for (place, lit) in choices {
    line = css("#line-{place}")
    if key is some(pressed) { tab.press_in(line, pressed) } else { tab.click(line) }
    expect places_of(tab, selected_cell) == [place] and places_of(tab, ".spotlight") == lit
    expect tab.count(css(".dimmed")) == 0
    expect lit.is_empty() or tab.count(css(".ancestor, .lineage")) == 0
  }
}

test "a line's lights go out when another cell is selected, or the target's cells are shown" {
  tab = win_with_two_needless_cells()
  tab.click(css("#line-1-0"))
  tab.click(cell(0, 0))
  expect tab.count(css(".spotlight")) == 0
  tab.click(css("#line-1-0"))
  tab.click("Show the target’s cells")
  expect places_of(tab, ".spotlight") == ["0-1", "1-1", "2-0", "3-0"]
}

test "the cell that was paid for anyway needn't be the needless one" {
  tab = open_spark()
  buy(tab, [(2, 1), (2, 0), (3, 0)])
  tab.click("Pay 3 coins anyway")
  buy(tab, [(1, 1), (0, 1)])
  name_row(tab, spark_top)
  expect tab.count(css(".result .earned")) == 2
  expect lines(tab, "bought").filter(line => not line.contains("well bought"))
    == ["Row 3, cell 1 needless 6"]
  expect text_of(tab, "#missed p") == "None." and text_of(tab, "#sum") == "27 + 6 + 0 − 0 = 33"
  tab.click(css("#line-2-0"))
  expect places_of(tab, ".spotlight") == ["2-1", "3-0"]
}

test "a fine has its own line, and a lucky guess adds up to less than the target" {
  is_fined = each(true, false)
  tab = open_spark()
  buy(tab, [(1, 0), (2, 0), (3, 0)])
  if is_fined { name_row(tab, [0, 0, 0, 1]) }
  name_row(tab, spark_top)
  expect lines(tab, "bought").filter(line => line.contains("needless"))
    == ["Row 2, cell 1 needless 9"]
  expect lines(tab, "missed") == ["Row 2, cell 2 missed 8", "Top cell B missed 10"]
  expect (text_of(tab, "#fines .line"), text_of(tab, "#sum"))
    == if is_fined {
      ("0 0 0 1 fine 13", "27 + 9 + 13 − 18 = 31")
    } else {
      ("", "27 + 9 + 0 − 18 = 18")
    }
}

test "a try that's given up has an account" {
  tab = open_clover()
  buy(tab, [(6, 0), (0, 6), (2, 3)])
  give_up(tab)
  expect lines(tab, "bought")
    == ["Row 7, cell 1 well bought 2", "Top cell G needless 21", "Row 3, cell 4 needless 15"]
  expect lines(tab, "missed") == [
    "Row 6, cell 1 missed 5", "Row 3, cell 1 missed 13", "Row 3, cell 3 missed 13",
    "Row 2, cell 5 missed 16", "Row 2, cell 2 missed 17", "Top cell D missed 19",
  ]
  expect text_of(tab, "#sum") == "85 + 36 + 0 − 83 = 38"
}

test "the target's lights outlast a selection, and they and a line's put each other out" {
  tab = open_spark()
  buy(tab, [(0, 0), (3, 0)])
  give_up(tab)
  switch = "Show the target’s cells"
  for step in [switch, cell(0, 3)] {
    tab.click(step)
    expect places_of(tab, ".spotlight") == ["0-1", "1-1", "2-0", "3-0"]
  }

  tab.click(css("#line-0-0"))
  expect not tab.is_checked(switch) and places_of(tab, ".spotlight") == ["0-1", "1-1", "2-0"]
  for _ in 0..2 { tab.click(switch) }
  expect tab.count(css(".spotlight")) == 0
}
