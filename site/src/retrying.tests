import test_tabs { css, open_tab }
import ./player {
  buy, cell, digits_in, give_up, name_row, open_spark, pencil, record_key, spark_key, spark_record,
  spark_top, standing, text_of, win_spark_at_target,
}

with test_tabs

test "a puzzle keeps the best of its tries, counts as won once, and mends a lost record" {
  tab = open_spark()
  buy(tab, [(0, 0), (1, 0), (2, 0), (3, 0)])
  expect tab.count(css("#try-again, #try, #best")) == 0
  name_row(tab, spark_top)
  tab.click("Try again")
  for _ in 0..2 {
    expect standing(tab) == ("Try 2", 2) and text_of(tab, ".purse dd") == "0|27|16"
    expect tab.address() == "/?puzzle=spark-1"
    tab.reload()
  }

  win_spark_at_target(tab)
  expect tab.count(css(".result .earned")) == 3 and standing(tab) == ("Try 2", 3)
  tab.click("Copy a challenge for a friend")
  copied = tab.copied() else ""
  expect copied.starts_with(
    "I found the top row of Spark 1 on try 2 for 27 coins. The target is 27. http"
  )
  expect copied.ends_with("/?puzzle=spark-1")

  tab.click("Try again")
  give_up(tab)
  expect text_of(tab, "#missed .line span")
    == "Row 4, cell 1|Row 3, cell 1|Row 2, cell 2|Top cell B"
  expect text_of(tab, "#bought p") == "None." and text_of(tab, "#sum") == "27 + 0 + 0 − 27 = 0"
  for _ in 0..2 {
    expect spark_record(tab) == (3, "1 won") and standing(tab) == ("Try 3", 3)
    tab.store(:local, record_key, none)
    tab.reload()
  }
}

test "a new try has nothing of the last one's, in this tab or in one that hears of it" {
  (tab, other) = (open_spark(), open_spark())
  name_row(tab, [0, 0, 0, 1])
  buy(tab, [(1, 0), (1, 1)])
  tab.click("Hint")
  pencil(tab, 2, 1, 1)
  give_up(tab)
  lights = each("Show the target’s cells", css("#line-1-0"))
  for lit in [tab, other] { lit.click(lights) }
  tab.press_in("Try again", "enter")
  expect tab.is_focused(cell(3, 0))
  for fresh in [tab, other] {
    expect fresh.count(
      css(".face, .mark, .spotlight, .dimmed, .sign, .account, .notice, #cost-of-fines")
    ) == 0
    expect text_of(fresh, ".purse dd") == "0|27|16" and fresh.is_disabled("Undo")
    expect standing(fresh) == ("Try 2", 0)
  }

  expect spark_record(tab) == (0, "")
  win_spark_at_target(tab)
  expect text_of(tab, "#headline") == "Perfect"
  expect tab.count(css(".spotlight")) == 0 and other.count(css(".spotlight")) == 0
}

test "five tries have the same prices and different rows, and are the same in any browser" {
  set_time_limit(2m)
  rows = ["mine", "yours"].map(browser => {
    tab = open_tab("/?puzzle=rose-1", browser: browser)
    covered = text_of(tab, ".tile, .purse")
    var tops = List<Text>()
    for _ in 0..5 {
      give_up(tab)
      tops.push(digits_in(tab, ".face").cut(' ').0)
      tab.click("Try again")
      expect text_of(tab, ".tile, .purse") == covered
    }

    tops
  })

  expect rows[0] == ["2424213101", "3021322141", "0044130014", "3302102143", "1314024104"]
  expect rows[1] == rows[0]
}

test "the best stars on show include any that only the record still has" {
  tab = open_spark()
  win_spark_at_target(tab)
  tab.store(:local, spark_key, none)
  give_up(tab)
  tab.click("Try again")
  expect standing(tab) == ("Try 2", 3)
}
