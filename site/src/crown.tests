import test_tabs { BrowserTab, css, open_blank_tab }
import ./player {
  buy, crowns_in_picker, give_up, name_row, open_spark, pencil_top, record_key, spark_key,
  spark_record, spark_target, spark_top, text_of, win_spark_at_target,
}

with test_tabs

fn expect_three_stars(tab: BrowserTab, has_crown: Bool) {
  expect tab.count(css(".result .earned")) == 3 and spark_record(tab) == (3, "1 won")
  expect tab.count(css("#crown")) == Int(has_crown) and tab.count(css("#reach")) == 0
  expect crowns_in_picker(tab) == if has_crown { "1 crown" } else { "" }
}

test "any cheapest set earns the crown, unless there was a warning, even a declined one" {
  pays_anyway = each(false, true)
  tab = open_spark()
  buy(tab, [(3, 0), (2, 1)])
  expect text_of(tab, "#reach") == "Crown within reach"
  if pays_anyway {
    buy(tab, [(2, 0)])
    tab.click("Keep my coins")
  }

  tab.reload()
  buy(tab, [(1, 1), (0, 2)])
  expect text_of(tab, "#reach")
    == if pays_anyway { "Crown out of reach" } else { "Crown within reach" }
  name_row(tab, spark_top)
  expect text_of(tab, "#bought small") == "well bought|well bought|well bought|well bought"
  expect text_of(tab, "#missed p") == "None." and text_of(tab, "#sum") == "27 + 0 + 0 − 0 = 27"
  expect_three_stars(tab, not pays_anyway)
}

test "a win from before there were crowns keeps its stars, and has an account but no crown" {
  tab = open_blank_tab()
  tab.store(
    :local,
    spark_key,
    `{"bought":[{"row":3,"column":0},{"row":2,"column":1},{"row":1,"column":1},{"row":0,"column":2}],`
      + `"marks":[{"cell":{"row":0,"column":0},"color":1},{"cell":{"row":0,"column":1},"color":1},`
      + `{"cell":{"row":0,"column":3},"color":0}],"wrong_answers":[],"has_used_hints":false,"is_won":true}`,
  )
  tab.store(
    :local,
    record_key,
    `{"opened":[],"wins":[{"id":{"level":"spark","number":1},"stars":3}]}`,
  )
  tab.visit("/?puzzle=spark-1")
  expect text_of(tab, "#sum") == "27 + 0 + 0 − 0 = 27" and tab.count(css(".toast, #try")) == 0
  expect_three_stars(tab, false)
}

test "a game from before there were crowns can't earn one, nor can one whose save was unreadable" {
  tab = open_blank_tab()
  tab.store(
    :local,
    spark_key,
    each(
      `{"bought":[{"row":3,"column":0}],"marks":[],"wrong_answers":[],"has_used_hints":false,"is_won":false}`,
      `{"bought":[],"marks":[],"wrong_answers":[],"has_used_hints":false,"is_won":false}`,
      `{"bou`,
    ),
  )
  tab.visit("/?puzzle=spark-1")
  expect text_of(tab, "#reach") == "Crown out of reach"
  tab.press("u")
  buy(tab, [(2, 0), (1, 1), (0, 1)])
  name_row(tab, spark_top)
  expect_three_stars(tab, false)
}

type Slip = hint | fine | needless_cell

test "whatever costs the third star puts the crown out of reach, but a free refusal doesn't" {
  tab = open_spark()
  buy(tab, [(3, 0)])
  name_row(tab, [0, 0, 0, 0])
  expect tab.has_text(css(".notice"), "no fee") and text_of(tab, "#reach") == "Crown within reach"
  match each(Slip.all) {
    :hint => tab.click("Hint")
    :fine => name_row(tab, [0, 0, 0, 1])
    :needless_cell => buy(tab, [(0, 0)])
  }

  expect text_of(tab, "#reach") == "Crown out of reach"
}

test "three stars on a later try earn no crown" {
  tab = open_spark()
  give_up(tab)
  tab.click("Try again")
  expect tab.count(css("#reach, .crown")) == 0
  win_spark_at_target(tab)
  expect_three_stars(tab, false)
}

test "a crown outlasts later tries, and the loss of the record" {
  tab = open_spark()
  win_spark_at_target(tab)
  for _ in 0..2 {
    tab.click("Try again")
    tab.store(:local, record_key, none)
    tab.reload()
    expect crowns_in_picker(tab) == "1 crown" and spark_record(tab) == (3, "1 won")
    expect tab.count(css("#best .crown")) == 1
    give_up(tab)
    expect crowns_in_picker(tab) == "1 crown" and tab.count(css("#crown")) == 0
  }
}

test "the picker counts a level's crowns, and not its wins" {
  tab = open_spark()
  tab.store(
    :local,
    record_key,
    `{"wins":[{"id":{"level":"spark","number":2},"stars":3,"has_crown":true},`
      + `{"id":{"level":"spark","number":3},"stars":3}]}`,
  )
  win_spark_at_target(tab)
  expect crowns_in_picker(tab) == "2 crowns" and spark_record(tab) == (3, "3 won")
}

test "a hint that only says that the player has it still costs the third star and the crown" {
  tab = open_spark()
  buy(tab, spark_target)
  pencil_top(tab, spark_top)
  expect text_of(tab, "#reach") == "Crown within reach"
  tab.click("Hint")
  expect text_of(tab, ".notice") == "You have it. Name the top row."
  expect text_of(tab, "#reach") == "Crown out of reach"
  tab.click("Name the top row")
  expect text_of(tab, "#headline") == "On target" and tab.count(css(".result .earned")) == 2
  expect tab.count(css("#crown")) == 0 and crowns_in_picker(tab) == ""
}
