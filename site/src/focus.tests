// Where the focus goes when its control goes or is disabled, or the whole puzzle changes.
import json
import test_tabs { BrowserTab, css, open_tab }
import ./player {
  buy, cell, give_up, move_to_chromium, open_clover, open_spark, places_of, press_all,
  selected_cell, spark_key, text_of, win_clover,
}
import ./rules/cells { Cell }
import ./rules/saved { SavedGame }
import ./rules/tries { Retry }

with test_tabs

// An arrow that has the focus shows its tip, so its name alone would match both.
const next_arrow = "a[aria-label='Next puzzle']"
const previous_arrow = "a[aria-label='Previous puzzle']"

test "Enter on Next can be pressed again, and the picker leads to the new board" {
  tab = open_spark()
  move_to_chromium(tab)
  for key in ["tab", "tab", "enter", "enter"] { tab.press(key) }
  expect text_of(tab, "#level") == "Spark 3" and tab.is_focused(css(next_arrow))

  tab.press("shift+tab")
  tab.press("enter")
  tab.press_in(css("#level-clover"), "enter")
  expect text_of(tab, "#level") == "Clover 1" and tab.is_focused(css(selected_cell))
}

test "going on from a win puts the focus on the new board" {
  tab = open_clover()
  win_clover(tab)
  tab.press_in(each("Another Clover", "On to Mosaic"), "enter")
  expect tab.is_focused(css(selected_cell))
}

type Way = next | previous | another | next_level | picker | back | back_and_forward

// Wins the puzzle that's open, as another tab would.
fn win(tab: BrowserTab) {
  won = SavedGame { bought: cells.in_row(0, tab.count(css(".letter"))), is_won: true }
  tab.store(:local, "game:{tab.address().cut('=').1 else ""}", json.encode(won))
}

// Goes to another puzzle, and gives what should then have the focus.
fn go(tab: BrowserTab, way: Way) -> Text {
  if way is :another | :next_level { win(tab) }
  match way {
    :next => tab.press_in(css(next_arrow), "enter")
    :previous => tab.press_in(css(previous_arrow), "enter")
    :another => tab.press_in(css(".onward a:first-child"), "enter")
    :next_level => tab.press_in(css(".onward .primary"), "enter")
    :picker => {
      tab.press_in(css("#level"), "enter")
      tab.press_in(css(".picker li:has(+ li > [aria-current]) a"), "enter")
    }
    :back => tab.back()
    :back_and_forward => {
      tab.back()
      tab.forward()
    }
  }

  match way {
    :next => css(next_arrow)
    :previous if tab.is_visible(css(previous_arrow)) => css(previous_arrow)
    else => css(selected_cell)
  }
}

test "after any two changes of puzzle, the focus is on the arrow that was used, or on the board" {
  set_time_limit(2m)

  // The first two give Back somewhere to go.
  ways: List<Way> = [:next, :previous, each(Way.all), each(Way.all)]
  tab = open_tab("/?puzzle=prism-2")
  for way in ways {
    if way == :previous and not tab.is_visible(css(previous_arrow)) { continue }
    expect tab.is_focused(go(tab, way))
  }
}

test "loading a page moves the focus nowhere" {
  tab = open_tab(each("/", "/?puzzle=clover-2", "/?puzzle=clover-0"))
  expect not tab.is_focused(css(selected_cell))
  tab.click(css(next_arrow))
  tab.reload()
  expect not tab.is_focused(css(selected_cell)) and not tab.is_focused(css(next_arrow))
}

test "choosing the level that's already open doesn't lose the focus" {
  tab = open_clover()
  move_to_chromium(tab)
  tab.press_in(css("#level"), "enter")
  tab.press_in(css("#level-clover"), "enter")
  expect tab.is_focused(css("#level"))
}

test "opening an arrow in another tab doesn't claim the focus for it" {
  tab = open_spark()
  move_to_chromium(tab)
  tab.press_in(css(next_arrow), "ctrl+enter")
  expect text_of(tab, "#level") == "Spark 1"
  expect tab.is_focused(go(tab, :another))
}

fn open_spark_in_chromium() -> BrowserTab {
  tab = open_spark()
  move_to_chromium(tab)
  tab
}

test "either answer to the warning leaves the focus on its cell" {
  (answer, spent) = each(("Keep my coins", "22"), ("Pay 9 coins anyway", "31"))
  tab = open_spark_in_chromium()
  buy(tab, [(0, 0), (0, 1)])
  tab.click(cell(1, 0))
  tab.press("u")
  tab.press_in(answer, "enter")
  expect tab.is_focused(cell(1, 0)) and text_of(tab, "#spent") == spent
}

test "Uncover leaves the focus on its cell, once it's disabled" {
  tab = open_spark_in_chromium()
  tab.press_in(css("#buy"), "enter")
  expect tab.is_focused(cell(3, 0)) and text_of(tab, "#spent") == "3"
}

test "Back withdraws the question about giving up, and puts the focus on the board" {
  tab = open_spark_in_chromium()
  tab.click(css(next_arrow))
  tab.click("Give up")
  tab.back()
  expect text_of(tab, "#level") == "Spark 1" and tab.is_focused(cell(3, 0))
  expect tab.count(css("#headline, dialog")) == 0
  tab.forward()
  expect text_of(tab, "#level") == "Spark 2" and tab.count(css("#headline")) == 0
}

type Scene = warning | hint | last_mark | result | damage | question

// The offer lasts into the next try, since it would take the focus to the board by going.
fn game_on_try(number: Int, has_given_up: Bool) -> Text {
  retry = Retry { number, best_stars: 0, has_crown: false, well_bought: [Cell(0, 3)] }
  json.encode(SavedGame { retry, bought: [Cell(3, 0), Cell(2, 0)], has_given_up })
}

// Sets the scene on try 2, and gives the controls that are to be tried in it.
fn set_scene(tab: BrowserTab, scene: Scene) -> List<Text> {
  tab.store(:local, spark_key, if scene == :damage { "" } else { game_on_try(2, scene == :result) })
  tab.reload()
  match scene {
    :warning => press_all(tab, "up right u")
    :hint => tab.press("h")
    :last_mark => press_all(tab, "up up 1")
    :question => tab.click("Give up")
    :result | :damage => {}
  }

  match scene {
    :warning => [".choices button:first-child", ".choices .ghost"]
    :hint => [".notice > button"]
    :last_mark => ["#buy", "#offer", ".pencil.color-0", ".name"]
      + ["Erase", "Undo", "Erase all"].map(label => "button[aria-label='{label}']")
    :result => ["#try-again", "#headline", "#line-3-0", ".result input"]
    :damage => [".toast button:first-of-type"]
    :question => [".confirm button:not(.danger)"]
  }
}

type Cause = own_press | uncover_key | undo_key | other_tab_gives_up | other_tab_tries_again

test "whatever removes or disables the control that has the focus, the selected cell gets it" {
  set_time_limit(2m)
  (scene, cause) = (each(Scene.all), each(Cause.all))
  tab = open_spark_in_chromium()
  for at, control in set_scene(tab, scene) {
    if at > 0 { _ = set_scene(tab, scene) }
    selection = tab.attribute(css(selected_cell), "id")
    tab.focus(css(control))
    match cause {
      :own_press => tab.press("enter")
      :uncover_key => tab.press("u")
      :undo_key => tab.press("ctrl+z")
      :other_tab_gives_up => tab.store(:local, spark_key, game_on_try(2, true))
      :other_tab_tries_again => tab.store(:local, spark_key, game_on_try(3, false))
    }

    // A dialog that closes gives the focus back to the button that opened it, if it can.
    holder = if tab.count(css("{control}:not(:disabled)")) > 0 {
      control
    } else if scene == :question and tab.count(css("#give-up")) > 0 {
      "#give-up"
    } else {
      selected_cell
    }

    expect tab.is_focused(css(holder)) and tab.attribute(css(selected_cell), "id") == selection
  }
}

test "a click on the page's words takes the focus from a button, and gives it to no cell" {
  tab = open_spark_in_chromium()
  tab.focus(css("#buy"))
  tab.click(css("h1"))
  expect not tab.is_focused(css("#buy")) and not tab.is_focused(css(selected_cell))
}

test "the offer's going takes the focus from a control that's still there, but a purchase doesn't" {
  tab = open_spark_in_chromium()
  buy(tab, [(0, 0), (3, 0)])
  give_up(tab)
  tab.click("Show the target’s cells")
  tab.click("Try again")
  offer = "Buy last try’s 1 good cell for 3 coins"
  expect tab.is_visible(offer) and places_of(tab, selected_cell) == ["3-0"]
  tab.press_in("Hint", "u")
  expect text_of(tab, "#spent") == "3" and not tab.is_visible(offer) and tab.is_focused(cell(3, 0))
  tab.click(cell(2, 0))
  tab.press_in("Hint", "u")
  expect text_of(tab, "#spent") == "9" and tab.is_focused("Hint")
}
