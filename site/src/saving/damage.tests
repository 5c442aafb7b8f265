// What the page says when something that it saved can't be read.
import json
import test_tabs { BrowserTab, css, open_blank_tab, wait }
import ../player { buy, clover_key, open_clover, record_key, text_of }
import ../rules/cells { Cell }
import ../rules/saved { Mark, SavedGame }
import ../rules/tries { Retry }

with test_tabs

fn says_game_is_damaged(tab: BrowserTab) -> Bool {
  text_of(tab, ".toast").contains("saved game couldn’t be read")
}

test "a save that's cut short is said to be unreadable, until there's a new one" {
  tab = open_clover()
  expect not says_game_is_damaged(tab)
  buy(tab, [(6, 0)])
  tab.store(:local, clover_key, tab.stored(:local, clover_key)?.first_bytes(20), is_heard: false)
  tab.reload()
  expect says_game_is_damaged(tab) and text_of(tab, "#spent") == "0"
  buy(tab, [(6, 0)])
  tab.reload()
  expect not says_game_is_damaged(tab) and text_of(tab, "#spent") == "2"
}

test "the word of damage waits to be read, but doesn't follow the player to another puzzle" {
  tab = open_clover()
  tab.store(:local, clover_key, "")
  wait(1m)
  expect tab.has_text(css(".toast"), "couldn’t be read, so this puzzle starts afresh.")
  tab.click("Next puzzle")
  expect not says_game_is_damaged(tab)
}

test "the moves of a damaged save that can be read are kept" {
  tab = open_clover()
  tab.store(
    :local,
    clover_key,
    each(
      `{"bought": [{"row": 6, "column": 0}, {"row": 9, "column": 0}]}`,
      `{"bought": [{"row": 6, "column": 0}], "mxrks": []}`,
    ),
  )
  expect tab.has_text(css(".toast"), "couldn’t be read in full, so some moves may be missing.")
  expect text_of(tab, "#spent") == "2"
  buy(tab, [(5, 0)])
  expect not says_game_is_damaged(tab) and text_of(tab, "#spent") == "7"
}

test "a cell that the last try can't have bought is damage, until a move is saved" {
  // It's off the board, a stone, or there twice.
  well_bought = [Cell(6, 0), each(Cell(9, 0), Cell(3, 0), Cell(6, 0)), Cell(5, 0)]
  retry = Retry { number: 2, best_stars: 0, has_crown: false, well_bought }
  tab = open_clover()
  tab.store(:local, clover_key, json.encode(SavedGame { retry }))
  expect says_game_is_damaged(tab) and text_of(tab, "#try") == "Try 2"
  buy(tab, [(6, 0)])
  expect not says_game_is_damaged(tab)
  expect json.decode<SavedGame>(tab.stored(:local, clover_key) else "").retry?.well_bought
    == [Cell(6, 0), Cell(5, 0)]
}

test "a tab that still has the game saves it over damage that it never saw" {
  tab = open_clover()
  buy(tab, [(6, 0)])
  tab.store(:local, clover_key, `{"bou`, is_heard: false)
  buy(tab, [(5, 0)])
  expect tab.count(css(".toast")) == 0
  tab.reload()
  expect tab.count(css(".toast")) == 0 and text_of(tab, "#spent") == "7"
}

// Clover has no row, column or color 9, so a digit that's changed to one is damage too.
type Damage = cut_short | letter | nine

fn damaged(text: Str, damage: Damage, at: Int) -> Text {
  match damage {
    :cut_short => text[..at]
    :letter => "{text[..at]}x{text[at + 1..]}"
    :nine => "{text[..at]}9{text[at + 1..]}"
  }
}

test "damage to any byte of a save is reported, and a whole save never is" {
  set_time_limit(2m)
  whole = json.encode(SavedGame {
    bought: [Cell(6, 0)],
    marks: [Mark { cell: Cell(0, 1), color: 2 }],
    wrong_answers: [[0, 0, 0, 0, 0, 0, 0]],
    has_used_hints: true,
  })

  damage = each(Damage.all)
  tab = open_clover()
  for at in 0..whole.size {
    tab.store(:local, clover_key, damaged(whole, damage, at))
    expect says_game_is_damaged(tab)
    tab.store(:local, clover_key, whole)
    expect not says_game_is_damaged(tab)
  }
}

test "a damaged record of stars is reported, whichever puzzle is opened" {
  tab = open_blank_tab()
  won = SavedGame { bought: List.filled_by(7, column => Cell(0, column)), is_won: true }
  tab.store(:local, clover_key, json.encode(won))
  tab.store(:local, record_key, `{"opened": [], "wi`)
  tab.visit(each("/", "/?puzzle=clover-1"))
  expect text_of(tab, ".toast").contains("record of stars couldn’t be read")
  expect not says_game_is_damaged(tab)
  tab.reload()
  expect text_of(tab, ".toast") == ""
}

test "a save that can't be read starts the puzzle afresh" {
  tab = open_clover()
  tab.store(:local, clover_key, `{"bought": [{"row": -1}]}`)
  tab.reload()
  buy(tab, [(6, 0)])
  expect text_of(tab, "#spent") == "2"
}
