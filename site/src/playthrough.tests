// Games played on the page, in two tabs, with the board and the purse read back after every move.
import random
import test_tabs { BrowserTab, css, open_tab }
import ./player { cell, text_of }
import ./rules/cells { Cell }
import ./rules/dealer { deal }
import ./rules/levels { Level, PuzzleId }
import ./rules/referee { Guess, Referee }

with test_tabs

type Digit = Int where 0 <= it <= 4

type Move =
  | buy(place: u8, pays_anyway: Bool)
  | buy_target
  | pencil(place: u8, color: Digit?)
  | erase_all
  | undo
  | guess(Guess)
  | hint
  | reload
  | change_tabs

// `earlier` has the marks that Undo would bring back.
data Expected { referee: Referee, earlier: List<Map<Cell, Int>> = [] }

fn buy(tab: BrowserTab, edit expected: Expected, place: Cell, pays_anyway: Bool) {
  tab.click(cell(place.row, place.column))
  tab.press("u")
  var outcome = expected.referee.buy(place, false)
  expect tab.is_visible("Keep my coins") == (outcome == :warned)
  if outcome == :warned and pays_anyway {
    tab.click(css(".choices .ghost"))
    outcome = expected.referee.buy(place, true)
  }

  if outcome == :sold { expected.earlier.clear() }
}

fn pencil(tab: BrowserTab, edit expected: Expected, place: Cell, color: Int?) {
  tab.click(cell(place.row, place.column))
  tab.press(if color is some(digit) { "{digit}" } else { "backspace" })
  before = expected.referee.marks
  expected.referee.pencil(place, color)
  if expected.referee.marks != before { expected.earlier.push(before) }
}

fn digits(number: Int?) -> Text {
  if number is some(known) { "{known}" } else { "" }
}

fn expect_to_show(tab: BrowserTab, referee: Referee) {
  // A tile has its price, then any mark, and then its color if that's uncovered.
  var tiles = List<Text>(), faces = List<Text>()
  for place in referee.cells() {
    face = if referee.is_covered(place) { "" } else { "{referee.color(place)}" }
    tiles.push("{digits(referee.prices.get(place))}{digits(referee.marks.get(place))}{face}")
    if not face.is_empty() { faces.push(face) }
  }

  expect tab.texts(css(".tile")).map(text => text.replace(" ", "")) == tiles
  expect tab.texts(css(".face")) == faces
  rows_left = referee.rows_left().with_commas()
  expect text_of(tab, ".purse dd") == "{referee.spent}|{referee.target}|{rows_left}"
  expect tab.count(css(".result .earned")) == referee.stars()
  expect tab.count(css(".dimmed, .toast")) == 0
  expect tab.count(css(".spotlight")) == 0 or tab.count(css(".notice")) == 1
  at_most = if referee.fined_that_fit() > 0 { "at most " } else { "" }
  expect text_of(tab, "#needed") == match referee.cells_needed() {
    _ if referee.is_won => ""
    _ if referee.rows_left() == 1 => "You have enough to work out the whole top row."
    1 => "To be sure of the top row, you need {at_most}1 more cell."
    needed => "To be sure of the top row, you need {at_most}{needed} more cells."
  }
}

fn play(id: PuzzleId, moves: [Move]) -> Referee {
  puzzle = deal(id)
  var expected = Expected { referee: Referee(puzzle) }
  all = expected.referee.cells()
  tabs = [open_tab("/?puzzle={id.text()}"), open_tab("/?puzzle={id.text()}")]
  var in_use = 0
  for move in moves {
    tab = tabs[in_use]
    match move {
      :buy(place, pays_anyway) => buy(tab, edit expected, all[Int(place) % all.size], pays_anyway)
      :buy_target => for place in puzzle.target_cells { buy(tab, edit expected, place, false) }
      :pencil(place, color) =>
        pencil(tab, edit expected, all[Int(place) % all.size], color.map(digit => Int(digit)))
      :erase_all => if not expected.referee.is_won and not expected.referee.marks.is_empty() {
        tab.click("Erase all")
        expected.earlier.push(replace(edit expected.referee.marks, Map()))
      }
      :undo => {
        tab.press("ctrl+z")
        if expected.earlier.pop() is some(marks) { expected.referee.marks = marks }
      }
      :guess(guess) => {
        for column, color in expected.referee.row_for(guess) {
          pencil(tab, edit expected, Cell(0, column), color)
        }

        tab.press("n")
        if expected.referee.name_top_row() == :won { expected.earlier.clear() }
      }
      :hint => {
        tab.press("h")
        if not expected.referee.is_won { expected.referee.has_used_hints = true }
      }
      :reload => {
        tab.reload()
        expected.earlier.clear()
      }
      :change_tabs => {
        // Only a move in the other tab would clear this one's Undo, so it's reloaded as it's left.
        tab.reload()
        in_use = 1 - in_use
        expected.earlier.clear()
      }
    }

    for each_tab in tabs { expect_to_show(each_tab, expected.referee) }
  }

  expected.referee
}

// A move on the page is slow, so this plays one long game at each level, and not hundreds.
test "the page shows what the referee says, and no more" {
  set_time_limit(2m)
  level = each(Level.all)
  var rng = random.new(Int(level))
  var moves: List<Move> = [
    :buy_target, :guess(:first_off), :guess(:alternating), :erase_all, :reload,
  ]
  for _ in 0..4 {
    place = u8(rng.below(256))
    moves.extend([:buy(place, false), :buy(u8(rng.below(256)), true), :undo, :hint, :change_tabs])
    moves.extend([
      :pencil(place, rng.below(5)),
      :pencil(u8(rng.below(256)), 1),
      :pencil(place, none),
    ])
  }

  rng.shuffle(edit moves)
  expect play(PuzzleId { level, number: 999_999 }, moves + [:guess(:right), :reload]).is_won
}

test "wrong guesses on a wide board give nothing away, and each is fined once in either tab" {
  set_time_limit(2m)
  referee = play(PuzzleId { level: :mosaic, number: 1 }, [
    :guess(:first_off), :guess(:last_off), :erase_all, :undo, :change_tabs, :guess(:first_off),
    :buy_target, :guess(:all_off), :guess(:right),
  ])
  expect referee.fined.size == 2 and referee.stars() == 1
}

test "the hint key costs a star before the win, and no key changes anything after it" {
  set_time_limit(2m)
  id = PuzzleId { level: :spark, number: each(1, 2) }
  start: List<Move> = if id.number == 1 { [:hint] } else { [] }
  referee = play(
    id,
    start + [:buy_target, :guess(:right), :hint, :undo, :pencil(4, 1), :buy(5, true), :reload],
  )
  expect referee.stars() == if id.number == 1 { 2 } else { 3 }
}
