// Games played on the page, in two tabs, with the board and the purse read back after every move.
import random
import test_tabs { BrowserTab, css, open_tab }
import ./player { cell, give_up, text_of }
import ./rules/cells { Cell }
import ./rules/dealer { deal }
import ./rules/levels { Level, PuzzleId }
import ./rules/referee { Guess, Referee }

with test_tabs

type Digit = Int where 0 <= it <= 4

type Move =
  | buy(place: u8, pays_anyway: Bool)
  | buy_target
  | take_offer
  | pencil(place: u8, color: Digit?)
  | erase_all
  | undo
  | guess(Guess)
  | hint
  | give_up
  | try_again
  | reload
  | change_tabs

// `earlier` has the marks that Undo would bring back.
data Expected { referee: Referee, earlier: List<Map<Cell, Int>> = [] }

fn buy(tab: BrowserTab, edit expected: Expected, place: Cell, pays_anyway: Bool) {
  tab.click(cell(place.row, place.column))
  tab.press("u")
  var outcome = expected.referee.buy(place, false)
  expect tab.is_visible("Keep my coins") == (outcome == :warned)
  if outcome == :warned and pays_anyway {
    tab.click(css(".choices .ghost"))
    outcome = expected.referee.buy(place, true)
  }

  if outcome == :sold { expected.earlier.clear() }
}

fn pencil(tab: BrowserTab, edit expected: Expected, place: Cell, color: Int?) {
  tab.click(cell(place.row, place.column))
  tab.press(if color is some(digit) { "{digit}" } else { "backspace" })
  before = expected.referee.marks
  expected.referee.pencil(place, color)
  if expected.referee.marks != before { expected.earlier.push(before) }
}

fn digits(number: Int?) -> Text {
  if number is some(known) { "{known}" } else { "" }
}

fn expect_to_show(tab: BrowserTab, referee: Referee) {
  // A tile has its price, then any mark, and then its color if that's uncovered.
  var tiles = List<Text>(), faces = List<Text>()
  for place in referee.cells() {
    face = if referee.is_covered(place) { "" } else { "{referee.color(place)}" }
    tiles.push("{digits(referee.prices.get(place))}{digits(referee.marks.get(place))}{face}")
    if not face.is_empty() { faces.push(face) }
  }

  expect tab.texts(css(".tile")).map(text => text.replace(" ", "")) == tiles
  expect tab.texts(css(".face")) == faces
  rows_left = referee.rows_left().with_commas()
  expect text_of(tab, ".purse dd") == "{referee.spent}|{referee.target}|{rows_left}"
  expect tab.count(css(".result .earned")) == referee.stars()
  expect tab.count(css(".dimmed, .toast")) == 0
  expect tab.count(css(".spotlight")) == 0 or tab.count(css(".notice")) == 1
  at_most = if referee.fined_that_fit() > 0 { "at most " } else { "" }
  expect text_of(tab, "#needed") == match referee.cells_needed() {
    _ if referee.is_over() => ""
    _ if referee.rows_left() == 1 => "You have enough to work out the whole top row."
    1 => "To be sure of the top row, you need {at_most}1 more cell."
    needed => "To be sure of the top row, you need {at_most}{needed} more cells."
  }

  expect text_of(tab, "#sum") == if referee.is_over() { account_sum(referee) } else { "" }
  offered = referee.offer()
  price = offered.sum(place => referee.prices[place])
  expect tab.texts(css("#offer"))
      .flat_map(text => text.words().list().filter_map(word => word.to_int()))
    == if offered.is_empty() { List<Int>() } else { [offered.size, price] }
  expect tab.count(css("#crown")) == Int(referee.earns_crown())
  expect (text_of(tab, "#try"), tab.count(css("#best .earned")))
    == match referee.earlier_stars.max() {
      some(earlier) => ("Try {referee.earlier_stars.size + 1}", max(earlier, referee.stars()))
      none => ("", 0)
    }
}

fn account_sum(referee: Referee) -> Text {
  (mine, best) = (referee.bought, referee.best_set())
  needless = mine.filter(place => not best.has(place)).sum(place => referee.prices[place])
  missed = best.filter(place => not mine.has(place)).sum(place => referee.prices[place])
  fines = referee.spent - mine.sum(place => referee.prices[place])
  "{referee.target} + {needless} + {fines} − {missed} = {referee.spent}"
}

fn play(id: PuzzleId, moves: [Move]) -> Referee {
  puzzle = deal(id)
  var expected = Expected { referee: Referee(puzzle) }
  all = expected.referee.cells()
  tabs = [open_tab("/?puzzle={id.text()}"), open_tab("/?puzzle={id.text()}")]
  var in_use = 0
  for move in moves {
    tab = tabs[in_use]
    match move {
      :buy(place, pays_anyway) => buy(tab, edit expected, all[Int(place) % all.size], pays_anyway)
      :buy_target => for place in puzzle.target_cells { buy(tab, edit expected, place, false) }
      :take_offer => {
        tab.click(css("#offer"))
        for place in expected.referee.offer() { expect expected.referee.buy(place, false) == :sold }
        expected.earlier.clear()
      }
      :pencil(place, color) =>
        pencil(tab, edit expected, all[Int(place) % all.size], color.map(digit => Int(digit)))
      :erase_all => if not expected.referee.is_over() and not expected.referee.marks.is_empty() {
        tab.click("Erase all")
        expected.earlier.push(replace(edit expected.referee.marks, Map()))
      }
      :undo => {
        tab.press("ctrl+z")
        if expected.earlier.pop() is some(marks) { expected.referee.marks = marks }
      }
      :guess(guess) => {
        for column, color in expected.referee.row_for(guess) {
          pencil(tab, edit expected, Cell(0, column), color)
        }

        tab.press("n")
        if expected.referee.name_top_row() == :won { expected.earlier.clear() }
      }
      :hint => {
        tab.press("h")
        if not expected.referee.is_over() { expected.referee.has_used_hints = true }
      }
      :give_up => {
        give_up(tab)
        expected.referee.give_up()
        expected.earlier.clear()
      }
      :try_again => {
        tab.click("Try again")
        expected.referee.try_again(deal(id, try_number: expected.referee.earlier_stars.size + 2))
      }
      :reload => {
        tab.reload()
        expected.earlier.clear()
      }
      :change_tabs => {
        // Only a move in the other tab would clear this one's Undo, so it's reloaded as it's left.
        tab.reload()
        in_use = 1 - in_use
        expected.earlier.clear()
      }
    }

    for each_tab in tabs { expect_to_show(each_tab, expected.referee) }
  }

  expected.referee
}

// A move on the page is slow, so this plays one long game at each level, and not hundreds.
test "the page shows what the referee says, and no more" {
  set_time_limit(2m)
  level = each(Level.all)
  var rng = random.new(Int(level))
  var moves: List<Move> = [
    :buy_target, :guess(:first_off), :guess(:alternating), :erase_all, :reload,
  ]
  for _ in 0..4 {
    place = u8(rng.below(256))
    moves.extend([:buy(place, false), :buy(u8(rng.below(256)), true), :undo, :hint, :change_tabs])
    moves.extend([
      :pencil(place, rng.below(5)),
      :pencil(u8(rng.below(256)), 1),
      :pencil(place, none),
    ])
  }

  rng.shuffle(edit moves)
  expect play(PuzzleId { level, number: 999_999 }, moves + [:guess(:right), :reload]).is_won
}

test "wrong guesses on a wide board give nothing away, and each is fined once in either tab" {
  set_time_limit(2m)
  referee = play(PuzzleId { level: :mosaic, number: 1 }, [
    :guess(:first_off), :guess(:last_off), :erase_all, :undo, :change_tabs, :guess(:first_off),
    :buy_target, :guess(:all_off), :guess(:right),
  ])
  expect referee.fined.size == 2 and referee.stars() == 1
}

test "the hint key costs a star before the win, and no key changes anything after it" {
  set_time_limit(2m)
  id = PuzzleId { level: :spark, number: each(1, 2) }
  start: List<Move> = if id.number == 1 { [:hint] } else { [] }
  referee = play(
    id,
    start + [:buy_target, :guess(:right), :hint, :undo, :pencil(4, 1), :buy(5, true), :reload],
  )
  expect referee.stars() == if id.number == 1 { 2 } else { 3 }
}

test "each of several tries, in either tab, shows no more than its own moves have uncovered" {
  set_time_limit(2m)
  referee = play(PuzzleId { level: :prism, number: 7 }, [
    :buy_target, :guess(:right), :try_again, :guess(:first_off), :buy(2, true), :hint, :change_tabs,
    :give_up, :guess(:right), :buy(3, true), :undo, :reload, :guess(:right), :change_tabs,
    :try_again, :undo, :buy(0, true), :buy(1, true), :buy_target, :change_tabs, :guess(:right),
    :try_again, :reload,
  ])

  // The third try spends 15 + 15 + 3 + 5 + 7, which is within a quarter of the target of 38.
  expect referee.earlier_stars == [3, 0, 2]
}

test "last try's good cells are bought as the referee says, among other moves" {
  set_time_limit(2m)
  level = each(Level.spark, Level.clover)
  referee = play(PuzzleId { level, number: 3 }, [
    :buy_target, :guess(:right), :try_again, :buy(0, true), :guess(:alternating), :change_tabs,
    :pencil(9, 1), :take_offer, :undo, :buy_target, :guess(:right), :try_again, :reload,
    :take_offer, :buy_target, :guess(:right),
  ])
  expect referee.stars() == 3
}
