// Small games, judged after every move by writing out each top row that's left.
import ./cells { Cell }
import ./game { Game }
import ./hints
import ./plain { plain_cells, plain_color }
import ./prices { Prices }
import ./puzzle { Puzzle }
import ./samples { pencil_top }
import ./score
import ./till
import ./triangle { Triangle }
import ./wheel { Color, Wheel }

// A guess is one of the wrong rows that are left, since one that's drawn freely seldom fits.
type Move = buy(place: u8) | guess(pick: u8)
type Moves = List<Move> where it.size <= 12

fn every_row(colors: Int, width: Int) -> List<List<Color>> {
  List.filled_by(colors.pow(width), number => {
    List<Color>.filled_by(width, place => number / colors.pow(place) % colors)
  })
}

fn color_under(row: [Color], game: Game, cell: Cell) -> Int {
  plain_color(row.map(color => Int(color)), game.wheel().size, cell)
}

fn agree_on(rows: [List<Color>], game: Game, cell: Cell) -> Bool {
  rows.all(row => color_under(row, game, cell) == color_under(rows[0], game, cell))
}

fn hint_for(take game: Game) -> hints.Hint { hints.ask(edit game) }

fn is_warned_of(take game: Game, cell: Cell) -> Bool {
  till.uncover(edit game, cell) == :already_follows
}

// Gives the win's grade. A hint may advise a purchase only if `may_buy`.
fn follow_hints(take game: Game, may_buy: Bool) -> score.Grade? {
  for _ in 0..40 {
    match hints.ask(edit game) {
      :mend(cell) => game.pencil(cell, none)
      :deduce(step) => game.pencil(step.cell, step.color)
      :buy(cell) => expect may_buy and till.uncover(edit game, cell) == :sold
      :name_the_row => {
        expect game.name_top_row() == :right
        break
      }
    }
  }

  score.grade(game)
}

fn expect_to_go_by(game: Game, fitting: [List<Color>], left: [List<Color>]) {
  is_certain = left.size == 1
  expect game.is_certain() == is_certain and game.rows_left() == left.size
  for cell in plain_cells(game.width()).filter(cell => game.can_buy(cell)) {
    expect is_warned_of(game, cell) == (is_certain or agree_on(fitting, game, cell))
  }

  // Short of certainty, the hint is the one that a player with no fines would get.
  var unfined = Game(game.puzzle)
  for cell in game.bought() { _ = unfined.buy(cell, pays_anyway: true) }
  unfined.replace_marks(game.marks)
  expect is_certain or hint_for(game) == hint_for(unfined)
  expect follow_hints(game, not is_certain) is some(grade) and grade != :lucky

  var won = copy game
  pencil_top(edit won, game.puzzle.hidden.top())
  expect won.name_top_row() == :right and (score.grade(won) == :lucky) == not is_certain
}

test "certainty, warnings, hints and luck all go by the rows that are left" (
  wheel: Wheel,
  answer: u8,
  moves: Moves,
) {
  set_time_limit(2m)
  width = if wheel == :two { 4 } else { 3 }
  var fitting = every_row(wheel.size, width), left = copy fitting
  top = copy fitting[Int(answer) % fitting.size]
  var game = Game(Puzzle(Triangle(wheel, top), Prices(width)))
  all = plain_cells(width)
  for move in moves {
    match move {
      :buy(place) => {
        cell = all[Int(place) % all.size]
        _ = game.buy(cell, pays_anyway: true)
        fitting.retain(row => agree_on([row, top], game, cell))
        left.retain(row => fitting.has(row))
      }
      :guess(pick) => {
        wrong = left.filter(row => row != top)
        if wrong.is_empty() { continue }
        guess = wrong[Int(pick) % wrong.size]
        pencil_top(edit game, guess)
        expect game.name_top_row() == :wrong
        left.retain(row => row != guess)
      }
    }

    expect_to_go_by(game, fitting, left)
  }
}
