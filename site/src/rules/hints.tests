import ./dealer { deal }
import ./levels { PuzzleId }
import ./samples { pencil_top, small_game }

fn color_in(game: Game, cell: Cell) -> Color {
  game.shown(cell) else panic("a hint used a blank cell")
}

// Takes every hint, and checks that each one's arithmetic works with the colors on show.
fn follow_hints(edit game: Game) {
  for _ in 0..200 {
    match next(game) {
      :mend(cell) => game.pencil(cell, none)
      :buy(cell) => expect game.buy(cell) == :sold
      :name_the_row => {
        expect game.name_top_row() == :right
        return
      }
      :deduce(step) => {
        game.pencil(step.cell, step.color)
        (parts, total) = match step.reason {
          :sum(sum) => (color_in(game, sum.left()) + color_in(game, sum.right()), sum.total)
          :recipe(recipe) => (recipe.sum(part => part.times * color_in(game, part.cell)), step.cell)
          :only_row_left => panic("nobody was fined")
        }

        expect parts % game.wheel().size == color_in(game, total)
      }
    }
  }
}

test "hints alone win any deal at its target price" (id: PuzzleId) {
  set_time_limit(2m)
  var game = Game(deal(id))
  follow_hints(edit game)
  expect game.is_won and game.spent() == game.puzzle.target_price
}

test "hints finish a game that began badly" (id: PuzzleId, moves: List<(u8, Color?)>) {
  set_time_limit(2m)
  var game = Game(deal(id))
  all = cells.all(game.width())
  for (place, mark) in moves {
    cell = all[Int(place) % all.size]
    if mark is none { _ = game.buy(cell, pays_anyway: true) } else { game.pencil(cell, mark) }
  }

  follow_hints(edit game)
  expect game.is_won
}

test "a wrong mark is pointed out only once it could have been known" {
  var game = small_game(bought: [Cell(3, 0)])
  game.pencil(Cell(2, 1), 0)
  expect next(game) == :buy(Cell(2, 0))
  _ = game.buy(Cell(2, 0))
  expect next(game) == :mend(Cell(2, 1))
}

test "a hint doesn't say whether a guess is right" {
  var game = small_game(bought: [Cell(3, 0)])
  pencil_top(edit game, each([2, 2, 1, 0], [2, 0, 0, 0]))
  expect next(game) == :buy(Cell(2, 0))
}
