import ./samples { left_edge, pencil_top, small_game }

test "a bought cell shows its color, and is paid for once" {
  var game = small_game()
  expect game.shown(Cell(1, 1)) is none
  expect game.buy(Cell(1, 1)) == :sold and game.buy(Cell(1, 1)) == :not_for_sale
  expect game.shown(Cell(1, 1)) == 0 and game.spent() == 7
}

test "a cell that follows is sold only after a warning" {
  var game = small_game(bought: [Cell(3, 0), Cell(0, 0)])
  expect game.buy(Cell(0, 3)) == :already_follows and game.spent() == 11
  expect game.buy(Cell(0, 3), pays_anyway: true) == :sold and game.spent() == 21
}

test "a stone can be penciled but not bought" {
  var game = small_game(stones: [Cell(2, 1)])
  expect game.buy(Cell(2, 1), pays_anyway: true) == :not_for_sale
  game.pencil(Cell(2, 1), 2)
  expect game.shown(Cell(2, 1)) == 2
}

test "a mark has to be one of the puzzle's colors, on one of its covered cells" {
  var game = small_game(bought: [Cell(3, 0)])
  game.pencil(Cell(0, 0), 3)
  game.pencil(Cell(3, 1), 1)
  game.pencil(Cell(3, 0), 1)
  expect game.marks.is_empty()
}

test "an answer that contradicts a bought cell is turned down for free" {
  var game = small_game(bought: [Cell(3, 0)])
  pencil_top(edit game, [1, 0, 0])
  expect game.name_top_row() == :unfinished
  game.pencil(Cell(0, 3), 0)
  expect game.name_top_row() == :contradicts(Cell(3, 0), 1) and game.spent() == 1
}

test "a wrong guess is fined once" {
  var game = small_game(bought: [Cell(3, 0)])
  pencil_top(edit game, [1, 0, 0, 1])
  expect game.name_top_row() == :wrong and game.spent() == 14
  expect game.name_top_row() == :wrong_again and game.spent() == 14
}

fn guess(edit game: Game, row: [Color]) -> Verdict {
  pencil_top(edit game, row)
  game.name_top_row()
}

test "going back to an earlier wrong guess isn't fined again" {
  var game = small_game(bought: [Cell(3, 0)])
  expect guess(edit game, [1, 0, 0, 1]) == :wrong and guess(edit game, [2, 0, 0, 0]) == :wrong
  expect guess(edit game, [1, 0, 0, 1]) == :wrong_again and game.spent() == 1 + 2 * 13
}

test "a fine stands when a later purchase rules its row out" {
  var game = small_game(bought: [Cell(3, 0)])
  expect guess(edit game, [2, 0, 0, 0]) == :wrong and game.buy(Cell(1, 0)) == :sold
  expect game.name_top_row() == :contradicts(Cell(1, 0), 2) and game.spent() == 1 + 13 + 7
}

test "the right answer shows everything, and ends the buying" {
  var game = small_game(bought: left_edge)
  pencil_top(edit game, [2, 2, 1, 0])
  game.pencil(Cell(1, 2), 0)
  expect game.name_top_row() == :right and game.is_certain()
  expect game.shown(Cell(1, 2)) == 1
  expect game.buy(Cell(1, 2), pays_anyway: true) == :not_for_sale and game.spent() == 22
}

test "giving up shows everything, and the row that it shows can't be named" {
  var game = small_game(bought: [Cell(3, 0)])
  game.give_up()
  ended = copy game
  expect game.answer() == [2, 2, 1, 0] and game.won_pattern() is none
  expect game.name_top_row() == :too_late and game.buy(Cell(0, 0)) == :not_for_sale
  game.pencil(Cell(0, 0), 1)
  game.note_hint()
  expect game == ended and not game.is_won
}

test "a win can't be given up" {
  var game = small_game()
  expect guess(edit game, [2, 2, 1, 0]) == :right
  game.give_up()
  expect game.is_won and not game.has_given_up
}
