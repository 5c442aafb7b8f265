import ./samples { pencil_top, small_game }

type Place = Int where 0 <= it < 10
type Digit = Int where 0 <= it < 3
type Move = buy(Place) | pencil(Place, Color?) | answer([Digit; 4]) | win | hint | give_up

fn make_move(edit game: Game, move: Move) {
  match move {
    :buy(place) => _ = game.buy(cells.all(4)[place], pays_anyway: true)
    :pencil(place, color) => game.pencil(cells.all(4)[place], color)
    :answer(row) => answer(edit game, row.map(digit => Color(digit)))
    :win => answer(edit game, [2, 2, 1, 0])
    :hint => game.note_hint()
    :give_up => game.give_up()
  }
}

fn answer(edit game: Game, row: [Color]) {
  pencil_top(edit game, row)
  _ = game.name_top_row()
}

test "any game comes back as it was saved" (moves: List<Move>) {
  var game = small_game(stones: [Cell(2, 1)])
  for move in moves {
    make_move(edit game, move)
    expect json.decode<SavedGame>(json.encode(SavedGame.of(game))).resume(game.puzzle) == game
  }
}

test "any save at all resumes as a game that can be saved again" (saved: SavedGame) {
  game = saved.resume(small_game().puzzle)
  expect SavedGame.of(game).resume(game.puzzle).spent() == game.spent()
}

test "a save can't claim a win, a stone or a cell off the board" {
  saved = SavedGame { bought: [Cell(2, 1), Cell(9, 9), Cell(3, 0), Cell(3, 0)], is_won: true }
  game = saved.resume(small_game(stones: [Cell(2, 1)]).puzzle)
  expect not game.is_won and game.bought() == [Cell(3, 0)]
}
