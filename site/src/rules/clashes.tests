import ./samples { small_game }

test "a leap is flagged only while no shorter sum is" {
  var game = small_game(bought: [Cell(3, 0), Cell(0, 0)])
  game.pencil(Cell(0, 3), 1)
  expect find(game) == [Sum { total: Cell(3, 0), reach: 3 }]
  game.pencil(Cell(2, 0), 0)
  game.pencil(Cell(2, 1), 0)
  expect find(game) == [Sum { total: Cell(3, 0), reach: 1 }]
}

test "wrong marks that add up aren't given away" {
  var game = small_game(bought: [Cell(3, 0)])
  game.pencil(Cell(2, 0), 0)
  game.pencil(Cell(2, 1), 2)
  expect find(game).is_empty()
}
