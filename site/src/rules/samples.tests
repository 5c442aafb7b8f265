import ./cells { Cell }
import ./game { Game }
import ./prices { Prices }
import ./puzzle { Puzzle }
import ./triangle { Triangle }
import ./wheel { Color }

// The rows cost 10, 7, 4 and 1, so the target is 22, and a wrong answer costs 13.
//
//     2 2 1 0
//      1 0 1
//       1 1
//        2
pub fn small_game(stones: [Cell] = [], bought: [Cell] = []) -> Game {
  var game = Game(Puzzle(Triangle(:three, [2, 2, 1, 0]), Prices(4, stones: stones)))
  for cell in bought { _ = game.buy(cell, pays_anyway: true) }
  game
}

pub const left_edge = [Cell(3, 0), Cell(2, 0), Cell(1, 0), Cell(0, 0)]

pub fn pencil_top(edit game: Game, row: [Color]) {
  for column, color in row { game.pencil(Cell(0, column), color) }
}
