// The state of the puzzle that's on the screen, and all that a player can do to it.
import ./rules/cells { Cell }
import ./rules/dealer { deal }
import ./rules/game { Game }
import ./rules/levels { PuzzleId }

pub helper session(id: PuzzleId) {
  pub var game = Game(deal(id))
  pub var selected = Cell(id.level.width - 1, 0)

  pub fn select(cell: Cell) { @selected = cell }
}
