// Suggests a next move. A hint saves the player some thinking, but never any coins.
import ./cells { Cell }
import ./game { Game }
import ./knowledge { Ingredient, is_settled }
import ./sums { Sum }
import ./wheel { Color }

pub type Reason = sum(Sum) | recipe(List<Ingredient>)
pub data Deduction { cell: Cell, color: Color, reason: Reason }
pub type Hint = mend(Cell) | deduce(Deduction) | buy(Cell) | name_the_row

// A hint says something about a cell's color only if that follows from what was bought, and it
// sends the player to buy only a cell whose color doesn't.
spec fn is_fair(game: Game, hint: Hint) -> Bool {
  match hint {
    :mend(cell) => follows(game, cell) and game.shown(cell) != game.puzzle.hidden.at(cell)
    :deduce(step) => follows(game, step.cell) and step.color == game.puzzle.hidden.at(step.cell)
    :buy(cell) => game.puzzle.prices.sells(cell) and not follows(game, cell)
    :name_the_row => true
  }
}

spec fn follows(game: Game, cell: Cell) -> Bool {
  cell.fits(game.width()) and is_settled(game.puzzle.hidden, game.bought(), cell)
}

pub fn next(game: Game) -> Hint {
  claim is_fair(game, result)

  settled = cells.all(game.width()).filter(cell => game.knowledge.settles(cell))
  if settled.first_where(cell => is_marked_wrong(game, cell)) is some(cell) { return :mend(cell) }
  if game.is_certain() and game.answer() is not none { return :name_the_row }

  blank = settled.filter(cell => game.shown(cell) is none)
  filled = Set.of(settled.filter(cell => game.shown(cell) is not none))
  all_sums = sums.all(game.wheel(), game.width())
  for cell in blank {
    if all_sums.first_where(sum => lacks_only(sum, cell, filled)) is some(sum) {
      return deduce(game, cell, :sum(sum))
    }
  }

  // A long recipe is the last resort, since another cell may bring a sum of two within reach.
  offered = game.puzzle.prices.cheapest_first()
  if offered.first_where(cell => not game.knowledge.settles(cell)) is some(cell) {
    return :buy(cell)
  }

  simplest = blank.min_by(cell => game.knowledge.recipe(cell).size) else return :name_the_row
  deduce(game, simplest, :recipe(game.knowledge.recipe(simplest)))
}

fn is_marked_wrong(game: Game, cell: Cell) -> Bool {
  game.shown(cell) is some(color) and color != game.puzzle.hidden.at(cell)
}

fn lacks_only(sum: Sum, missing: Cell, filled: Set<Cell>) -> Bool {
  sum.cells().has(missing) and sum.cells().all(cell => cell == missing or filled.has(cell))
}

fn deduce(game: Game, cell: Cell, take reason: Reason) -> Hint {
  :deduce(Deduction { cell, color: game.puzzle.hidden.at(cell), reason })
}

// The cell that the hint is about.
pub fn Hint.subject(self) -> Cell? {
  match self {
    :mend(cell) | :buy(cell) => cell
    :deduce(step) => step.cell
    :name_the_row => none
  }
}

// The cells from which the deduction follows.
pub fn Deduction.grounds(self) -> List<Cell> {
  match @reason {
    :sum(sum) => sum.cells().filter(cell => cell != @cell)
    :recipe(parts) => parts.map(part => part.cell)
  }
}
