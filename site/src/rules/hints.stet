// Suggests a next move. A hint saves the player some thinking, but never any coins.
import ./bargains { is_best_buy }
import ./cells { Cell }
import ./game { Game }
import ./knowledge { Ingredient, add_up_to, is_settled }
import ./puzzle { determines_top_row, top_cells_settle_the_row }
import ./sums { Sum }
import ./wheel { Color }

pub type Reason = sum(Sum) | recipe(List<Ingredient>) | only_row_left
pub data Deduction { cell: Cell, color: Color, reason: Reason }
pub type Hint = mend(Cell) | deduce(Deduction) | buy(Cell) | name_the_row

// A hint says something about a cell's color only if that follows. It sends the player to buy only
// the cheapest cell whose color doesn't, and says "You have it" only to one who has the right row
// and could be sure of it.
spec fn is_fair(game: Game, hint: Hint) -> Bool {
  hidden = game.puzzle.hidden
  match hint {
    :mend(cell) =>
      game.follows(cell) and game.marks.get(cell) is some(color) and color != hidden.at(cell)
    :deduce(step) => game.follows(step.cell)
      and game.shown(step.cell) is none
      and step.color == hidden.at(step.cell)
      and is_good_reason(game, step.reason, step.cell)
    :buy(cell) => game.puzzle.prices.sells(cell)
      and is_best_buy(hidden, game.puzzle.prices, game.bought(), cell)
      and not game.has_one_row_left()
    :name_the_row => game.has_one_row_left() and game.answer() == hidden.top()
  }
}

// The arithmetic is true, and the player has the right color for every other cell that's in it.
spec fn is_good_reason(game: Game, reason: Reason, cell: Cell) -> Bool {
  hidden = game.puzzle.hidden
  match reason {
    :sum(sum) => sum.total.fits(game.width())
      and hidden.at(sum.total)
        == (hidden.at(sum.left()) + hidden.at(sum.right())) % game.wheel().size
      and sum.cells().has(cell)
      and every other in sum.cells() {
        other == cell or (game.follows(other) and game.shown(other) == hidden.at(other))
      }
    :recipe(parts) => add_up_to(parts, hidden, cell)
      and every part in parts { game.bought().has(part.cell) }
    :only_row_left =>
      game.has_one_row_left() and cell.row == 0 and not is_settled(hidden, game.bought(), cell)
  }
}

// This is the only way to get a hint, so none is given without counting against the stars.
pub fn ask(edit game: Game) -> Hint {
  claim is_fair(game, result)
  claim game.has_used_hints or game.is_over()
  claim game.bought() == old game.bought() and game.spent() == old game.spent()
  claim identical(game.marks, old game.marks) and game.is_won == old game.is_won
  claim game.has_given_up == old game.has_given_up and game.is_unwarned == old game.is_unwarned

  game.note_hint()
  next(game)
}

fn next(game: Game) -> Hint {
  claim is_fair(game, result)

  is_certain = game.is_certain()
  settled = cells.all(game.width()).filter(cell => is_certain or game.knowledge.settles(cell))
  if settled.first_where(cell => is_marked_wrong(game, cell)) is some(cell) { return :mend(cell) }
  prove every cell: Cell { settled.has(cell) == game.follows(cell) }
  prove every cell in settled {
    game.shown(cell) is none or game.shown(cell) == game.puzzle.hidden.at(cell)
  }

  if is_certain and game.answer() is not none {
    prove every column in 0..game.width() { game.follows(Cell(0, column)) }
    prove is_fair(game, :name_the_row)
    return :name_the_row
  }

  blank = settled.filter(cell => game.shown(cell) is none)
  filled = Set.of(settled.filter(cell => game.shown(cell) is not none))
  prove every cell in filled {
    game.follows(cell) and game.shown(cell) == game.puzzle.hidden.at(cell)
  }

  all_sums = sums.all(game.wheel(), game.width())
  for cell in blank {
    if all_sums.first_where(sum => lacks_only(sum, cell, filled)) is some(sum) {
      prove is_good_reason(game, :sum(sum), cell)
      return deduce(game, cell, :sum(sum))
    }
  }

  // A long recipe is the last resort, since another cell may bring a sum of two within reach.
  if not is_certain and best_buy(game) is some(cell) { return :buy(cell) }
  if blank.first_where(cell => cell.row == 0 and not game.knowledge.settles(cell)) is some(cell) {
    return deduce(game, cell, :only_row_left)
  }

  prove is_certain and any column in 0..game.width() { blank.has(Cell(0, column)) }
  with_recipes = blank.filter(cell => game.knowledge.settles(cell))
  prove not with_recipes.is_empty()
  simplest = with_recipes.min_by(cell => game.knowledge.recipe(cell).size)
    else panic("a player who is certain, and has no answer yet, has a blank cell that follows")
  deduce(game, simplest, :recipe(game.knowledge.recipe(simplest)))
}

// The cheapest cell that would say something new, unless the cells determine the top row.
fn best_buy(game: Game) -> Cell? {
  spec hidden = game.puzzle.hidden
  spec prices = game.puzzle.prices
  claim if result is some(cell) {
    prices.sells(cell) and is_best_buy(hidden, prices, game.bought(), cell)
  }

  claim if result is none { determines_top_row(hidden, game.bought()) }

  offered = game.puzzle.prices.cheapest_first()
  for at, cell in offered {
    invariant every passed in offered[..at] { is_settled(hidden, game.bought(), passed) }

    if not game.knowledge.settles(cell) { return cell }
  }

  proof top_cells_settle_the_row(hidden, game.bought())
  none
}

fn is_marked_wrong(game: Game, cell: Cell) -> Bool {
  game.shown(cell) is some(color) and color != game.puzzle.hidden.at(cell)
}

fn lacks_only(sum: Sum, missing: Cell, filled: Set<Cell>) -> Bool {
  sum.cells().has(missing) and sum.cells().all(cell => cell == missing or filled.has(cell))
}

fn deduce(game: Game, cell: Cell, take reason: Reason) -> Hint {
  :deduce(Deduction { cell, color: game.puzzle.hidden.at(cell), reason })
}

// The cell that the hint is about.
pub fn Hint.subject(self) -> Cell? {
  match self {
    :mend(cell) | :buy(cell) => cell
    :deduce(step) => step.cell
    :name_the_row => none
  }
}

// The cells from which the deduction follows.
pub fn Deduction.grounds(self) -> List<Cell> {
  match @reason {
    :sum(sum) => sum.cells().filter(cell => cell != @cell)
    :recipe(parts) => parts.map(part => part.cell)
    :only_row_left => []
  }
}
