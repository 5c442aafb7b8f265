// Finds the sums that a player's pencil marks get wrong. It goes only by what's on show, so it
// tells the player nothing about the hidden colors.
import ./cells { Cell }
import ./game { Game }
import ./sums { Sum }

// One bad mark can break many leaps, which would bury the board in lines. So this gives only the
// shortest of the broken sums.
pub fn find(game: Game) -> List<Sum> {
  // Marks that are all right are never flagged.
  claim every sum in result { has_wrong_mark(game, sum) }

  var broken = List<Sum>()
  for sum in sums.all(game.wheel(), game.width()) {
    invariant every found in broken { has_wrong_mark(game, found) }

    if broken.first() is some(first) and first.reach < sum.reach { break }
    if is_broken(game, sum) { broken.push(sum) }
  }

  broken
}

fn is_broken(game: Game, sum: Sum) -> Bool {
  require sum.total.fits(game.width())

  left = game.shown(sum.left()) else return false
  right = game.shown(sum.right()) else return false
  total = game.shown(sum.total) else return false
  game.wheel().add(left, right) != total
}

spec fn has_wrong_mark(game: Game, sum: Sum) -> Bool {
  is_marked_wrong(game, sum.left())
    or is_marked_wrong(game, sum.right())
    or is_marked_wrong(game, sum.total)
}

spec fn is_marked_wrong(game: Game, cell: Cell) -> Bool {
  cell.fits(game.width())
    and game.marks.get(cell) is some(color)
    and color != game.puzzle.hidden.at(cell)
}
