// Finds the sums that a player's pencil marks get wrong. It goes only by what's on show, so it
// tells the player nothing about the hidden colors.
import ./cells { Cell }
import ./game { Game }
import ./sums { Sum }

// One bad mark can break many leaps, which would bury the board in lines. So this gives only the
// shortest of the broken sums.
pub fn find(game: Game) -> List<Sum> {
  // Marks that are all right are never flagged.
  claim every sum in result { has_wrong_mark(game, sum) }

  // Nor is a wrong mark given away, unless the player could see that it doesn't add up.
  claim every sum in result { looks_wrong(game, sum) }
  claim every total: Cell {
    if total.row > 0 and total.fits(game.width()) and looks_wrong(game, Sum { total, reach: 1 }) {
      result.has(Sum { total, reach: 1 })
    }
  }

  var broken = List<Sum>()
  all_sums = sums.all(game.wheel(), game.width())
  for at, sum in all_sums {
    invariant every found in broken { has_wrong_mark(game, found) and looks_wrong(game, found) }
    invariant every passed in all_sums[..at] { broken.has(passed) or not looks_wrong(game, passed) }

    if broken.first() is some(first) and first.reach < sum.reach { break }
    if is_broken(game, sum) { broken.push(sum) }
  }

  broken
}

fn is_broken(game: Game, sum: Sum) -> Bool {
  require sum.total.fits(game.width())

  left = game.shown(sum.left()) else return false
  right = game.shown(sum.right()) else return false
  total = game.shown(sum.total) else return false
  game.wheel().add(left, right) != total
}

spec fn looks_wrong(game: Game, sum: Sum) -> Bool {
  sum.total.fits(game.width())
    and game.shown(sum.left()) is some(left)
    and game.shown(sum.right()) is some(right)
    and game.shown(sum.total) is some(total)
    and total != (left + right) % game.wheel().size
}

spec fn has_wrong_mark(game: Game, sum: Sum) -> Bool {
  is_marked_wrong(game, sum.left())
    or is_marked_wrong(game, sum.right())
    or is_marked_wrong(game, sum.total)
}

spec fn is_marked_wrong(game: Game, cell: Cell) -> Bool {
  cell.fits(game.width())
    and game.marks.get(cell) is some(color)
    and color != game.puzzle.hidden.at(cell)
}
