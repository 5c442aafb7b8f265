// The proofs of what wrong guesses tell a player, and at what price. None of this is run.
import ./cells { Cell, max_width }
import ./counts { fits, rows_that_fit, same_rows_same_count }
import ./game { Game }
import ./knowledge { look_alike }
import ./puzzle { Puzzle, determines_top_row }
import ./triangle { Triangle, top_row_fixes_the_rest }
import ./wheel { Color }

// Each top row that fits the cells and hasn't been fined, once.
pub spec fn rows_not_in(fined: [List<Color>], hidden: Triangle, seen: [Cell]) -> List<List<Color>> {
  opaque

  claim result.all_distinct(row => row)
  claim every row: List<Color> {
    result.has(row) == (fits(row, hidden, seen) and not fined.has(row))
  }

  rows_that_fit(hidden, seen).filter(row => not fined.has(row))
}

pub proof fn each_fine_takes_off_one(fined: [List<Color>], hidden: Triangle, seen: [Cell]) {
  require fined.all_distinct(row => row)
  claim rows_not_in(fined, hidden, seen).size
    == rows_that_fit(hidden, seen).size - fined.count(row => fits(row, hidden, seen))

  unfold rows_not_in(fined, hidden, seen)
  rows = rows_that_fit(hidden, seen)
  same_rows_same_count(
    rows.filter(row => fined.has(row)),
    fined.filter(row => fits(row, hidden, seen)),
  )
  prove rows.count(row => fined.has(row)) + rows.count(row => not fined.has(row)) == rows.size
}

pub proof fn the_last_row_is_the_true_one(game: Game) {
  spec hidden = game.puzzle.hidden
  spec left = rows_not_in(game.wrong_answers, hidden, game.bought())
  claim (left.size == 1) == game.has_one_row_left()

  prove every other: Triangle {
    if game.is_left(other) { left.has(other.top()) }
  } by {
    top_row_fixes_the_rest(other)
    prove fits(other.top(), hidden, game.bought())
  }

  prove game.is_left(hidden) and left.has(hidden.top())
  if left.size > 1 {
    prove left.has(left[0]) and left.has(left[1]) and left[0] != left[1]
    prove game.is_left(Triangle(hidden.wheel, left[0]))
      and game.is_left(Triangle(hidden.wheel, left[1]))
  }
}

// A top cell would have ruled out any row that a fine did, and for less. So guessing is never the
// cheap way to be certain.
pub proof fn fines_cost_more_than_cells(puzzle: Puzzle, seen: [Cell], fined: [List<Color>]) {
  spec hidden = puzzle.hidden
  spec spent = seen.sum(cell => puzzle.prices.of(cell)) + fined.size * puzzle.prices.fine()

  require seen.all_distinct(cell => cell) and every cell in seen { puzzle.prices.sells(cell) }
  require every other: Triangle {
    if look_alike(hidden, other, seen) { other.top() == hidden.top() or fined.has(other.top()) }
  }

  claim spent >= puzzle.target_price + fined.size

  decreases fined.size

  if fined.is_empty() {
    // The target's claim is only about lists that code could hold.
    pigeonhole_in_range(seen, cell => cell.row * max_width + cell.column, 0, max_width * max_width)
    prove determines_top_row(hidden, seen) and puzzle.target_price <= puzzle.prices.total(seen)
  } else {
    (row, earlier) = (fined[fined.size - 1], fined[..fined.size - 1])
    cell = Cell(0, first_difference(row, hidden))
    fines_cost_more_than_cells(puzzle, if seen.has(cell) { seen } else { seen + [cell] }, earlier)
  }
}

// A column in which this row is wrong, if it's a row of this triangle's and not its top one.
spec fn first_difference(row: [Color], hidden: Triangle) -> Int {
  claim 0 <= result < hidden.width
  claim if row.size == hidden.width and row != hidden.top() { row[result] != hidden.top()[result] }

  range_list(0, min(row.size, hidden.width))
      .first_where(column => row[column] != hidden.top()[column])
    else 0
}
