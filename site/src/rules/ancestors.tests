import ./dealer { deal }
import ./levels { PuzzleId }

test "eight rows down, a cell has two top ancestors with two colors, and nine with three" {
  expect in_top_row(Cell(8, 1), :two).map(it => it.cell.column) == [1, 9]
  expect in_top_row(Cell(8, 1), :three).map(it => it.times) == [1, 2, 1, 2, 1, 2, 1, 2, 1]
}

test "a cell's ancestors in each row add up to it" (id: PuzzleId) {
  hidden = deal(id).hidden
  for cell in cells.all(hidden.width) {
    found = of(cell, hidden.wheel)
    for row in 0..cell.row {
      total = found.filter(it => it.cell.row == row).sum(it => it.times * hidden.at(it.cell))
      expect total % hidden.wheel.size == hidden.at(cell)
    }
  }
}
