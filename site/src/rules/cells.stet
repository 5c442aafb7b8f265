// Places in a triangle that stands on its point. Row 0 is the top one, and the widest.
import json { Json }

// No puzzle comes near this limit. It leaves room for the wide pattern that a winner is shown.
pub const max_width = 100

pub type Width = Int where 1 <= it <= max_width
pub type Position = Int where 0 <= it < max_width

// A cell is made from the cells at `column` and `column + 1` in the row above it.
pub data Cell { row: Position, column: Position }
pub Cell is Json

pub fn Cell.new(row: Position, column: Position) -> Cell { Cell { row, column } }

pub fn Cell.fits(self, width: Width) -> Bool { @row + @column < width }

// Every cell of a triangle, in reading order.
pub fn all(width: Width) -> List<Cell> {
  claim every cell in result { cell.fits(width) }
  claim every cell: Cell {
    if cell.fits(width) { result.has(cell) }
  }

  var found = List<Cell>()
  for row in 0..width {
    invariant every cell: Cell {
      if cell.fits(width) and cell.row < row { found.has(cell) }
    }

    found.extend(in_row(row, width))
  }

  found
}

pub fn in_row(row: Position, width: Width) -> List<Cell> {
  require row < width
  claim result.size == width - row
  claim every column, cell in result { cell.row == row and cell.column == column }

  List.filled_by(width - row, column => Cell(row, column))
}

expect all(2) == [Cell(0, 0), Cell(0, 1), Cell(1, 0)]
