// The proof that the leaps of sums.stet are true in every triangle. None of this is run.
import ./cells { Cell }
import ./triangle { Triangle }
import ./wheel { Wheel }

// Every cell is the sum of the two that are `reach` rows up, one on each of its diagonals.
pub spec fn holds_everywhere(wheel: Wheel, reach: Int) -> Bool {
  every triangle: Triangle {
    every cell: Cell {
      if triangle.wheel == wheel { holds_at(triangle, cell.row, cell.column, reach) }
    }
  }
}

spec fn holds_at(triangle: Triangle, row: Int, column: Int, reach: Int) -> Bool {
  if 1 <= reach <= row and 0 <= column < triangle.width - row {
    triangle.at(Cell(row, column)) == triangle.wheel.add(
      triangle.at(Cell(row - reach, column)),
      triangle.at(Cell(row - reach, column + reach)),
    )
  } else {
    true
  }
}

pub proof fn reach_grows(wheel: Wheel, reach: Int) {
  require reach >= 1 and holds_everywhere(wheel, reach)
  claim holds_everywhere(wheel, reach * wheel.size)

  prove every triangle: Triangle {
    every cell: Cell {
      if triangle.wheel == wheel {
        holds_at(triangle, cell.row, cell.column, reach * wheel.size)
      }
    }
  } by {
    reach_grows_at(triangle, cell, reach)
  }
}

// Every `reach`th cell of every `reach`th row is itself part of a triangle of sums. So it's enough
// to know that the point of a small triangle is the sum of its two top corners.
proof fn reach_grows_at(triangle: Triangle, cell: Cell, reach: Int) {
  require reach >= 1 and holds_everywhere(triangle.wheel, reach)
  claim holds_at(triangle, cell.row, cell.column, reach * triangle.wheel.size)

  if cell.fits(triangle.width) and reach * triangle.wheel.size <= cell.row {
    is_pascal_sum(triangle, cell.row, cell.column, reach, triangle.wheel.size)
    middle_drops_out(triangle, cell.row - reach * triangle.wheel.size, cell.column, reach)
  }
}

// Rows 2, 3 and 5 of Pascal's triangle are 1 2 1, 1 3 3 1 and 1 5 10 10 5 1.
proof fn middle_drops_out(triangle: Triangle, top: Int, column: Int, reach: Int) {
  spec size = triangle.wheel.size
  claim pascal_sum(triangle, top, column, reach, size) % size
      == (color(triangle, top, column) + color(triangle, top, column + size * reach)) % size by {
    cases triangle.wheel
    unfold pascal_sum(triangle, top, column, reach, size) 6
  }
}

spec fn color(triangle: Triangle, row: Int, column: Int) -> Int {
  if 0 <= row and 0 <= column < triangle.width - row { triangle.at(Cell(row, column)) } else { 0 }
}

// The sum of a cell's ancestors in row `top`, which is `steps` reaches above it, with no wrapping.
spec fn pascal_sum(triangle: Triangle, top: Int, column: Int, reach: Int, steps: Int) -> Int {
  claim result >= 0
  decreases steps

  if steps <= 0 { return color(triangle, top, column) }
  pascal_sum(triangle, top, column, reach, steps - 1)
    + pascal_sum(triangle, top, column + reach, reach, steps - 1)
}

proof fn is_pascal_sum(triangle: Triangle, row: Int, column: Int, reach: Int, steps: Int) {
  require reach >= 1 and holds_everywhere(triangle.wheel, reach)
  require 0 <= steps and reach * steps <= row and 0 <= column < triangle.width - row
  claim color(triangle, row, column)
    == pascal_sum(triangle, row - reach * steps, column, reach, steps) % triangle.wheel.size
  decreases steps

  if steps > 0 {
    is_pascal_sum(triangle, row - reach, column, reach, steps - 1)
    is_pascal_sum(triangle, row - reach, column + reach, reach, steps - 1)
  }
}
