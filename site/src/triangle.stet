// A triangle of colors, in which each cell is the sum of the two above it.
import ./cells { Cell, Width, max_width }
import ./wheel { Color, Wheel }

pub type Triangle { pub readonly wheel: Wheel, pub readonly width: Width, rows: List<List<Color>> }
  claim @rows.size == @width
  claim every row in 0..@width { @rows[row].size == @width - row }
  claim every row in 0..@width {
    every column in 0..@width - row { @rows[row][column] < @wheel.size }
  }
  claim every row in 1..@width { is_sums_of(@rows[row], @rows[row - 1], @wheel) }

spec fn is_sums_of(row: [Color], above: [Color], wheel: Wheel) -> Bool {
  row.size == above.size - 1 and every column in 0..row.size {
    row[column] == (above[column] + above[column + 1]) % wheel.size
  }
}

// Grows a triangle from its top row.
pub fn Triangle.new(wheel: Wheel, top: [Color]) -> Triangle {
  require 1 <= top.size <= max_width
  require top.all(color => color < wheel.size)
  claim result.wheel == wheel and result.width == top.size and result.top() == top

  var rows: List<List<Color>> = [top]
  for row in 1..top.size {
    invariant rows.size == row and rows[0] == top
    invariant every done in 0..row { rows[done].size == top.size - done }
    invariant every done in 0..row {
      every column in 0..top.size - done { rows[done][column] < wheel.size }
    }

    invariant every done in 1..row { is_sums_of(rows[done], rows[done - 1], wheel) }

    rows.push(sums_of(rows[row - 1], wheel))
  }

  Triangle { wheel, width: top.size, rows }
}

fn sums_of(above: [Color], wheel: Wheel) -> List<Color> {
  require above.size > 0
  claim is_sums_of(result, above, wheel)

  List.filled_by(above.size - 1, column => wheel.add(above[column], above[column + 1]))
}

pub fn Triangle.top(self) -> [Color] { @rows[0] }

pub fn Triangle.at(self, cell: Cell) -> Color {
  require cell.fits(@width)
  claim result < @wheel.size

  @rows[cell.row][cell.column]
}

// The puzzle's one rule, as it's seen from outside.
pub proof fn each_cell_is_the_sum_of_the_two_above(triangle: Triangle, cell: Cell) {
  require cell.fits(triangle.width) and cell.row > 0
  claim triangle.at(cell)
    == (
      triangle.at(Cell(cell.row - 1, cell.column))
        + triangle.at(Cell(cell.row - 1, cell.column + 1))
    ) % triangle.wheel.size
}
