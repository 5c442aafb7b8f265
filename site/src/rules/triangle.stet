// A triangle of colors, in which each cell is the sum of the two above it.
import ./cells { Cell, Width, max_width }
import ./wheel { Color, Wheel, blends_add }

pub type Triangle { pub readonly wheel: Wheel, pub readonly width: Width, rows: List<List<Color>> }
  claim @rows.size == @width
  claim every row in 0..@width { @rows[row].size == @width - row }
  claim every row in 0..@width {
    every column in 0..@width - row { @rows[row][column] < @wheel.size }
  }
  claim every row in 1..@width { is_sums_of(@rows[row], @rows[row - 1], @wheel) }

spec fn is_sums_of(row: [Color], above: [Color], wheel: Wheel) -> Bool {
  row.size == above.size - 1 and every column in 0..row.size {
    row[column] == (above[column] + above[column + 1]) % wheel.size
  }
}

// Grows a triangle from its top row.
pub fn Triangle.new(wheel: Wheel, top: [Color]) -> Triangle {
  require 1 <= top.size <= max_width
  require top.all(color => color < wheel.size)
  claim result.wheel == wheel and result.width == top.size and result.top() == top

  var rows: List<List<Color>> = [top]
  for row in 1..top.size {
    invariant rows.size == row and rows[0] == top
    invariant every done in 0..row { rows[done].size == top.size - done }
    invariant every done in 0..row {
      every column in 0..top.size - done { rows[done][column] < wheel.size }
    }

    invariant every done in 1..row { is_sums_of(rows[done], rows[done - 1], wheel) }

    rows.push(sums_of(rows[row - 1], wheel))
  }

  Triangle { wheel, width: top.size, rows }
}

fn sums_of(above: [Color], wheel: Wheel) -> List<Color> {
  require above.size > 0
  claim is_sums_of(result, above, wheel)

  List.filled_by(above.size - 1, column => wheel.add(above[column], above[column + 1]))
}

pub fn Triangle.top(self) -> [Color] { @rows[0] }

pub fn Triangle.at(self, cell: Cell) -> Color {
  require cell.fits(@width)
  claim result < @wheel.size

  @rows[cell.row][cell.column]
}

// The puzzle's one rule, as it's seen from outside.
pub proof fn each_cell_is_the_sum_of_the_two_above(triangle: Triangle, cell: Cell) {
  require cell.fits(triangle.width) and cell.row > 0
  claim triangle.at(cell)
    == (
      triangle.at(Cell(cell.row - 1, cell.column))
        + triangle.at(Cell(cell.row - 1, cell.column + 1))
    ) % triangle.wheel.size
}

pub spec fn Triangle.has_shape(self, wheel: Wheel, width: Width) -> Bool {
  @wheel == wheel and @width == width
}

pub proof fn top_row_fixes_the_rest(triangle: Triangle) {
  claim every other: Triangle {
    every cell: Cell {
      if other.wheel == triangle.wheel
          and other.top() == triangle.top()
          and cell.fits(triangle.width) {
        other.at(cell) == triangle.at(cell)
      }
    }
  } by {
    same_top_same_color(triangle, other, cell)
  }
}

proof fn same_top_same_color(a: Triangle, b: Triangle, cell: Cell) {
  require a.wheel == b.wheel and a.top() == b.top() and cell.fits(a.width)
  claim a.at(cell) == b.at(cell)
  decreases cell.row

  if cell.row > 0 {
    same_top_same_color(a, b, Cell(cell.row - 1, cell.column))
    same_top_same_color(a, b, Cell(cell.row - 1, cell.column + 1))
  }
}

// The triangle whose top row is all 0 but for a 1. Its colors say how many times that top cell
// counts toward each cell below, so it's a piece of Pascal's triangle.
pub fn Triangle.from_one(wheel: Wheel, width: Width, column: Int) -> Triangle {
  claim result.has_shape(wheel, width)
  claim every other in 0..width {
    result.at(Cell(0, other)) == if other == column { 1 } else { 0 }
  }

  Triangle(wheel, List.filled_by(width, other => if other == column { 1 } else { 0 }))
}

pub fn Triangle.zeros(wheel: Wheel, width: Width) -> Triangle {
  claim result.has_shape(wheel, width)
  claim every cell: Cell {
    if cell.fits(width) { result.at(cell) == 0 }
  }

  Triangle(wheel, List.filled(width, 0))
}

// Adds `other` to this triangle so many times, cell by cell. That keeps every sum right.
pub fn Triangle.plus(self, times: Color, other: Triangle) -> Triangle {
  require other.wheel == @wheel and other.width == @width
  claim result.has_shape(@wheel, @width)
  claim every cell: Cell {
    if cell.fits(@width) { is_blend_at(result, self, times, other, cell) }
  }

  top = List.filled_by(@width, column => {
    @wheel.add(@rows[0][column], @wheel.multiply(times, other.rows[0][column]))
  })

  blend = Triangle(@wheel, top)
  prove every cell: Cell {
    if cell.fits(@width) { is_blend_at(blend, self, times, other, cell) }
  } by {
    blend_carries_down(blend, self, times, other, cell)
  }

  blend
}

pub spec fn is_blend_at(
  blend: Triangle,
  a: Triangle,
  times: Color,
  b: Triangle,
  cell: Cell,
) -> Bool {
  require cell.fits(blend.width) and cell.fits(a.width) and cell.fits(b.width)

  blend.at(cell) == a.wheel.add(a.at(cell), a.wheel.multiply(times, b.at(cell)))
}

proof fn blend_carries_down(blend: Triangle, a: Triangle, times: Color, b: Triangle, cell: Cell) {
  require blend.has_shape(a.wheel, a.width) and b.has_shape(a.wheel, a.width) and cell.fits(a.width)
  require every column in 0..a.width { is_blend_at(blend, a, times, b, Cell(0, column)) }
  claim is_blend_at(blend, a, times, b, cell)
  decreases cell.row

  if cell.row > 0 {
    (left, right) = (Cell(cell.row - 1, cell.column), Cell(cell.row - 1, cell.column + 1))
    blend_carries_down(blend, a, times, b, left)
    blend_carries_down(blend, a, times, b, right)
    each_cell_is_the_sum_of_the_two_above(blend, cell)
    blends_add(a.wheel, a.at(left), a.at(right), times, b.at(left), b.at(right))
  }
}

pub fn Triangle.scaled(self, times: Color) -> Triangle {
  claim result.has_shape(@wheel, @width)
  claim every cell: Cell {
    if cell.fits(@width) { result.at(cell) == @wheel.multiply(times, @at(cell)) }
  }

  Triangle.zeros(@wheel, @width).plus(times, self)
}
