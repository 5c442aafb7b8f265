// The proof that sources.stet always describes the hidden triangle. None of this is run.
import ./cells { Cell, Width }
import ./sources { Source }
import ./triangle { Triangle, each_cell_is_the_sum_of_the_two_above }
import ./wheel { Color, Wheel, blends_add, less_adds_back, less_distributes }

pub spec fn have_shape(sources: [Source], wheel: Wheel, width: Width) -> Bool {
  every source in sources {
    source.cell.fits(width) and source.shares.has_shape(wheel, width)
  }
}

// The color that the first `count` sources give to a cell, if `hidden` is the hidden triangle.
pub spec fn mix(sources: [Source], count: Int, hidden: Triangle, cell: Cell) -> Color {
  require 0 <= count <= sources.size and cell.fits(hidden.width)
  require have_shape(sources, hidden.wheel, hidden.width)
  claim result < hidden.wheel.size
  decreases count

  if count == 0 { return 0 }
  last = sources[count - 1]
  part = hidden.wheel.multiply(hidden.at(last.cell), last.shares.at(cell))
  hidden.wheel.add(mix(sources, count - 1, hidden, cell), part)
}

// Whichever triangle is hidden, the sources give every cell its right color.
pub spec fn explain_all(sources: [Source], wheel: Wheel, width: Width) -> Bool {
  have_shape(sources, wheel, width) and every hidden: Triangle {
    every cell: Cell {
      if hidden.has_shape(wheel, width) and cell.fits(width) {
        mix(sources, sources.size, hidden, cell) == hidden.at(cell)
      }
    }
  }
}

pub spec fn is_top_row(sources: [Source], wheel: Wheel, width: Width) -> Bool {
  have_shape(sources, wheel, width) and sources.size == width and every column, source in sources {
    source.cell == Cell(0, column) and every other in 0..width {
      source.shares.at(Cell(0, other)) == if other == column { 1 } else { 0 }
    }
  }
}

// The top row's own cells explain it, and each other row follows from the one above.
pub proof fn top_row_explains(sources: [Source], hidden: Triangle, cell: Cell) {
  require is_top_row(sources, hidden.wheel, hidden.width) and cell.fits(hidden.width)
  claim mix(sources, sources.size, hidden, cell) == hidden.at(cell)
  decreases cell.row

  if cell.row == 0 {
    top_cell_is_its_own_mix(sources, sources.size, hidden, cell)
  } else {
    top_row_explains(sources, hidden, Cell(cell.row - 1, cell.column))
    top_row_explains(sources, hidden, Cell(cell.row - 1, cell.column + 1))
    mixes_add(sources, sources.size, hidden, cell)
  }
}

proof fn top_cell_is_its_own_mix(sources: [Source], count: Int, hidden: Triangle, cell: Cell) {
  require is_top_row(sources, hidden.wheel, hidden.width) and 0 <= count <= sources.size
  require cell.fits(hidden.width) and cell.row == 0
  claim mix(sources, count, hidden, cell) == if cell.column < count { hidden.at(cell) } else { 0 }
  decreases count

  if count > 0 { top_cell_is_its_own_mix(sources, count - 1, hidden, cell) }
}

proof fn mixes_add(sources: [Source], count: Int, hidden: Triangle, cell: Cell) {
  require have_shape(sources, hidden.wheel, hidden.width) and 0 <= count <= sources.size
  require cell.fits(hidden.width) and cell.row > 0
  claim mix(sources, count, hidden, cell) == hidden.wheel.add(
    mix(sources, count, hidden, Cell(cell.row - 1, cell.column)),
    mix(sources, count, hidden, Cell(cell.row - 1, cell.column + 1)),
  )
  decreases count

  if count > 0 {
    (left, right) = (Cell(cell.row - 1, cell.column), Cell(cell.row - 1, cell.column + 1))
    last = sources[count - 1]
    mixes_add(sources, count - 1, hidden, cell)
    each_cell_is_the_sum_of_the_two_above(last.shares, cell)
    blends_add(
      hidden.wheel,
      mix(sources, count - 1, hidden, left),
      mix(sources, count - 1, hidden, right),
      hidden.at(last.cell),
      last.shares.at(left),
      last.shares.at(right),
    )
  }
}

pub spec fn is_exchange(after: [Source], before: [Source], cell: Cell, unit: Triangle) -> Bool {
  cell.fits(unit.width)
    and have_shape(before, unit.wheel, unit.width)
    and have_shape(after, unit.wheel, unit.width)
    and after.size == before.size + 1
    and after[before.size] == Source { cell, is_known: true, shares: unit }
    and every i, source in before {
      after[i].cell == source.cell and after[i].is_known == source.is_known and every other: Cell {
        if other.fits(unit.width) {
          after[i].shares.at(other)
            == unit.wheel.less(source.shares.at(other), source.shares.at(cell), unit.at(other))
        }
      }
    }
}

// What an exchange takes out of the old sources, the new one puts back.
pub proof fn exchange_explains(
  after: [Source],
  before: [Source],
  cell: Cell,
  unit: Triangle,
  hidden: Triangle,
  other: Cell,
) {
  require is_exchange(after, before, cell, unit) and explain_all(before, unit.wheel, unit.width)
  require hidden.has_shape(unit.wheel, unit.width) and other.fits(unit.width)
  claim mix(after, after.size, hidden, other) == hidden.at(other)

  exchange_takes_out(after, before, before.size, cell, unit, hidden, other)
  less_adds_back(unit.wheel, hidden.at(other), hidden.at(cell), unit.at(other))
}

proof fn exchange_takes_out(
  after: [Source],
  before: [Source],
  count: Int,
  cell: Cell,
  unit: Triangle,
  hidden: Triangle,
  other: Cell,
) {
  require is_exchange(after, before, cell, unit) and 0 <= count <= before.size
  require hidden.has_shape(unit.wheel, unit.width) and other.fits(unit.width)
  claim mix(after, count, hidden, other) == unit.wheel.less(
    mix(before, count, hidden, other),
    mix(before, count, hidden, cell),
    unit.at(other),
  )
  decreases count

  if count > 0 {
    last = before[count - 1]
    exchange_takes_out(after, before, count - 1, cell, unit, hidden, other)
    less_distributes(
      unit.wheel,
      mix(before, count - 1, hidden, other),
      mix(before, count - 1, hidden, cell),
      hidden.at(last.cell),
      last.shares.at(other),
      last.shares.at(cell),
      unit.at(other),
    )
  }
}

// Triangles that agree on every source that has a share in a cell give it the same mix.
pub proof fn same_sources_same_mix(
  sources: [Source],
  count: Int,
  a: Triangle,
  b: Triangle,
  cell: Cell,
) {
  require have_shape(sources, a.wheel, a.width) and b.has_shape(a.wheel, a.width)
  require 0 <= count <= sources.size and cell.fits(a.width)
  require every source in sources {
    source.shares.at(cell) == 0 or a.at(source.cell) == b.at(source.cell)
  }

  claim mix(sources, count, a, cell) == mix(sources, count, b, cell)
  decreases count

  if count > 0 { same_sources_same_mix(sources, count - 1, a, b, cell) }
}
