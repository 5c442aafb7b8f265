// The proof that each cell which says something new divides the top rows that fit by the number of
// colors. It works on a list of all those rows. None of this is run.
import ./cells { Cell }
import ./game { is_whole_row }
import ./knowledge { is_settled, look_alike }
import ./triangle { Triangle, top_row_fixes_the_rest }
import ./wheel { Color, Wheel }

// Each of these rows, with each of the first `colors` colors added to its end.
spec fn lengthened(rows: [List<Color>], colors: Int) -> List<List<Color>> {
  require 0 <= colors <= 5
  claim result.size == colors * rows.size
  claim every row in result {
    any shorter in rows { row.size == shorter.size + 1 }
  }

  claim every row: List<Color> {
    result.has(row)
      == (row.size > 0 and row[row.size - 1] < colors and rows.has(row[..row.size - 1]))
  }

  claim if rows.all_distinct(row => row) { result.all_distinct(row => row) }
  decreases colors

  if colors == 0 { return [] }
  lengthened(rows, colors - 1) + rows.map(row => row + [Color(colors - 1)])
}

spec fn all_rows(wheel: Wheel, width: Int) -> List<List<Color>> {
  require width >= 0
  claim result.size == wheel.size.power(width) and result.all_distinct(row => row)
  claim every row in result { row.size == width }
  claim every row: List<Color> {
    result.has(row) == (row.size == width and every color in row { color < wheel.size })
  }

  decreases width

  if width == 0 { return [[]] }
  lengthened(all_rows(wheel, width - 1), wheel.size)
}

// The triangle that grows from this row has the true color in every cell that's seen.
pub spec fn fits(row: [Color], hidden: Triangle, seen: [Cell]) -> Bool {
  is_whole_row(row, hidden) and look_alike(hidden, Triangle(hidden.wheel, row), seen)
}

pub spec fn rows_that_fit(hidden: Triangle, seen: [Cell]) -> List<List<Color>> {
  opaque

  claim result.all_distinct(row => row)
  claim every row: List<Color> { result.has(row) == fits(row, hidden, seen) }

  all_rows(hidden.wheel, hidden.width).filter(row => fits(row, hidden, seen))
}

pub proof fn all_fit_at_first(hidden: Triangle) {
  claim rows_that_fit(hidden, []).size == hidden.wheel.size.power(hidden.width)

  rows = all_rows(hidden.wheel, hidden.width)
  filter_all(rows, row => fits(row, hidden, []))
}

pub proof fn a_settled_cell_rules_out_none(hidden: Triangle, seen: [Cell], cell: Cell) {
  require cell.fits(hidden.width) and is_settled(hidden, seen, cell)
  claim rows_that_fit(hidden, seen + [cell]).size == rows_that_fit(hidden, seen).size

  filter_same(
    all_rows(hidden.wheel, hidden.width),
    row => fits(row, hidden, seen + [cell]),
    row => fits(row, hidden, seen),
  )
}

// Adding this triangle to another moves `cell` on by one color, and changes no cell that's seen.
pub spec fn turns_only(unit: Triangle, hidden: Triangle, seen: [Cell], cell: Cell) -> Bool {
  unit.has_shape(hidden.wheel, hidden.width)
    and cell.fits(hidden.width)
    and unit.at(cell) == 1
    and every other in seen { other.fits(hidden.width) and unit.at(other) == 0 }
}

spec fn gives(row: [Color], hidden: Triangle, cell: Cell, color: Int) -> Bool {
  is_whole_row(row, hidden)
    and cell.fits(hidden.width)
    and Triangle(hidden.wheel, row).at(cell) == color
}

spec fn rows_giving(hidden: Triangle, seen: [Cell], cell: Cell, color: Int) -> List<List<Color>> {
  claim result.all_distinct(row => row)
  claim every row: List<Color> {
    result.has(row) == (fits(row, hidden, seen) and gives(row, hidden, cell, color))
  }

  rows_that_fit(hidden, seen).filter(row => gives(row, hidden, cell, color))
}

// As many rows give the cell one color as any other, and only those that give its true one are
// kept.
pub proof fn a_new_cell_divides_them(hidden: Triangle, seen: [Cell], cell: Cell, unit: Triangle) {
  require turns_only(unit, hidden, seen, cell)
  claim rows_that_fit(hidden, seen).size
    == hidden.wheel.size * rows_that_fit(hidden, seen + [cell]).size

  kept = rows_giving(hidden, seen, cell, hidden.at(cell))
  same_rows_same_count(kept, rows_that_fit(hidden, seen + [cell]))
  prove every color in 0..hidden.wheel.size {
    rows_giving(hidden, seen, cell, color).size == kept.size
  } by {
    no_color_is_likelier(hidden, seen, cell, unit, color, hidden.at(cell))
    no_color_is_likelier(hidden, seen, cell, unit, hidden.at(cell), color)
  }

  rows = rows_that_fit(hidden, seen)
  each_row_gives_one_color(rows, hidden, cell)
  equal_counts_multiply(rows, hidden, cell, hidden.wheel.size, kept.size)
}

proof fn each_row_gives_one_color(rows: [List<Color>], hidden: Triangle, cell: Cell) {
  require cell.fits(hidden.width) and every row in rows { is_whole_row(row, hidden) }
  claim rows.size == count_below(rows, hidden, cell, hidden.wheel.size)
}

proof fn equal_counts_multiply(
  rows: [List<Color>],
  hidden: Triangle,
  cell: Cell,
  colors: Int,
  each: Int,
) {
  require colors >= 0
  require every color in 0..colors {
    rows.filter(row => gives(row, hidden, cell, color)).size == each
  }

  claim count_below(rows, hidden, cell, colors) == colors * each
  decreases colors

  if colors > 0 {
    equal_counts_multiply(rows, hidden, cell, colors - 1, each)
    filter_is(rows, row => gives(row, hidden, cell, colors - 1))
  }
}

// How many of the rows give the cell one of the first `colors` colors.
spec fn count_below(rows: [List<Color>], hidden: Triangle, cell: Cell, colors: Int) -> Int {
  decreases colors

  if colors <= 0 { return 0 }
  count_below(rows, hidden, cell, colors - 1)
    + rows.count(row => gives(row, hidden, cell, colors - 1))
}

// Adding a multiple of `unit` pairs each row that gives one color with a row that gives the other.
proof fn no_color_is_likelier(
  hidden: Triangle,
  seen: [Cell],
  cell: Cell,
  unit: Triangle,
  from: Color,
  to: Color,
) {
  require turns_only(unit, hidden, seen, cell)
    and from < hidden.wheel.size
    and to < hidden.wheel.size
  claim rows_giving(hidden, seen, cell, from).size <= rows_giving(hidden, seen, cell, to).size

  times = hidden.wheel.add(to, hidden.wheel.negate(from))
  (rows, others) = (rows_giving(hidden, seen, cell, from), rows_giving(hidden, seen, cell, to))
  prove every row in rows { others.has(shifted(row, times, unit)) } by {
    shift_turns_the_cell(hidden, seen, cell, unit, row, times)
  }

  prove every a in rows {
    every b in rows { a == b or shifted(a, times, unit) != shifted(b, times, unit) }
  } by {
    shifts_stay_apart(a, b, times, unit)
  }

  pigeonhole(rows, row => shifted(row, times, unit), others)
}

spec fn shifted(row: [Color], times: Color, unit: Triangle) -> List<Color> {
  opaque

  if is_whole_row(row, unit) { Triangle(unit.wheel, row).plus(times, unit).top() } else { row }
}

proof fn shift_turns_the_cell(
  hidden: Triangle,
  seen: [Cell],
  cell: Cell,
  unit: Triangle,
  row: [Color],
  times: Color,
) {
  require turns_only(unit, hidden, seen, cell) and fits(row, hidden, seen)

  spec color = hidden.wheel.add(Triangle(hidden.wheel, row).at(cell), times)
  claim fits(shifted(row, times, unit), hidden, seen)
    and gives(shifted(row, times, unit), hidden, cell, color)

  // `unit` is 0 in each cell that's seen, so the shifted triangle still fits them.
  moved = Triangle(hidden.wheel, row).plus(times, unit)
  prove look_alike(hidden, moved, seen) and moved.at(cell) == color
}

proof fn shifts_stay_apart(a: [Color], b: [Color], times: Color, unit: Triangle) {
  require is_whole_row(a, unit) and is_whole_row(b, unit)
  claim a == b or shifted(a, times, unit) != shifted(b, times, unit)

  unfold shifted(a, times, unit)
}

pub proof fn same_rows_same_count(a: [List<Color>], b: [List<Color>]) {
  require a.all_distinct(row => row) and b.all_distinct(row => row)
  require (every row in a { b.has(row) }) and (every row in b { a.has(row) })
  claim a.size == b.size

  pigeonhole(a, row => row, b)
  pigeonhole(b, row => row, a)
}
