// Where things go in the board's drawing. Cells are hexagons, so each touches the two that make it.
import ./rules/cells { Cell, Width }
import ./rules/sums { Sum }

const across = 60
const down = 52
const side_margin = 22
const top_margin = 84
const bottom_margin = 40

// A hexagon round the origin, a little smaller than its place so that the cells have gaps.
pub const hexagon = "0,-30 26,-15 26,15 0,30 -26,15 -26,-15"

pub fn tile_id(cell: Cell) -> HtmlName { "cell-{cell.row}-{cell.column}" }

pub fn x_of(cell: Cell) -> Int {
  side_margin + across * cell.column + across / 2 * (cell.row + 1)
}

pub fn y_of(cell: Cell) -> Int { top_margin + down * cell.row }

pub fn translation_to(cell: Cell) -> Text { "translate({x_of(cell)} {y_of(cell)})" }

pub fn corners_of(sum: Sum) -> Text {
  sum.cells().map(cell => "{x_of(cell)},{y_of(cell)}").join(" ")
}

pub fn view_box(width: Width) -> Text {
  "0 0 {across * width + 2 * side_margin} {top_margin + down * (width - 1) + bottom_margin}"
}

expect x_of(Cell(1, 0)) * 2 == x_of(Cell(0, 0)) + x_of(Cell(0, 1))
