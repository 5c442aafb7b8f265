// How the page names things.
import ./rules/account { Kind }
import ./rules/cells { Cell }
import ./rules/game { Game }
import ./rules/sums { Sum }

pub fn letter(column: Int) -> Text { "{Char(u8(65 + column))}" }

// Top cells go by letters, and the rest by counting from 1.
pub fn cell_name(cell: Cell) -> Text {
  if cell.row == 0 {
    "Top cell {letter(cell.column)}"
  } else {
    "Row {cell.row + 1}, cell {cell.column + 1}"
  }
}

pub table kind_name(kind: Kind) -> Str {
  :well_bought => "well bought"
  :needless    => "needless"
  :missed      => "missed"
}

pub fn coins(count: Int) -> Text { count.with_noun("coin", "coins") }

pub fn listed(items: [Text], last_joint: Str = "and") -> Text {
  if items.size < 2 { return items.join("") }
  "{items[..items.size - 1].join(", ")} {last_joint} {items[items.size - 1]}"
}

expect listed(["A"]) == "A" and listed(["A", "B", "C"]) == "A, B and C"

// All that the drawing of a cell shows, for a screen reader.
pub fn cell_label(game: Game, cell: Cell, kind: Kind?) -> Text {
  prices = game.puzzle.prices
  cover = if prices.sells(cell) { coins(prices.of(cell)) } else { "stone" }
  state = match game.shown(cell) {
    some(color) if game.is_uncovered(cell) => "color {color}"
    some(color) => "{cover}, penciled {color}"
    none => cover
  }

  sign = if kind is some(known) { ", {kind_name(known)}" } else { "" }
  "{cell_name(cell)}: {state}{sign}"
}

pub fn clash_label(sum: Sum) -> Text {
  "{cell_name(sum.total)} isn’t the sum of the two cells {sum.reach.with_noun("row", "rows")} up"
}
