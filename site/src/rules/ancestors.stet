// The cells above a cell that it really depends on.
import ./cells { Cell }
import ./knowledge { Ingredient }
import ./triangle { Triangle }
import ./wheel { Wheel }

// An ancestor counts once for each path down to the cell, and that number wraps too. Those for
// which it wraps to 0 are left out. The ones in any one row add up to the cell.
pub fn of(cell: Cell, wheel: Wheel) -> List<Ingredient> {
  pascal = Triangle.from_one(wheel, 2 * cell.row + 1, cell.row)
  var found = List<Ingredient>()
  for row in 0..cell.row {
    up = cell.row - row
    for across in 0..=up {
      times = pascal.at(Cell(up, row + across))
      if times != 0 {
        found.push(Ingredient { cell: Cell(row, cell.column + across), times })
      }
    }
  }

  found
}

pub fn in_top_row(cell: Cell, wheel: Wheel) -> List<Ingredient> {
  of(cell, wheel).filter(ancestor => ancestor.cell.row == 0)
}
