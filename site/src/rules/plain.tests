// Slow and obvious arithmetic, written from README.md, for the tests to judge the rules by. It has
// to share no code with them, or one slip would change both.
import ./cells { Cell }

pub fn plain_cells(width: Int) -> List<Cell> {
  var found = List<Cell>()
  for row in 0..width {
    for column in 0..width - row { found.push(Cell { row, column }) }
  }

  found
}

pub fn plain_color(top: [Int], colors: Int, cell: Cell) -> Int {
  var row: List<Int> = top[cell.column..cell.column + cell.row + 1]
  while row.size > 1 {
    row = List.filled_by(row.size - 1, at => (row[at] + row[at + 1]) % colors)
  }

  row[0]
}

// How many rows up a cell's two parts can be.
pub fn plain_reaches(colors: Int) -> List<Int> {
  match colors {
    2 => [1, 2, 4, 8]
    3 => [1, 3, 9]
    else => [1, 5]
  }
}

// How many of these cells say something that the others don't. Each is written out as a sum of top
// cells, and then the top cells are eliminated in turn.
pub fn plain_rank(seen: [Cell], colors: Int, width: Int) -> Int {
  var formulas = seen.map(cell => {
    List.filled_by(
      width,
      one => plain_color(List.filled_by(width, at => Int(at == one)), colors, cell),
    )
  })

  var rank = 0
  for column in 0..width {
    pivot = formulas.remove(formulas.find_where(formula => formula[column] != 0) else continue)
    rank += 1
    for edit formula in formulas {
      while formula[column] != 0 {
        for at in 0..width { formula[at] = (formula[at] + pivot[at]) % colors }
      }
    }
  }

  rank
}

test "the plain arithmetic agrees with some worked by hand" {
  expect plain_cells(4).map(cell => plain_color([2, 2, 1, 0], 3, cell))
    == [2, 2, 1, 0, 1, 0, 1, 1, 1, 2]
  corners = [Cell(0, 0), Cell(0, 3), Cell(3, 0)]
  expect plain_rank(corners, 3, 4) == 2 and plain_rank(corners, 2, 4) == 3
  expect plain_rank([], 5, 4) == 0 and plain_rank(plain_cells(4), 5, 4) == 4
}
