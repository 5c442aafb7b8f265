import ./prices { Markup }
import ./wheel { Wheel }

test "with every cell for sale, the target takes the cheapest of each row" {
  markups = Map<Cell, Markup>.of(
    [(Cell(0, 0), 2), (Cell(0, 1), 1), (Cell(0, 2), 2), (Cell(1, 0), 1)],
    pair => pair,
  )
  puzzle = Puzzle(Triangle(:three, [2, 0, 1]), Prices(3, markups: markups))
  expect puzzle.target_cells == [Cell(2, 0), Cell(1, 1), Cell(0, 1)]
  expect puzzle.target_price == 1 + 4 + 8
}

test "the target passes over a cheap cell that says nothing new" {
  // With two colors, the bottom cell is the sum of the top row's two ends.
  prices = Prices(3, markups: Map<Cell, Markup>.of([(Cell(0, 1), 2)], pair => pair), stones: [
    Cell(1, 0), Cell(1, 1),
  ])
  puzzle = Puzzle(Triangle(:two, [1, 0, 1]), prices)
  expect puzzle.target_cells == [Cell(2, 0), Cell(0, 0), Cell(0, 1)]
  expect puzzle.target_price == 1 + 7 + 9
}

test "the top row can't be turned to stone" {
  puzzle = Puzzle(Triangle(:five, [4, 2]), Prices(2, stones: cells.all(2)))
  expect puzzle.target_cells == [Cell(0, 0), Cell(0, 1)]
}

data Stall { markup: Markup, is_stone: Bool }

// Sums are linear, so cells determine the top row unless some other row than 0s makes them all 0.
fn leaves_no_doubt(wheel: Wheel, seen: [Cell]) -> Bool {
  for number in 1..wheel.size.pow(4) {
    other = Triangle(wheel, List.filled_by(4, place => number / wheel.size.pow(place) % wheel.size))
    if seen.all(cell => other.at(cell) == 0) { return false }
  }

  true
}

test "no set of cells determines the top row for less" (wheel: Wheel, stalls: [Stall; 10]) {
  all = cells.all(4)
  var markups = Map<Cell, Markup>(), stones = List<Cell>()
  for i, stall in stalls {
    markups[all[i]] = stall.markup
    if stall.is_stone { stones.push(all[i]) }
  }

  puzzle = Puzzle(Triangle.zeros(wheel, 4), Prices(4, markups: markups, stones: stones))
  expect leaves_no_doubt(wheel, puzzle.target_cells)

  var sets: List<List<Cell>> = [[]]
  for cell in puzzle.prices.cheapest_first() {
    sets.append(
      sets.map(set => set + [cell]).filter(set => puzzle.prices.total(set) < puzzle.target_price)
    )
  }

  expect not sets.any(set => leaves_no_doubt(wheel, set))
}
