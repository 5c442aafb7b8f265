// What each cell costs to uncover, and which cells are stones that can't be uncovered at all.
import ./cells { Cell, Width }

// Each row costs this much more than the one below it.
const row_step = 3

// A cell's markup sets it apart within its row, but is too small to reach the next row's prices.
pub type Markup = Int where 0 <= it < row_step

pub type Prices { pub readonly width: Width, markups: Map<Cell, Markup>, stones: List<Cell> }
  claim every stone in @stones { stone.row > 0 }

// The top row is always for sale, so that every puzzle can be solved.
pub fn Prices.new(
  width: Width,
  take markups: Map<Cell, Markup> = Map(),
  stones: [Cell] = [],
) -> Prices {
  claim result.width == width

  Prices { width, markups, stones: stones.filter(stone => stone.row > 0) }
}

pub fn Prices.sells(self, cell: Cell) -> Bool { cell.fits(@width) and not @stones.has(cell) }

pub fn Prices.of(self, cell: Cell) -> Int {
  1 + row_step * (@width - 1 - cell.row) + (@markups.get(cell) else 0)
}

pub fn Prices.total(self, bought: [Cell]) -> Int { bought.sum(cell => @of(cell)) }

// A wrong answer costs more than any cell, so that guessing is never the cheap way to see one.
pub fn Prices.fine(self) -> Int {
  claim every cell: Cell { result > @of(cell) }

  row_step * @width + 1
}

pub fn Prices.cheapest_first(self) -> List<Cell> {
  claim every cell: Cell { result.has(cell) == @sells(cell) }
  claim every i in 1..result.size { @of(result[i - 1]) <= @of(result[i]) }

  cells.all(@width).filter(cell => @sells(cell)).sorted_by(cell => @of(cell))
}

pub proof fn higher_cells_cost_more(prices: Prices, higher: Cell, lower: Cell) {
  require higher.row < lower.row and lower.fits(prices.width)
  claim prices.of(higher) > prices.of(lower) > 0
}
