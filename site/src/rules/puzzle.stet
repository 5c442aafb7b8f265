// A hidden triangle, its prices, and the target that a player tries to meet.
import ./bargains { are_best_buys, best_buys_cost_least, is_best_buy }
import ./cells { Cell }
import ./knowledge { Knowledge, is_settled, look_alike }
import ./prices { Prices }
import ./triangle { Triangle }

// Only the rules can reach `hidden`. The page gets its colors from a Game.
pub type Puzzle {
  internal readonly hidden: Triangle,
  pub readonly prices: Prices,
  pub readonly target_cells: List<Cell>,
  pub readonly target_price: Int,
}
  claim @prices.width == @hidden.width
  // The target is what a player would really pay for cells that leave no doubt about the top row.
  claim @target_price == @prices.total(@target_cells)
  claim every cell in @target_cells { @prices.sells(cell) }
  claim @target_cells.all_distinct(cell => cell)
  claim determines_top_row(@hidden, @target_cells)
  // No other cells would do that for less.
  claim costs_at_least(@hidden, @prices, @target_price)

pub spec fn determines_top_row(hidden: Triangle, seen: [Cell]) -> Bool {
  every other: Triangle {
    if look_alike(hidden, other, seen) { other.top() == hidden.top() }
  }
}

// Any cells that are for sale, and that determine the top row, come to this price or more.
pub spec fn costs_at_least(hidden: Triangle, prices: Prices, price: Int) -> Bool {
  every rival: List<Cell> {
    if rival.all(cell => prices.sells(cell)) and determines_top_row(hidden, rival) {
      price <= prices.total(rival)
    }
  }
}

// Only the rules can make a puzzle, or a view could make one from a guess and compare it with the
// real one.
internal fn Puzzle.new(take hidden: Triangle, take prices: Prices) -> Puzzle {
  require prices.width == hidden.width
  claim result.hidden == hidden and result.prices == prices

  target_cells = cheapest_set(hidden, prices, prices.cheapest_first()).seen
  Puzzle { target_price: prices.total(target_cells), target_cells, hidden, prices }
}

// The same puzzle with another top row. Which cells determine that doesn't depend on its colors.
internal fn Puzzle.with_hidden(self, take hidden: Triangle) -> Puzzle {
  require hidden.wheel == @hidden.wheel and hidden.width == @hidden.width
  claim identical(result.hidden, hidden) and identical(result.prices, @prices)
  claim result.target_cells == @target_cells and result.target_price == @target_price

  proof colors_make_no_difference(@hidden, hidden, @target_cells)

  // A cheaper set for the new row would have done for the old one too.
  prove every rival: List<Cell> {
    if rival.all(cell => @prices.sells(cell)) and determines_top_row(hidden, rival) {
      @target_price <= @prices.total(rival)
    }
  } by {
    colors_make_no_difference(hidden, @hidden, rival)
  }

  Puzzle { ..self, hidden }
}

proof fn colors_make_no_difference(a: Triangle, b: Triangle, seen: [Cell]) {
  require b.has_shape(a.wheel, a.width) and determines_top_row(a, seen)
  claim determines_top_row(b, seen)

  prove every other: Triangle {
    if look_alike(b, other, seen) { other.top() == b.top() }
  } by {
    // Whatever sets `other` apart from `b` can be added to `a`, and no cell that's seen changes.
    difference = other.plus(a.wheel.negate(1), b)
    prove every cell in seen { difference.at(cell) == 0 }
    moved = a.plus(1, difference)
    prove look_alike(a, moved, seen)
    prove every column in 0..a.width { moved.at(Cell(0, column)) == a.at(Cell(0, column)) }
    prove every column in 0..a.width { other.at(Cell(0, column)) == b.at(Cell(0, column)) }
  }
}

// Takes the cheapest cell that says something new, until no cell does. The order of `offered`
// decides between cells of one price.
internal fn cheapest_set(hidden: Triangle, prices: Prices, offered: [Cell]) -> Knowledge {
  proved require prices.width == hidden.width
  proved require every cell: Cell { offered.has(cell) == prices.sells(cell) }
  proved require every i in 1..offered.size { prices.of(offered[i - 1]) <= prices.of(offered[i]) }
  claim hidden.has_shape(result.wheel, result.width)
  claim result.seen.all_distinct(cell => cell) and every cell in result.seen { prices.sells(cell) }
  claim determines_top_row(hidden, result.seen)
  claim costs_at_least(hidden, prices, prices.total(result.seen))

  var known = Knowledge(hidden.wheel, hidden.width)
  for at, cell in offered {
    invariant every passed in offered[..at] { is_settled(hidden, known.seen, passed) }
    invariant are_best_buys(hidden, prices, known.seen)

    if not known.settles(cell) {
      prove is_best_buy(hidden, prices, known.seen, cell)
      known.see(cell)
    }
  }

  prove every rival: List<Cell> {
    if rival.all(cell => prices.sells(cell)) and determines_top_row(hidden, rival) {
      prices.total(known.seen) <= prices.total(rival)
    }
  } by {
    best_buys_cost_least(hidden, prices, known.seen, 0, rival)
  }

  proof top_cells_settle_the_row(hidden, known.seen)
  known
}

pub proof fn top_cells_settle_the_row(hidden: Triangle, seen: [Cell]) {
  require every column in 0..hidden.width { is_settled(hidden, seen, Cell(0, column)) }
  claim determines_top_row(hidden, seen)
}
