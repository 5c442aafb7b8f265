// The sums of two cells that a player can use. Besides its two neighbors above, a cell is the sum
// of two cells that are 2, 4 or 8 rows up with two colors, 3 or 9 with three, and 5 with five. All
// the ancestors between those two count a multiple of the wheel's size, so they drop out. The page
// calls such a sum a leap.
import ./cells { Cell, Width, max_width }
import ./leaps { holds_everywhere, reach_grows }
import ./triangle { Triangle }
import ./wheel { Wheel }

pub type Reach = Int where 1 <= it < max_width

pub data Sum { total: Cell, reach: Reach }
  where reach <= total.row and total.row + total.column < max_width

pub fn Sum.left(self) -> Cell { Cell(@total.row - @reach, @total.column) }
pub fn Sum.right(self) -> Cell { Cell(@total.row - @reach, @total.column + @reach) }
pub fn Sum.cells(self) -> List<Cell> { [@left(), @right(), @total] }
pub fn Sum.is_leap(self) -> Bool { @reach > 1 }

// The sums that make `total`, shortest first.
pub fn making(total: Cell, wheel: Wheel) -> List<Sum> {
  require total.fits(max_width)
  claim every sum in result { sum.total == total and holds_everywhere(wheel, sum.reach) }
  claim if total.row > 0 { result.has(Sum { total, reach: 1 }) }

  var found = List<Sum>(), reach = 1
  while reach <= total.row {
    found.push(Sum { total, reach })
    proof reach_grows(wheel, reach)
    reach *= wheel.size
  }

  found
}

// All of a triangle's sums, shortest first and then in reading order.
pub fn all(wheel: Wheel, width: Width) -> List<Sum> {
  claim every sum in result { sum.total.fits(width) and holds_everywhere(wheel, sum.reach) }
  claim every i in 1..result.size { result[i - 1].reach <= result[i].reach }
  claim every total: Cell {
    if total.row > 0 and total.fits(width) { result.has(Sum { total, reach: 1 }) }
  }

  cells.all(width).flat_map(cell => making(cell, wheel)).sorted_by(sum => sum.reach)
}

// The two cells that the page shows for a sum add up to its third, whatever is hidden.
pub proof fn each_sum_is_true(hidden: Triangle, total: Cell) {
  require total.fits(hidden.width)
  claim every sum in making(total, hidden.wheel) {
    hidden.at(total) == (hidden.at(sum.left()) + hidden.at(sum.right())) % hidden.wheel.size
  }
}

// Fills in the third cell of any sum that has two, for as long as that's possible.
pub fn reachable_from(start: [Cell], sums: [Sum]) -> Set<Cell> {
  var reached = Set.of(start)
  loop {
    size_before = reached.size
    for sum in sums {
      if sum.cells().count(cell => reached.has(cell)) == 2 {
        for cell in sum.cells() { reached.add(cell) }
      }
    }

    if reached.size == size_before { return reached }
  }
}
