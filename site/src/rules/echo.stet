// A top row that's set among zeros and left to grow turns into two copies of itself. That's a leap
// at work: once it's longer than the row, each cell adds one of the row's colors to a 0.
import ./cells { Cell }
import ./triangle { Triangle }
import ./wheel { Color, Wheel }

// The first leap that's long enough to set the two copies well apart.
pub table depth(wheel: Wheel) -> Int {
  :two   => 32
  :three => 27
  :five  => 25
}

pub fn grow(hidden: Triangle) -> Triangle {
  zeros = List<Color>.filled(depth(hidden.wheel), 0)
  Triangle(hidden.wheel, zeros + hidden.top() + zeros)
}

// The cells of the grown triangle that descend from the top row, down to its two copies.
pub fn fan(hidden: Triangle) -> List<Cell> {
  rows = depth(hidden.wheel)
  var found = List<Cell>()
  for row in 0..=rows {
    for column in rows - row..rows + hidden.width { found.push(Cell(row, column)) }
  }

  found
}
