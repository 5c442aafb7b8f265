import ./cells
import ./dealer { deal }
import ./levels { PuzzleId }

test "the echo ends in two copies of the top row" (id: PuzzleId) {
  hidden = deal(id).hidden
  (grown, row) = (grow(hidden), depth(hidden.wheel))
  gap = List<Color>.filled(row - hidden.width, 0)
  expect cells.in_row(row, grown.width).map(cell => grown.at(cell))
    == hidden.top() + gap + hidden.top()
}
