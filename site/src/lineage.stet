// The marks on the board that show where the selected cell comes from.
import ./geometry { x_of, y_of }
import ./rules/ancestors
import ./rules/cells { Cell }
import ./rules/levels { Level }

pub view Lineage(cell: Cell, level: Level) {
  <g class="lineage" aria-hidden="true">
    for part in ancestors.in_top_row(cell, level.wheel) key part.cell.column {
      <text
        class="weight"
        data-cell="0-{part.cell.column}"
        x={x_of(part.cell)}
        y={y_of(part.cell) - 67}
      >
        "×{part.times}"
      </text>
    }
    for sum in level.sums_making(cell) key sum.reach {
      if sum.is_leap() {
        <Arc from={cell} to={sum.left()} side={-1}/>
        <Arc from={cell} to={sum.right()} side={1}/>
      }
    }
  </g>
}

// A curve from one cell to a ring round another. It bows outward, to clear the digits of
// the cells between them. `side` is -1 on the left, and 1 on the right.
view Arc(from: Cell, to: Cell, side: Int) {
  (start_x, start_y) = (x_of(from) + 26 * side, y_of(from) + 4)
  (end_x, end_y) = (x_of(to) + 3 * side, y_of(to) + 20)
  bow = 7 * (from.row - to.row)

  <g class="arc" data-cell="{to.row}-{to.column}">
    <path d="M{start_x} {start_y} Q{(start_x + end_x) / 2 + bow * side} {(start_y + end_y) / 2 + bow} {end_x} {end_y}"/>
    <circle cx={x_of(to)} cy={y_of(to)} r="20"/>
  </g>
}
