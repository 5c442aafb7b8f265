// A small picture of a triangle's first rows, with a dot for each cell.
import ./geometry { x_of, y_of }
import ./rules/cells { Cell }
import ./rules/triangle { Triangle }
import ./rules/wheel { Color }

pub view Weave(triangle: Triangle, depth: Int) {
  corner = Cell(0, 0)

  <svg
    class="weave"
    viewBox="{x_of(corner) - 30} {y_of(corner) - 30} {60 * triangle.width} {52 * depth + 8}"
    aria-hidden="true"
  >
    for color in 0..triangle.wheel.size {
      <path class="color-{color}" d={dots(triangle, depth, color)}/>
    }
  </svg>
}

// A line of no length is drawn as a dot, so one path does for all the cells of a color.
fn dots(triangle: Triangle, depth: Int, color: Color) -> Text {
  cells.all(triangle.width)
    .filter(cell => cell.row < depth and triangle.at(cell) == color)
    .map(cell => "M{x_of(cell)} {y_of(cell)}h0")
    .join("")
}
