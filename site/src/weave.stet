// A small picture of part of a triangle, with a dot for each cell.
import ./geometry { x_of, y_of }
import ./rules/cells { Cell }
import ./rules/triangle { Triangle }
import ./rules/wheel { Color }

const dot_radius = 30

pub view Weave(triangle: Triangle, shown: List<Cell>) {
  <svg class="weave" viewBox={frame(shown)} aria-hidden="true">
    for color in 0..triangle.wheel.size {
      <path class="color-{color}" d={dots(triangle, shown, color)}/>
    }
  </svg>
}

fn frame(shown: [Cell]) -> Text {
  (xs, ys) = (shown.map(x_of), shown.map(y_of))
  (left, top) = ((xs.min() else 0) - dot_radius, (ys.min() else 0) - dot_radius)
  "{left} {top} {(xs.max() else 0) + dot_radius - left} {(ys.max() else 0) + dot_radius - top}"
}

// A line of no length is drawn as a dot, so one path does for all the cells of a color.
fn dots(triangle: Triangle, shown: [Cell], color: Color) -> Text {
  shown
    .filter(cell => triangle.at(cell) == color)
    .map(cell => "M{x_of(cell)} {y_of(cell)}h0")
    .join("")
}
