// The picture that a winner gets of their top row, grown far beyond the puzzle.
import ./rules/echo
import ./rules/triangle { Triangle }
import ./weave { Weave }

pub view Keepsake(hidden: Triangle) {
  <figure class="keepsake">
    <Weave triangle={echo.grow(hidden)} shown={echo.fan(hidden)}/>
    <figcaption>
      "Set your row among zeros and keep adding. After {echo.depth(hidden.wheel)} rows, it turns into two copies of itself."
    </figcaption>
  </figure>
}
