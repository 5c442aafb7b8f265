// What the selected cell is made of.
import ./rules/ancestors
import ./rules/cells { Cell }
import ./rules/game { Game }
import ./rules/knowledge { Ingredient }
import ./rules/levels { Level }
import ./swatch { Equation }
import ./words

pub view Inspector(level: Level, game: Game, cell: Cell) {
  live in_top_row = ancestors.in_top_row(cell, game.wheel())

  <section class="inspector panel" aria-label="The selected cell">
    <h2>{words.cell_name(cell)}</h2>
    if cell.row == 0 {
      <p>"It’s part of the answer, so nothing is above it."</p>
    } else {
      <p id="dependence">{dependence(@in_top_row.size, cell)}</p>
      <p id="formula">{formula(@in_top_row)}</p>
      <ul>
        for sum in level.sums_making(cell) key sum.reach {
          <li class.leap={sum.is_leap()}>
            <span>
              if sum.is_leap() { "A leap of {sum.reach} rows" } else { "The two above it" }
            </span>
            <Equation
              left={game.shown(sum.left())}
              right={game.shown(sum.right())}
              total={game.shown(cell)}
            />
          </li>
        }
      </ul>
    }
  </section>
}

fn dependence(count: Int, cell: Cell) -> Text {
  above = cell.row + 1
  if count < above {
    return "It depends on just {count} of the {above} top cells over it:"
  }

  "It depends on {if above == 2 { "both" } else { "all {above}" }} of the top cells over it:"
}

fn formula(parts: [Ingredient]) -> Text {
  parts
    .map(
      part => "{if part.times > 1 { "{part.times}" } else { "" }}{words.letter(part.cell.column)}"
    )
    .join(" + ")
}
