// Puts a hint into words. Its cell is the selected one for as long as the hint shows.
import ./rules/game { Game }
import ./rules/hints { Deduction, Hint }
import ./rules/knowledge { Ingredient }
import ./rules/sums { Sum }
import ./session { session }
import ./swatch { Equation, Swatch }

pub view Advice(play: session, hint: Hint) {
  match hint {
    :mend(cell) => <p>
      <strong>"Look at this mark again."</strong>
      if play.game.knowledge.settles(cell) {
        " It doesn’t fit what you’ve uncovered."
      } else {
        " It doesn’t fit the only top row that your wrong guesses have left."
      }
    </p>
    :buy(_) => <p>
      <strong>"Uncover this cell next."</strong>" No cheaper one would tell you anything new."
    </p>
    :name_the_row => <p><strong>"You have it."</strong>" Name the top row."</p>
    :deduce(step) => {
      <Reasoning game={play.game} step={step}/>
      <button on.click={play.pencil(step.color)}>"Pencil it in for me"</button>
    }
  }
}

view Reasoning(game: Game, step: Deduction) {
  <p>
    <strong>"You can work this cell out."</strong>
    match step.reason {
      :sum(sum) => <SumOfTwo game={game} sum={sum}/>
      :recipe(parts) => <Recipe game={game} parts={parts}/>
      :only_row_left => {
        " Your wrong guesses have left only one top row, which has "
        <Swatch color={step.color}/>
        " here."
      }
    }
  </p>
}

view SumOfTwo(game: Game, sum: Sum) {
  if sum.is_leap() {
    " With the glowing cells, it makes a leap of {sum.reach} rows: "
  } else {
    " With the glowing cells, it makes a sum: "
  }
  <Equation
    left={game.shown(sum.left())}
    right={game.shown(sum.right())}
    total={game.shown(sum.total)}
  />
}

view Recipe(game: Game, parts: List<Ingredient>) {
  " No sum of two reaches it, but the glowing cells do, taken in reading order: "
  for i, part in parts.sorted_by(it => (it.cell.row, it.cell.column)) key i {
    if i > 0 { " + " }
    <span class="equation">
      if part.times > 1 { "{part.times} × " }
      <Swatch color={game.shown(part.cell)}/>
    </span>
  }
  " = "<Swatch color={none}/>
}
