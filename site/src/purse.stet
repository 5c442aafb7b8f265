// What the player has spent, and how close that has brought them to being sure.
import ./rules/game { Game }
import ./words { coins }

pub view Purse(game: Game) {
  live target = game.puzzle.target_price

  <section class="purse panel" class.over={game.spent() > @target} aria-label="Your spending">
    <dl>
      <div><dt>"Spent"</dt><dd id="spent">"{game.spent()}"</dd></div>
      <div><dt>"Target"</dt><dd id="target">"{@target}"</dd></div>
      <div class="possible">
        <dt>"Top rows left"</dt><dd id="possible">{game.rows_left().with_commas()}</dd>
      </div>
    </dl>
    <div class="gauge" aria-hidden="true">
      <div style.width="{min(100, game.spent() * 100 / @target)}%"></div>
    </div>
    if not game.is_over() { <p id="needed">{outlook(game)}</p> }
    if game.fines() > 0 {
      <p id="cost-of-fines">"Wrong guesses have cost {coins(game.fines())} of that."</p>
    }
  </section>
}

fn outlook(game: Game) -> Text {
  if game.is_certain() { return "You have enough to work out the whole top row." }
  needed = game.knowledge.cells_needed()

  // Fewer may do, if the other rows that they let through have all been fined.
  at_most = if game.fined_rows_that_fit().is_empty() { "" } else { "at most " }
  "To be sure of the top row, you need {at_most}{needed.with_noun("more cell", "more cells")}."
}
