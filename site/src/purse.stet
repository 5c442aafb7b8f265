// What the player has spent, and how close that has brought them to being sure.
import ./rules/game { Game }

pub view Purse(game: Game) {
  live target = game.puzzle.target_price
  live needed = game.knowledge.cells_needed()
  live possible = game.wheel().size.pow(@needed)

  <section class="purse panel" class.over={game.spent() > @target} aria-label="Your spending">
    <dl>
      <div><dt>"Spent"</dt><dd id="spent">"{game.spent()}"</dd></div>
      <div><dt>"Target"</dt><dd id="target">"{@target}"</dd></div>
      <div class="possible">
        <dt>"Top rows that fit"</dt><dd id="possible">{@possible.with_commas()}</dd>
      </div>
    </dl>
    <div class="gauge" aria-hidden="true">
      <div style.width="{min(100, game.spent() * 100 / @target)}%"></div>
    </div>
    <p id="needed">
      if @needed == 0 {
        "You have enough to work out the whole top row."
      } else {
        "To be sure of the top row, you need {@needed.with_noun("more cell", "more cells")}."
      }
    </p>
  </section>
}
