// What the page says about the player's last move.
import ./rules/cells { Cell }
import ./session { session }
import ./words

pub view Notices(play: session) {
  <div class="notices" role="status">
    match play.notice {
      some(:already_follows(cell)) => <Warning play={play} cell={cell}/>
      none => {}
    }
  </div>
}

view Warning(play: session, cell: Cell) {
  live reasons = play.game.knowledge.recipe(cell).size

  <div class="notice caution">
    <p>
      <strong>"You don’t need to pay for this one."</strong>
      " Its color already follows from the {@reasons.with_noun("glowing cell", "glowing cells")}."
    </p>
    <div class="choices">
      <button on.click={play.dismiss_notice()}>"Keep my coins"</button>
      <button class="ghost" on.click={play.buy_anyway()}>
        "Pay {words.coins(play.game.puzzle.prices.of(cell))} anyway"
      </button>
    </div>
  </div>
}
