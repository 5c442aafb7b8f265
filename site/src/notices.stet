// What the page says about the player's last move.
import ./advice { Advice }
import ./rules/cells { Cell }
import ./rules/game { Game, Verdict }
import ./session { session }
import ./swatch { Swatch }
import ./words

pub view Notices(play: session) {
  <div role="status">
    match play.notice {
      some(:already_follows(cell)) => <Warning play={play} cell={cell}/>
      some(:answered(verdict)) => <Refusal game={play.game} verdict={verdict}/>
      some(:hint(hint)) => <div class="notice"><Advice play={play} hint={hint}/></div>
      none => {}
    }
    if play.game.is_guessing() {
      <p id="risk">
        "You can’t be sure yet. A wrong guess costs {words.coins(play.game.puzzle.prices.fine())}."
      </p>
    }
    if play.is_unsaved { <Unsaved/> }
  </div>
}

// The notice that a save has failed comes only once, and can be dismissed. This stays.
pub view Unsaved() {
  <p id="unsaved">"Your play couldn’t be saved on this device."</p>
}

view Warning(play: session, cell: Cell) {
  live reasons = play.game.knowledge.recipe(cell).size

  <div class="notice caution">
    <p>
      <strong>"You don’t need to pay for this one."</strong>
      if play.game.knowledge.settles(cell) {
        " Its color already follows from the {@reasons.with_noun("glowing cell", "glowing cells")}."
      } else {
        " Your wrong guesses have left only one top row."
      }
    </p>
    <div class="choices">
      <button on.click={play.dismiss_notice()}>"Keep my coins"</button>
      <button class="ghost" on.click={play.pay_anyway()}>
        "Pay {words.coins(play.game.puzzle.prices.of(cell))} anyway"
      </button>
    </div>
  </div>
}

view Refusal(game: Game, verdict: Verdict) {
  <div class="notice" class.caution={verdict != :unfinished}>
    <p>
      match verdict {
        :unfinished => {
          <strong>"Fill in the top row first."</strong>
          " Pencil a color into {words.listed(gaps_in_top_row(game))}."
        }
        :contradicts(cell, would_be) => {
          <strong>"That can’t be it."</strong>
          " Your row would make the glowing cell "<Swatch color={would_be}/>
          ", but it’s "<Swatch color={game.shown(cell)}/>". There’s no fee for that."
        }
        :wrong => {
          <strong>"That isn’t it, though it fits all that you’ve uncovered."</strong>
          " The guess cost {words.coins(game.puzzle.prices.fine())}."
        }
        :wrong_again => {
          <strong>"You’ve already tried that row."</strong>
          " There’s no second fee."
        }
        :right | :too_late => {}
      }
    </p>
  </div>
}

fn gaps_in_top_row(game: Game) -> List<Text> {
  game.top_cells().filter(cell => game.shown(cell) is none).map(cell => words.letter(cell.column))
}
