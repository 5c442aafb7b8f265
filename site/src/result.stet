// What takes the place of the controls once a try has ended.
import browser { window }
import icons { Icon }
import router
import widgets/toasts
import ./account_view { AccountView }
import ./journey { address_of }
import ./keepsake { Keepsake }
import ./notices { Unsaved }
import ./rules/crown
import ./rules/game { Game }
import ./rules/levels { PuzzleId }
import ./rules/score { Grade }
import ./saving/record
import ./session { session }
import ./stars { Crown, StarRow }
import ./words { coins }

pub view Result(play: session, id: PuzzleId) {
  <section class="result panel" aria-label="Result">
    <div class="heading">
      <h2 id="headline" tabindex="-1">{headline(play.grade)}</h2>
      <StarRow stars={play.grade?.stars else 0}/>
    </div>
    <p id="verdict">{verdict(play.game, play.grade)}</p>
    if play.is_unsaved { <Unsaved/> }
    if crown.is_earned(play.game) {
      <p id="crown">
        <Crown/>"You earned a crown, for three stars on your first try with no warning."
      </p>
    }
    <Onward id={id}/>
    if play.account is some(account) { <AccountView play={play} account={account}/> }
    if play.game.won_pattern() is some(hidden) { <Keepsake hidden={hidden}/> }
    <label>
      <input
        type="checkbox"
        role="switch"
        checked={play.shows_target}
        on.change={play.show_target(checked)}
      />
      "Show the target’s cells"
    </label>
    if play.shows_target { <p id="receipt">{receipt(play.game)}</p> }
    if play.game.is_won {
      <button class="ghost" on.click={await copy_challenge(play.game, id)}>
        <Icon name={icons.link}/>"Copy a challenge for a friend"
      </button>
    }
  </section>
}

fn copy_challenge(game: Game, id: PuzzleId) {
  on_try = if game.retry is some(retry) { " on try {retry.number}" } else { "" }
  challenge =
    "I found the top row of {id.level.title} {id.number}{on_try} for {coins(game.spent())}. "
      + "The target is {game.puzzle.target_price}. {window.origin}{router.url}"
  if await Clipboard.write(challenge) {
    toasts.show("Copied.", kind: :success)
  } else {
    toasts.show("This browser wouldn’t copy it.", kind: :error)
  }
}

view Onward(id: PuzzleId) {
  <div class="onward">
    <a class="button" href={address_of(id.next())}>"Another {id.level.title}"</a>
    if id.level.next() is some(level) {
      <a class="button primary" href={address_of(record.progress.latest_in(level))}>
        "On to {level.title}"
      </a>
    }
  </div>
}

table headline(grade: Grade?) -> Str {
  some(:perfect) => "Perfect"
  some(:helped)  => "On target"
  some(:close)   => "Very close"
  some(:costly)  => "Solved"
  some(:lucky)   => "A lucky guess"
  none           => "You gave up"
}

fn verdict(game: Game, earned: Grade?) -> Text {
  grade = earned
    else return "The board shows what was hidden. Try again, for a new top row at the same prices."
  over = coins(game.spent() - game.puzzle.target_price)
  match grade {
    :perfect => "You worked out the top row without wasting a coin."
    :helped => "You didn’t waste a coin. Win another like that without hints, and it’s three stars."
    :close => "You found the top row for {over} over the target."
    :costly => "You found the top row for {over} over the target. Two stars allow {coins(score.close_price(game))} in all."
    :lucky => "That’s the top row, but others fit your cells too. More stars go to an answer that’s certain."
  }
}

fn receipt(game: Game) -> Text {
  puzzle = game.puzzle
  prices = puzzle.target_cells.map(cell => "{puzzle.prices.of(cell)}").join(" + ")
  "The glowing cells determine the top row, for {prices} = {puzzle.target_price}."
}
