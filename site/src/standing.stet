// Which try this is, what it stands to win, and the way out of it.
import icons { Icon }
import ./rules/crown
import ./session { session }
import ./stars { Crown, StarRow }

pub view Standing(play: session) {
  <section class="standing" aria-label="This try">
    if play.game.retry is some(retry) {
      <div class="retry">
        <strong id="try">"Try {retry.number}"</strong>
        <span id="best">
          "Best "<StarRow stars={play.best_stars}/>
          if play.has_crown { <Crown/><span class="sr-only">"and a crown"</span> }
        </span>
      </div>
    } else if not play.game.is_over() {
      <Reach is_in_reach={crown.is_in_reach(play.game)}/>
    }
    if play.game.is_over() {
      <button id="try-again" on.click={play.try_again()}>
        <Icon name={icons.rotate_ccw}/>"Try again"
      </button>
    } else {
      <button id="give-up" class="ghost" aria-haspopup="dialog" on.click={play.ask_to_give_up()}>
        <Icon name={icons.flag}/>"Give up"
      </button>
    }
  </section>
}

view Reach(is_in_reach: Bool) {
  <span id="reach" role="status">
    <Crown is_lit={is_in_reach}/>
    if is_in_reach { "Crown within reach" } else { "Crown out of reach" }
  </span>
}
