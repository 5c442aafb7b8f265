// Which try this is, and the way out of it.
import icons { Icon }
import ./session { session }
import ./stars { StarRow }

pub view Standing(play: session) {
  <section class="standing" aria-label="This try">
    if play.game.retry is some(retry) {
      <strong id="try">"Try {retry.number}"</strong>
      <span id="best">"Best "<StarRow stars={play.best_stars}/></span>
    }
    if play.game.is_over() {
      <button id="try-again" on.click={play.try_again()}>
        <Icon name={icons.rotate_ccw}/>"Try again"
      </button>
    } else {
      <button id="give-up" class="ghost" aria-haspopup="dialog" on.click={play.ask_to_give_up()}>
        <Icon name={icons.flag}/>"Give up"
      </button>
    }
  </section>
}
