// How this try stands, and the way out of it.
import icons { Icon }
import ./session { session }

pub view Standing(play: session) {
  if not play.game.is_over() {
    <section class="standing" aria-label="This try">
      <button id="give-up" class="ghost" aria-haspopup="dialog" on.click={play.ask_to_give_up()}>
        <Icon name={icons.flag}/>"Give up"
      </button>
    </section>
  }
}
