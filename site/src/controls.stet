// The buttons that act on the selected cell.
import icons { Icon }
import ./session { session }
import ./words

pub view Controls(play: session) {
  <section class="controls" aria-label="Controls">
    <div class="moves"><BuyButton play={play}/></div>
  </section>
}

view BuyButton(play: session) {
  live prices = play.game.puzzle.prices

  <button
    id="buy"
    class="buy"
    disabled={not play.game.can_buy(play.selected)}
    on.click={play.buy()}
  >
    if not @prices.sells(play.selected) {
      "Stone isn’t for sale"
    } else if play.game.is_uncovered(play.selected) {
      "Uncovered"
    } else {
      <Icon name={icons.coins}/>
      "Uncover for {words.coins(@prices.of(play.selected))}"
    }
  </button>
}
