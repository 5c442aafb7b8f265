// The button that buys the cells which were well bought in the try before.
import icons { Icon }
import ./rules/offer { Offer }
import ./words { coins }

// A press can leave the button in place with a new offer, which the second half of a double tap
// mustn't buy unread.
const double_press_ms = 500.0

pub view OfferButton(offer: Offer, on.press) {
  var last_pressed_at: F64? = none

  fn press(at: F64) {
    is_double = @last_pressed_at is some(last) and at - last < double_press_ms
    @last_pressed_at = at
    if not is_double { on.press() }
  }

  <button id="offer" class="offer" on.click={press(event.time_stamp)}>
    <Icon name={icons.coins}/>
    <span>
      "Buy last try’s {offer.cells.size.with_noun("good cell", "good cells")} for {coins(offer.price)}"
    </span>
  </button>
}
