// The button that buys the cells which were well bought in the try before.
import icons { Icon }
import ./rules/offer { Offer }
import ./words { coins }

pub view Rebuy(offer: Offer, on.press) {
  <button id="rebuy" class="rebuy" on.click={on.press()}>
    <Icon name={icons.coins}/>
    <span>
      "Buy last try’s {offer.cells.size.with_noun("good cell", "good cells")} for {coins(offer.price)}"
    </span>
  </button>
}
