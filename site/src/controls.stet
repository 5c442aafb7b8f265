// The buttons that act on the selected cell.
import icons { Icon }
import ./session { session }
import ./words

pub view Controls(play: session) {
  live is_guess = play.game.answer() is not none and not play.game.is_certain()

  <section class="controls" aria-label="Controls">
    <Pencils play={play}/>
    <div class="moves">
      <BuyButton play={play}/>
      <button
        data-tip={
          if not play.game.has_used_hints { "Hints cost no coins, but give up the third star" }
        }
        on.click={play.ask_for_hint()}
      >
        <Icon name={icons.lightbulb}/>"Hint"
      </button>
    </div>
    <button class.primary={play.game.answer() is not none} on.click={play.name_top_row()}>
      {if @is_guess { "Guess the top row" } else { "Name the top row" }}
    </button>
    if @is_guess {
      <p id="risk">
        "A wrong guess costs {words.coins(play.game.puzzle.prices.wrong_answer_fee())}."
      </p>
    }
  </section>
}

view Pencils(play: session) {
  live is_locked = play.game.is_uncovered(play.selected)
  live mark = play.game.marks.get(play.selected)

  <div class="pencils" role="group" aria-label="Pencil">
    for color in 0..play.game.wheel().size {
      <button
        class="pencil color-{color}"
        aria-label="Pencil in {color}"
        aria-pressed={@mark == color}
        data-tip="Pencil in {color}"
        disabled={@is_locked}
        on.click={play.pencil(color)}
      >
        <Icon name={icons.pencil}/>"{color}"
      </button>
    }
    <button
      class="icon"
      aria-label="Erase"
      data-tip="Erase"
      disabled={@mark is none}
      on.click={play.pencil(none)}
    >
      <Icon name={icons.eraser}/>
    </button>
    <button
      class="icon"
      aria-label="Undo"
      data-tip="Undo a pencil mark"
      disabled={not play.history.can_undo()}
      on.click={play.undo_mark()}
    >
      <Icon name={icons.undo_2}/>
    </button>
    <button
      class="icon"
      aria-label="Erase all"
      data-tip="Erase all pencil marks"
      disabled={play.game.marks.is_empty()}
      on.click={play.clear_marks()}
    >
      <Icon name={icons.brush_cleaning}/>
    </button>
  </div>
}

view BuyButton(play: session) {
  live prices = play.game.puzzle.prices

  <button
    id="buy"
    class="buy"
    disabled={not play.game.can_buy(play.selected)}
    on.click={play.buy()}
  >
    if not @prices.sells(play.selected) {
      "Stone isn’t for sale"
    } else if play.game.is_uncovered(play.selected) {
      "Uncovered"
    } else {
      <Icon name={icons.coins}/>
      "Uncover for {words.coins(@prices.of(play.selected))}"
    }
  </button>
}
