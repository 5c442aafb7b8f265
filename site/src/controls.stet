// The buttons that act on the selected cell.
import icons { Icon }
import ./session { session }
import ./words

pub view Controls(play: session) {
  live verb = if play.game.is_guessing() { "Guess" } else { "Name" }

  <section class="controls" aria-label="Controls">
    <Pencils play={play}/>
    <div class="moves">
      <BuyButton play={play}/>
      <button data-tip="Hints are free, but cost you the third star" on.click={play.ask_for_hint()}>
        <Icon name={icons.lightbulb}/>"Hint"
      </button>
      <button
        class="name"
        class.primary={play.game.answer() is not none}
        aria-label="{@verb} the top row"
        on.click={play.name_top_row()}
      >
        <span>{@verb}<span class="roomy">" the top"</span>" row"</span>
      </button>
    </div>
  </section>
}

view Pencils(play: session) {
  live is_locked = play.game.is_uncovered(play.selected)
  live mark = play.game.marks.get(play.selected)

  <div class="pencils" role="group" aria-label="Pencil">
    for color in 0..play.game.wheel().size {
      <button
        class="pencil color-{color}"
        aria-label="Pencil in {color}"
        aria-pressed={@mark == color}
        data-tip="Pencil in {color}"
        disabled={@is_locked}
        on.click={play.pencil(color)}
      >
        <Icon name={icons.pencil}/>"{color}"
      </button>
    }
    <Tool label="Erase" icon={icons.eraser} disabled={@mark is none} on.click={play.pencil(none)}/>
    <Tool
      label="Undo"
      icon={icons.undo_2}
      disabled={not play.history.can_undo()}
      on.click={play.undo_mark()}
    />
    <Tool
      label="Erase all"
      icon={icons.brush_cleaning}
      disabled={play.game.marks.is_empty()}
      on.click={play.clear_marks()}
    />
  </div>
}

view Tool(label: Str, icon: icons.Drawing, ...button) {
  <button class="icon" aria-label={label} data-tip={label} ...><Icon name={icon}/></button>
}

view BuyButton(play: session) {
  live prices = play.game.puzzle.prices

  <button
    id="buy"
    class="buy"
    disabled={not play.game.can_buy(play.selected)}
    on.click={play.buy()}
  >
    if not @prices.sells(play.selected) {
      "Stone isn’t for sale"
    } else if play.game.is_uncovered(play.selected) {
      "Uncovered"
    } else {
      <span class="roomy"><Icon name={icons.coins}/></span>
      "Uncover for {words.coins(@prices.of(play.selected))}"
    }
  </button>
}
