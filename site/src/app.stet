import icons { Icon }
import widgets/dialog { ConfirmDialog }
import widgets/toasts { ToastList }
import widgets/tooltips { Tooltips }
import ./focus
import ./help { Help }
import ./journey
import ./level_picker { LevelPicker }
import ./play { Play }
import ./rules/ancestors
import ./rules/echo
import ./rules/game { Game }
import ./rules/hints
import ./rules/knowledge { Knowledge }
import ./rules/levels { PuzzleId }
import ./rules/offer
import ./rules/saved { SavedGame }
import ./rules/till
import ./rules/triangle { Triangle }
import ./weave

// No view can reach the hidden triangle before a try ends, and these keep a new rule from passing
// its colors on. Knowledge, ancestors and the offer read only triangles of their own, and the weave
// draws the level picker and the winner's picture.
claim never uses Triangle.at except [
  Game.shown,
  Game.name_top_row,
  Game.fined_rows_that_fit,
  hints.ask,
  Knowledge.see,
  Knowledge.settles,
  Knowledge.recipe,
  ancestors.of,
  offer.colors_under,
  weave.dots,
]

claim never uses Triangle.top except [Game.name_top_row, echo.grow]

// Cells are sold only at the till, which warns first. Resuming a game repeats its earlier sales.
claim never uses Game.buy except [till.uncover, till.pay_anyway, SavedGame.resume]

view Page() {
  <Play key={journey.current.text()} id={journey.current}><Header id={journey.current}/></Play>
  <ConfirmDialog/>
  <Tooltips/>
  <ToastList/>
}

view Header(id: PuzzleId) {
  var is_picking = false
  var is_helping = false

  <header>
    <h1>"The Triangle’s Top Row"</h1>
    <Stepper id={id} on.pick={@is_picking = true}/>
    <button class="ghost" aria-label="How to play" on.click={@is_helping = true}>
      <Icon name={icons.circle_question_mark}/><span class="words">"How to play"</span>
    </button>
  </header>
  if @is_picking { <LevelPicker on.close={@is_picking = false}/> }
  if @is_helping {
    <Help wheel={id.level.wheel} on.close={@is_helping = false}/>
  }
}

view Stepper(id: PuzzleId, on.pick) {
  <nav aria-label="Puzzles">
    if id.previous() is some(previous) {
      <a
        id="previous"
        class="button ghost icon"
        href={journey.address_of(previous)}
        aria-label="Previous puzzle"
        data-tip="Previous puzzle"
        on.click={if previous.previous() is not none { focus.keep_on("previous", event) }}
      >
        <Icon name={icons.chevron_left}/>
      </a>
    }
    <button id="level" aria-haspopup="dialog" data-tip="Choose a level" on.click={on.pick()}>
      <Icon name={icons.layout_grid}/>"{id.level.title} {id.number}"
    </button>
    <a
      id="next"
      class="button ghost icon"
      href={journey.address_of(id.next())}
      aria-label="Next puzzle"
      data-tip="Next puzzle"
      on.click={focus.keep_on("next", event)}
    >
      <Icon name={icons.chevron_right}/>
    </a>
  </nav>
}
