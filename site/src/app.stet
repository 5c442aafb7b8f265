import icons { Icon }
import widgets/toasts { ToastList }
import widgets/tooltips { Tooltips }
import ./journey
import ./level_picker { LevelPicker }
import ./play { Play }
import ./rules/levels { PuzzleId }

view Page() {
  var is_picking = false

  <div class="page dark">
    <header>
      <h1>"The Triangle’s Top Row"</h1>
      <Stepper id={journey.current} on.pick={@is_picking = true}/>
    </header>
    <Play key={journey.current.text()} id={journey.current}/>
    if @is_picking { <LevelPicker on.close={@is_picking = false}/> }
    <Tooltips/>
    <ToastList/>
  </div>
}

view Stepper(id: PuzzleId, on.pick) {
  <nav aria-label="Puzzles">
    if id.previous() is some(previous) {
      <a
        class="button ghost icon"
        href={journey.address_of(previous)}
        aria-label="Previous puzzle"
        data-tip="Previous puzzle"
      >
        <Icon name={icons.chevron_left}/>
      </a>
    }
    <button id="level" aria-haspopup="dialog" data-tip="Choose a level" on.click={on.pick()}>
      <Icon name={icons.layout_grid}/>"{id.level.title} {id.number}"
    </button>
    <a
      class="button ghost icon"
      href={journey.address_of(id.next())}
      aria-label="Next puzzle"
      data-tip="Next puzzle"
    >
      <Icon name={icons.chevron_right}/>
    </a>
  </nav>
}
