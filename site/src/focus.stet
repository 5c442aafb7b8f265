// Where the focus goes when its control goes or is disabled, or a new puzzle is drawn.
import browser { MutationObserver, document }

var has_shown_a_puzzle = false
var arrow_in_use: HtmlName? = none
var last_focused: browser.Element? = none

// A click with a key held opens the link somewhere else, and leaves this page as it is.
pub fn keep_on(arrow: HtmlName, click: PointerEvent) {
  if not (click.ctrl or click.meta or click.shift or click.alt) { @arrow_in_use = arrow }
}

// A page that has just been loaded starts from its top, as any other does.
pub fn place_in_new_puzzle(selected_tile: HtmlName) {
  if @has_shown_a_puzzle { Window.focus(@arrow_in_use.take() else selected_tile) }
  @has_shown_a_puzzle = true
}

// Any change to the page may take the focus away, whether it's from a press, a key or another tab.
task watch_for_its_loss {
  document.on_focusin(_ => @last_focused = document.active_element)
  MutationObserver(_ => rescue())
    .observe(document.document_element, subtree: true, child_list: true, attribute_filter: [
      "disabled",
    ])
}

action rescue() {
  restart if running

  // This lets a move put the focus somewhere else first.
  await next_draw()
  last = @last_focused else return
  if last.is_connected and not last.has_attribute("disabled") { return }
  @last_focused = none
  Window.focus_match(".tile[aria-current]", 0)
}
