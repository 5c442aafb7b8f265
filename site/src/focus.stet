// Each puzzle's screen is drawn afresh, which drops the focus. This says where it goes next.

var has_shown_a_puzzle = false
var arrow_in_use: HtmlName? = none

// A click with a key held opens the link somewhere else, and leaves this page as it is.
pub fn keep_on(arrow: HtmlName, click: PointerEvent) {
  if not (click.ctrl or click.meta or click.shift or click.alt) { @arrow_in_use = arrow }
}

// A page that has just been loaded starts from its top, as any other does.
pub fn place_in_new_puzzle(selected_tile: HtmlName) {
  if @has_shown_a_puzzle { Window.focus(@arrow_in_use.take() else selected_tile) }
  @has_shown_a_puzzle = true
}
