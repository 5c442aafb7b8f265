// Where the focus goes, and what's scrolled into sight. Other files say what has happened, and only
// this one moves either.
import browser { MutationObserver, document }
import page
import ./geometry { tile_id }
import ./rules/cells { Cell }

// Only in this layout does the dock lie over the board. Its media query is read as the page is
// built.
const layouts: [u8] = embed "../layout.css"
const one_column = media_query_after("/* One column:") else panic("layout.css has this layout")

fn media_query_after(heading: Str) -> Text? {
  section = try (try layouts.utf8()).cut_text(heading).1
  (try section.cut_text("@media ").1).cut_text(" \{").0
}

// These outlast a puzzle, since the focus is handed from one to the next.
var has_shown_a_puzzle = false
var arrow_in_use: HtmlName? = none
var last_focused: browser.Element? = none
var selected_cell: Cell? = none

pub fn after_arrow_key(selected: Cell) {
  Window.focus(tile_id(selected))
  show_cells([selected])
}

// A hint can select another cell, and Enter mustn't then go back to the one before.
pub fn after_hint_key(selected: Cell) { Window.focus(tile_id(selected)) }

pub fn on_result() {
  Window.focus("headline")
  Window.scroll_into_view("board")
}

// On a phone the offer is above the board, where the focus alone can scroll it out of sight.
pub fn on_board(selected: Cell, has_offer: Bool) {
  Window.focus(tile_id(selected))
  if has_offer { Window.scroll_into_view("offer") }
  show_cells([selected])
}

// If they don't all fit, the later ones come first.
pub fn show_cells(cells: [Cell]) {
  for cell in cells { Window.scroll_into_view(tile_id(cell)) }
}

// A notice makes the dock taller, so this waits to measure that, and then scrolls clear of it.
pub action show_cells_with_notice(cells: List<Cell>) {
  restart if running

  await next_draw()
  if Window.matches_media(one_column) { note_dock_height() }
  show_cells(cells)
}

// The height depends on how the notice's words wrap, so layout.css has to be told.
fn note_dock_height() {
  dock = page.rect(".dock") else return
  document.document_element.style.set_property("--dock-height", "{dock.height}px")
}

// A click with a key held opens the link somewhere else, and leaves this page as it is.
pub fn keep_on(arrow: HtmlName, click: PointerEvent) {
  if not (click.ctrl or click.meta or click.shift or click.alt) { @arrow_in_use = arrow }
}

// Follows the puzzle that's on the screen, for the changes that no one move is the cause of.
pub helper follower(selected: Cell, has_offer: Bool) {
  task note_the_selection {
    restart on selected

    @selected_cell = selected
  }

  // A page that has just been loaded starts from its top, as any other does.
  task enter_the_puzzle {
    if @has_shown_a_puzzle { Window.focus(@arrow_in_use.take() else tile_id(selected)) }
    @has_shown_a_puzzle = true
  }

  // The offer can go by its own press, by another move, or by a move in another tab. Unlike
  // `rescue`, this takes the focus even from a control that's still there, such as Hint. Only the
  // result keeps it, when the player has just won or given up.
  task leave_the_offer {
    loop {
      await until has_offer
      await until not has_offer
      await next_draw()
      if document.active_element?.id != "headline" { on_board(selected, has_offer) }
    }
  }
}

// Any change to the page may take the focus away, whether it's from a press, a key or another tab.
task watch_for_its_loss {
  document.on_focusin(_ => @last_focused = document.active_element)
  MutationObserver(_ => rescue())
    .observe(document.document_element, subtree: true, child_list: true, attribute_filter: [
      "disabled",
    ])
}

// Gives the focus to the selected cell, but only if the control that had it has gone or is
// disabled.
action rescue() {
  restart if running

  // This lets a move put the focus somewhere else first.
  await next_draw()
  last = @last_focused else return
  if last.is_connected and not last.has_attribute("disabled") { return }
  @last_focused = none
  if @selected_cell is some(cell) { Window.focus(tile_id(cell)) }
}
