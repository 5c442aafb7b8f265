// Scrolls the cells that a notice is about clear of the dock, which holds the notice.
import browser { document }
import page
import ./geometry { tile_id }
import ./rules/cells { Cell }

// Only in a window this narrow does the dock lie over the board.
const one_column = "(width < 56rem)"

// If they don't all fit, the later ones come first.
pub action show(cells: List<Cell>) {
  restart if running

  await next_draw()
  if Window.matches_media(one_column) { note_dock_height() }
  for cell in cells { Window.scroll_into_view(tile_id(cell)) }
}

// The height depends on how the notice's words wrap, so style.css has to be told.
fn note_dock_height() {
  dock = page.rect(".dock") else return
  document.document_element.style.set_property("--dock-height", "{dock.height}px")
}
