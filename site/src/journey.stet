// Which puzzle is open. That's in the address, so that a link or Back brings up the same one.
import router
import widgets/toasts
import ./rules/levels { PuzzleId }
import ./saving/record

live linked = PuzzleId.parse(router.query("puzzle") else "")
pub live current = @linked else record.progress.latest()

pub fn address_of(id: PuzzleId) -> Href { "?puzzle={id.text()}" }

task follow_the_address {
  restart on @linked

  id = @current
  if @linked is none {
    if router.query("puzzle") is not none {
      toasts.show("That link doesn’t name a puzzle, so here’s another.")
    }

    router.replace(address_of(id))
  }

  record.note_opened(id)
}
