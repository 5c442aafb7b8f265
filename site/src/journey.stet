// Which puzzle is open. That's in the address, so that a link or Back brings up the same one.
import router
import storage
import widgets/toasts
import ./rules/levels { PuzzleId }
import ./rules/progress { Progress, Win }

live saved = storage.slot("progress", Progress {})
live linked = PuzzleId.parse(router.query("puzzle") else "")

// Opening a puzzle saves over a damaged record at once, so this is noted first.
var was_damaged = @saved.is_unreadable

pub live progress = @saved.value
pub live current = @linked else @progress.latest()

pub fn address_of(id: PuzzleId) -> Href { "?puzzle={id.text()}" }

pub fn record(win: Win) { @saved.change(it => it.record(win)) }

task report_damage {
  if @was_damaged {
    toasts.show(
      "Your record of stars couldn’t be read. Opening a puzzle that you’ve won puts its stars back.",
      kind: :warning,
      duration: 0s,
    )
  }
}

task follow_the_address {
  restart on @linked

  id = @current
  if @linked is none {
    if router.query("puzzle") is not none {
      toasts.show("That link doesn’t name a puzzle, so here’s another.")
    }

    router.replace(address_of(id))
  }

  @saved.change(it => it.open(id))
}
