// Which puzzle is open. That's in the address, so that a link or Back brings up the same one.
import router
import storage
import widgets/toasts
import ./keeper { keeper }
import ./rules/levels { PuzzleId }
import ./rules/progress { Progress, Win }

const save_key = "progress"

live slot = storage.slot(save_key, Progress {})
live saved = keeper(@slot, save_key)
live linked = PuzzleId.parse(router.query("puzzle") else "")

// Opening a puzzle saves over a damaged record at once, so this is noted first.
var was_damaged = @saved.is_unreadable

// These are added to the record at each save until one works, whatever other tabs have put there.
var unsaved_wins: List<Win> = []

pub live has_unsaved_wins = not @unsaved_wins.is_empty()
pub live progress = with_wins(@saved.value, @unsaved_wins)
pub live current = @linked else @progress.latest()

pub fn address_of(id: PuzzleId) -> Href { "?puzzle={id.text()}" }

pub fn record(win: Win) {
  @unsaved_wins.push(win)
  save_wins()
}

pub fn save_wins() {
  wins = copy @unsaved_wins
  @saved.change(it => it = with_wins(it, wins))
  if not @saved.has_failed { @unsaved_wins.clear() }
}

fn with_wins(take record: Progress, wins: [Win]) -> Progress {
  for win in wins { record.record(win) }
  record
}

task report_damage {
  if @was_damaged {
    toasts.show(
      "Your record of stars couldn’t be read. Opening a puzzle that you’ve won puts its stars back.",
      kind: :warning,
      duration: 0s,
    )
  }
}

task follow_the_address {
  restart on @linked

  id = @current
  if @linked is none {
    if router.query("puzzle") is not none {
      toasts.show("That link doesn’t name a puzzle, so here’s another.")
    }

    router.replace(address_of(id))
  }

  @saved.change(it => it.open(id))
  if @has_unsaved_wins { save_wins() }
}
