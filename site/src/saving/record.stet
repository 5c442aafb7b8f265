// The record of the puzzles that have been opened and won. There's one for the whole page.
import storage
import widgets/toasts
import ./keeper { keeper }
import ../rules/levels { PuzzleId }
import ../rules/progress { Progress, Win }

const key = "progress"

live slot = storage.slot(key, Progress {})
live kept = keeper(@slot, key)

// Opening a puzzle saves over a damaged record at once, so this is noted first.
var was_damaged = @kept.is_unreadable

// A keeper drops what's unsaved if another tab saves first. That suits a game, whose moves belong
// to one board, but a win is good whatever else is in the record. So wins wait here until they've
// been saved.
var unsaved_wins: List<Win> = []

pub live has_unsaved_wins = not @unsaved_wins.is_empty()
pub live progress = with_wins(@kept.value, @unsaved_wins)

pub fn note_opened(id: PuzzleId) {
  @kept.change(it => it.open(id))
  save_waiting_wins()
}

pub fn note_win(win: Win) {
  @unsaved_wins.push(win)
  save_waiting_wins()
}

pub fn save_waiting_wins() {
  if not @has_unsaved_wins { return }
  wins = copy @unsaved_wins
  @kept.change(it => it = with_wins(it, wins))
  if not @kept.has_failed { @unsaved_wins.clear() }
}

fn with_wins(take record: Progress, wins: [Win]) -> Progress {
  for win in wins { record.record(win) }
  record
}

task report_damage {
  if @was_damaged {
    toasts.show(
      "Your record of stars couldn’t be read. Opening a puzzle that you’ve won puts its stars back.",
      kind: :warning,
      duration: 0s,
    )
  }
}
