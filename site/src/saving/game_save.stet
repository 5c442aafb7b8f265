// One puzzle's save, and the game that it resumes as. The page keeps no other copy of a game.
import json
import storage
import widgets/toasts
import ./keeper { keeper }
import ./record
import ../rules/dealer { deal }
import ../rules/game { Game }
import ../rules/levels { PuzzleId }
import ../rules/progress { Win }
import ../rules/saved { SavedGame }
import ../rules/tries

// `on.overtaken` is called when the game turns out to have gone on in another tab.
pub helper game_save(id: PuzzleId, on.overtaken) {
  live key = "game:{id.text()}"
  live slot = storage.slot(@key, SavedGame {}, on.outside_change: on.overtaken())
  live kept = keeper(@slot, @key, on.overtaken: on.overtaken())

  // A save that can't be read may have had a warning in it, so it doesn't count as a new game.
  pub live moves = if @kept.is_new { SavedGame { is_unwarned: true } } else { @kept.value }

  live try_number = @moves.try_number()
  live puzzle = deal(id, try_number: @try_number)
  pub live game = @moves.mended(@puzzle).resume(@puzzle)
  pub live has_failed = @kept.has_failed

  live best = Win { id, stars: tries.best_stars(@game), has_crown: tries.has_crown(@game) }

  // The record can have more, if the save was once lost.
  live recorded = record.progress.win_of(id) else @best
  pub live best_stars = max(@best.stars, @recorded.stars)
  pub live has_crown = @best.has_crown or @recorded.has_crown

  // Stars and crowns are recorded apart from the game, so opening a puzzle adds any that the record
  // lacks.
  task record_the_win {
    restart on @best

    if @best.stars > 0 { record.note_win(@best) }
  }

  live damage = damage_report(@key, @moves, @game)

  // Gives false, and changes nothing, if the saved game has gone on without this tab. If there's
  // only no room, the game does go on, and `has_failed` says so.
  pub fn advance_to(after: SavedGame) -> Bool {
    before = copy @kept.value
    was_current = @kept.change(newest => {
      is_current = newest == before
      if is_current { newest = copy after }
      is_current
    })

    // There may be room again by now.
    record.save_waiting_wins()
    if was_current { return true }
    on.overtaken()
    toasts.show("This game had gone on in another tab, so that move wasn’t made.")
    false
  }

  // Takes back a move that couldn't be saved.
  pub fn go_back_to(before: SavedGame) { @kept.change(it => it = copy before) }
}

// A game goes on from whatever can be read of its save. This says so, if that wasn't all of it.
helper damage_report(key: Str, moves: SavedGame, game: Game) {
  // This second look is never written to. Unlike the first, it also fails on a misspelled name.
  live strictly_read = storage.slot(key, SavedGame {}, from_text: read_strictly)

  // The toast goes when the save is replaced, or the puzzle is left.
  task report {
    run while @strictly_read.is_unreadable or not moves.records(game)

    outcome = if SavedGame.of(game) == SavedGame { is_unwarned: game.is_unwarned } {
      ", so this puzzle starts afresh."
    } else {
      " in full, so some moves may be missing."
    }

    message = "Your saved game couldn’t be read{outcome}"
    _ = await toasts.show_with_button(message, "OK", kind: :warning, duration: 0s)
  }
}

fn read_strictly(text: Str) -> SavedGame? {
  json.decode_strict<SavedGame>(text) catch _ { none }
}
