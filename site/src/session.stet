// The state of the puzzle that's on the screen, and all that a player can do to it.
import storage
import extra/undo
import ./journey
import ./rules/cells { Cell }
import ./rules/dealer { deal }
import ./rules/game { Game, Marks, Verdict }
import ./rules/hints { Hint }
import ./rules/levels { PuzzleId }
import ./rules/progress { Win }
import ./rules/saved { SavedGame }
import ./rules/score
import ./rules/wheel { Color }

// What the page has to say about the player's last move.
pub type Notice = already_follows(Cell) | answered(Verdict) | hint(Hint)

pub helper session(id: PuzzleId) {
  live saved = storage.slot("game:{id.text()}", SavedGame {}, on.outside_change: catch_up())
  pub var game = @saved.value.resume(deal(id))
  pub var selected = @game.puzzle.prices.cheapest_first()[0]
  pub var notice: Notice? = none
  pub var shows_target = false
  pub var history = undo.History<Marks>.new()

  // The cells that the page is talking about.
  pub live spotlit: List<Cell> = match @notice {
    some(:already_follows(cell)) => @game.knowledge.recipe(cell).map(part => part.cell)
    some(:answered(:contradicts(cell, _))) => [cell]
    some(:hint(:deduce(step))) => step.grounds()
    else => if @shows_target { @game.puzzle.target_cells } else { [] }
  }

  pub fn select(cell: Cell) {
    if cell != @selected { @notice = none }
    @selected = cell
  }

  pub fn dismiss_notice() { @notice = none }

  pub fn buy() { sell(@selected, false) }

  // Only the warning's own button gets past it, so pressing Uncover twice buys nothing.
  pub fn buy_anyway() {
    if @notice is some(:already_follows(cell)) { sell(cell, true) }
  }

  fn sell(cell: Cell, is_warned: Bool) {
    match @game.buy(cell, is_warned: is_warned) {
      :sold => {
        // A purchase is final, so Undo goes back no further than this.
        @history.clear()
        finish_move()
      }
      :already_follows => @notice = :already_follows(cell)
      :not_for_sale => {}
    }
  }

  pub fn pencil(color: Color?) {
    before = @game.marks
    @game.pencil(@selected, color)
    finish_penciling(before)
  }

  pub fn clear_marks() {
    before = @game.marks
    @game.replace_marks(Map())
    finish_penciling(before)
  }

  fn finish_penciling(before: Marks) {
    if before == @game.marks { return }
    @history.record(before)
    finish_move()
  }

  pub fn undo_mark() {
    var marks = copy @game.marks
    if @history.undo(edit marks) {
      @game.replace_marks(marks)
      finish_move()
    }
  }

  pub fn name_top_row() {
    verdict = @game.name_top_row()
    finish_move()
    if score.grade(@game) is some(grade) {
      journey.record(Win { id, stars: grade.stars })
      @history.clear()
      Window.focus("headline")
    } else {
      @notice = :answered(verdict)
    }
  }

  pub fn ask_for_hint() {
    if @game.is_won { return }
    hint = hints.next(@game)
    @game.note_hint()
    finish_move()
    @selected = hint.subject() else @selected
    @notice = :hint(hint)
  }

  pub fn show_target(is_shown: Bool) { @shows_target = is_shown }

  fn finish_move() {
    @notice = none
    @saved.set(SavedGame.of(@game))
  }

  // Another tab has made a move in this puzzle.
  fn catch_up() {
    @game = @saved.value.resume(@game.puzzle)
    @notice = none
    @history.clear()
  }
}
