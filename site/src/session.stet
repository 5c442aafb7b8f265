// The state of the puzzle that's on the screen, and all that a player can do to it.
import extra/undo
import widgets/dialog
import widgets/toasts
import ./focus
import ./rules/account { Account }
import ./rules/cells { Cell }
import ./rules/game { Game, Marks, Sale }
import ./rules/hints
import ./rules/levels { PuzzleId }
import ./rules/offer { Offer }
import ./rules/saved { SavedGame }
import ./rules/score
import ./rules/till { Notice }
import ./rules/tries
import ./rules/wheel { Color }
import ./saving/game_save { game_save }
import ./saving/record

// What the player has asked to have lit, once a try has ended.
type Lit = nothing | target | chosen_line

pub helper session(id: PuzzleId) {
  live save = game_save(id, on.overtaken: catch_up())

  pub live game = @save.game
  pub live grade = score.grade(@game)
  pub live account = Account.of(@game)
  pub live offer = Offer.of(@game)
  pub live best_stars = @save.best_stars
  pub live has_crown = @save.has_crown
  pub live is_unsaved = @save.has_failed or record.has_unsaved_wins

  live cheapest = @game.puzzle.prices.cheapest_first()[0]
  pub var selected = @cheapest
  pub var notice: Notice? = none
  var lit = Lit.nothing
  pub var history = undo.History<Marks>.new()

  pub live shows_target = @lit == :target

  // The cells that the page is talking about.
  pub live spotlit: List<Cell> = match @notice {
    some(:already_follows(cell)) if @game.knowledge.settles(cell) =>
      @game.knowledge.recipe(cell).map(part => part.cell)
    some(:answered(:contradicts(cell, _))) => [cell]
    some(:hint(:deduce(step))) => step.grounds()
    else => match @lit {
      :nothing => []
      :target => @game.puzzle.target_cells
      :chosen_line => @account?.grounds_of(@selected) else []
    }
  }

  pub fn select(cell: Cell) {
    if cell == @selected { return }
    @selected = cell
    @notice = none
    if @lit == :chosen_line { @lit = :nothing }
  }

  // Selects a cell by its line in the account, and lights what it follows from if it's needless.
  pub fn choose_line(cell: Cell) {
    select(cell)
    @lit = :chosen_line
    focus.show_cells(@spotlit + [cell])
  }

  pub fn show_target(is_shown: Bool) {
    @lit = if is_shown { :target } else { :nothing }
  }

  pub fn dismiss_notice() { @notice = none }

  pub fn buy() { sell(it => till.uncover(edit it, @selected)) }

  // Only the warning's own button gets past it, so pressing Uncover twice buys nothing.
  pub fn pay_anyway() { sell(it => till.pay_anyway(edit it, @notice)) }

  pub fn take_offer() { sell(it => till.take_offer(edit it)) }

  fn sell(move: fn(edit Game) -> Sale) {
    sale = make_move(move) else return
    match sale {
      // A purchase is final, so Undo goes back no further than this.
      :sold => forget_last_moves()
      :already_follows => give_notice(:already_follows(@selected))
      :not_for_sale => {}
    }
  }

  pub fn pencil(color: Color?) { change_marks(it => it.pencil(@selected, color)) }

  pub fn clear_marks() { change_marks(it => it.replace_marks(Map())) }

  fn change_marks(change: fn(edit Game)) {
    before = copy @game.marks
    if make_move(change) is none or before == @game.marks { return }
    @history.record(before)
    @notice = none
  }

  pub fn undo_mark() {
    var marks = copy @game.marks
    if @history.undo(edit marks) {
      _ = make_move(it => it.replace_marks(marks))
      @notice = none
    }
  }

  pub fn name_top_row() {
    verdict = make_move(it => it.name_top_row()) else return
    if verdict is :right | :too_late { show_result() } else { give_notice(:answered(verdict)) }
  }

  pub action ask_to_give_up() {
    skip if running

    detail = "The pattern will fill in, and this try will end with no stars."
    if await dialog.confirm(
      "Give up this try?",
      detail: detail,
      accept: "Give up",
      is_destructive: true,
    ) {
      give_up()
    }
  }

  fn give_up() {
    before = copy @save.moves
    if make_move(it => it.give_up()) is none { return }

    // Unless the end is saved, a reload would reopen a try whose answer had been seen.
    if @save.has_failed {
      @save.go_back_to(before)
      toasts.show("Giving up couldn’t be saved, so this try goes on.", kind: :warning)
    } else {
      show_result()
    }
  }

  fn show_result() {
    forget_last_moves()
    focus.on_result()
  }

  pub fn try_again() {
    if @save.advance_to(tries.next(@game) else return) { catch_up() }
    @selected = @cheapest
    focus.on_board(@selected, @offer is not none)
  }

  pub fn ask_for_hint() {
    if @game.is_over() { return }
    hint = make_move(it => hints.ask(edit it)) else return
    @selected = hint.subject() else @selected
    give_notice(:hint(hint))
  }

  // If the cells don't all fit, the selected one is shown, or else the one that an answer
  // contradicts.
  fn give_notice(take given: Notice) {
    @notice = given
    is_answer = @notice is some(:answered(_))
    focus.show_cells_with_notice(
      if is_answer { [@selected] + @spotlit } else { @spotlit + [@selected] }
    )
  }

  // Makes a move and saves it. If the saved game has gone on without this tab, the player chose
  // the move on an old board. Then it isn't made, and the result is none.
  fn make_move<R: Owned>(move: fn(edit Game) -> R) -> R? {
    var moved = copy @game
    outcome = move(edit moved)
    if @save.advance_to(SavedGame.of(moved)) { outcome } else { none }
  }

  // Drops all that was about the old board, after a new try or a move in another tab.
  fn catch_up() {
    forget_last_moves()
    @lit = :nothing
    ask_to_give_up.stop()
  }

  // Drops what's being said about the last move, and the marks that Undo would bring back.
  fn forget_last_moves() {
    @notice = none
    @history.clear()
  }
}
