// The state of the puzzle that's on the screen, and all that a player can do to it.
import ./rules/cells { Cell }
import ./rules/dealer { deal }
import ./rules/game { Game }
import ./rules/levels { PuzzleId }

// What the page has to say about the player's last move.
pub type Notice = already_follows(Cell)

pub helper session(id: PuzzleId) {
  pub var game = Game(deal(id))
  pub var selected = Cell(id.level.width - 1, 0)
  pub var notice: Notice? = none

  // The cells that the notice talks about.
  pub live spotlit: List<Cell> = match @notice {
    some(:already_follows(cell)) => @game.knowledge.recipe(cell).map(part => part.cell)
    none => []
  }

  pub fn select(cell: Cell) {
    if cell != @selected { @notice = none }
    @selected = cell
  }

  pub fn dismiss_notice() { @notice = none }

  pub fn buy() {
    @notice = if @game.buy(@selected) == :already_follows {
      :already_follows(@selected)
    } else {
      none
    }
  }

  // Only the warning's own button gets past it, so pressing Uncover twice buys nothing.
  pub fn buy_anyway() {
    if @notice is some(:already_follows(cell)) {
      _ = @game.buy(cell, is_warned: true)
      @notice = none
    }
  }
}
