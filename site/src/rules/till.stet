// The ways in which the page sells a cell. None lets its caller get past a warning that wasn't
// given.
import ./cells { Cell }
import ./fines { each_fine_takes_off_one, the_last_row_is_the_true_one }
import ./game { Game, Sale, Verdict }
import ./hints { Hint }
import ./knowledge { is_settled }
import ./offer { Offer }
import ./triangle { Triangle, top_row_fixes_the_rest }

// What the page has to say about the player's last move.
pub type Notice = already_follows(Cell) | answered(Verdict) | hint(Hint)

pub fn uncover(edit game: Game, cell: Cell) -> Sale {
  spec before = old game
  spec follows = before.follows(cell)
  claim if follows { identical(game, before) or game.is_only_warned_since(before) }
  claim game.is_unwarned == (before.is_unwarned and result != :already_follows)
  claim if before.can_buy(cell) {
    result == if follows { Sale.already_follows } else { Sale.sold }
  }

  // Whatever else they've done, a player never pays unawares for a cell that their cells give.
  claim if cell.fits(before.width()) and is_settled(before.puzzle.hidden, before.bought(), cell) {
    identical(game, before) or game.is_only_warned_since(before)
  }

  // Nor are they warned off a cell that has another color under some row that's left.
  claim every other: Triangle {
    if result == :already_follows and before.is_left(other) {
      cell.fits(before.width()) and other.at(cell) == before.puzzle.hidden.at(cell)
    }
  }

  proof top_row_fixes_the_rest(game.puzzle.hidden)
  game.buy(cell)
}

// Sells the cell that the notice on the screen is warning about, if that's what it's doing.
pub fn pay_anyway(edit game: Game, notice: Notice?) -> Sale {
  claim if notice is some(:already_follows(cell)) and old game.can_buy(cell) {
    result == :sold and game.bought() == old game.bought() + [cell]
  } else {
    identical(game, old game)
  }

  some(:already_follows(warned_of)) = notice else return :not_for_sale
  game.buy(warned_of, pays_anyway: true)
}

// Sells the last try's good cells, one by one. The offer has none that would be warned about.
pub fn take_offer(edit game: Game) -> Sale {
  spec before = old game
  claim if Offer.of(before) is some(offer) {
    result == :sold
      and game.bought() == before.bought() + offer.cells
      and game.spent() == before.spent() + offer.price
  } else {
    result == :not_for_sale and identical(game, before)
  }

  claim game.has_only_bought_since(before)

  offer = Offer.of(game) else return :not_for_sale
  for done, cell in offer.cells {
    invariant game.has_only_bought_since(before)
    invariant game.bought() == before.bought() + offer.cells[..done]

    proof each_fine_takes_off_one(game.wrong_answers, game.puzzle.hidden, game.bought())
    proof the_last_row_is_the_true_one(game)
    prove game.can_buy(cell) and not game.follows(cell)
    _ = uncover(edit game, cell)
  }

  :sold
}
