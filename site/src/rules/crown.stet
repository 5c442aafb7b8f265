// The crown is for three stars on the first try, without ever being warned off a cell.
import ./account { is_all_well_bought }
import ./game { Game }
import ./puzzle { determines_top_row }
import ./score

pub fn is_earned(game: Game) -> Bool {
  claim result == (game.try_number() == 1 and game.is_unwarned and score.grade(game)?.stars == 3)

  // Nobody is crowned who had seen the answer, had help, or spent a coin too many.
  claim if result {
    not game.has_given_up
      and not game.has_used_hints
      and determines_top_row(game.puzzle.hidden, game.bought())
      and game.spent() <= game.puzzle.target_price
  }

  game.retry is none and game.is_unwarned and score.grade(game) == :perfect
}

// Whether some way of going on would earn it. A hint, a fine or a needless cell costs the third
// star.
pub fn is_in_reach(game: Game) -> Bool {
  if game.is_over() { return is_earned(game) }
  game.retry is none
    and game.is_unwarned
    and not game.has_used_hints
    and game.wrong_answers.is_empty()
    and is_all_well_bought(game)
}
