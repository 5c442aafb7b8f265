// The crown is for three stars on the first try, without ever being warned off a cell.
import ./account { is_all_well_bought }
import ./game { Game }
import ./score

pub fn is_earned(game: Game) -> Bool {
  game.retry is none and game.is_unwarned and score.grade(game) == :perfect
}

// Whether some way of going on would earn it. A hint, a fine or a needless cell costs the third
// star.
pub fn is_in_reach(game: Game) -> Bool {
  if game.is_over() { return is_earned(game) }
  game.retry is none
    and game.is_unwarned
    and not game.has_used_hints
    and game.wrong_answers.is_empty()
    and is_all_well_bought(game)
}
