// What a puzzle keeps from one try to the next.
import json { Json }
import ./game { Game }
import ./saved { SavedGame }
import ./score { Stars }

pub type LaterTry = Int where it >= 2

// A try after the first has its number, and the best of the tries before it.
pub data Retry { number: LaterTry, best_stars: Stars }
pub Retry is Json

pub fn best_stars(game: Game) -> Stars {
  max(game.retry?.best_stars else 0, score.grade(game)?.stars else 0)
}

// The save that the next try starts from, once this one has ended.
pub fn next(game: Game) -> SavedGame? {
  if not game.is_over() { return none }
  SavedGame { retry: Retry { number: game.try_number() + 1, best_stars: best_stars(game) } }
}
