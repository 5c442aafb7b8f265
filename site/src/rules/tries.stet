// What a puzzle keeps from one try to the next.
import json { Json }
import ./crown
import ./game { Game }
import ./saved { SavedGame }
import ./score { Stars }

pub type LaterTry = Int where it >= 2

// A try after the first has its number, and the best of the tries before it.
pub data Retry { number: LaterTry, best_stars: Stars, has_crown: Bool }
pub Retry is Json

pub fn best_stars(game: Game) -> Stars {
  max(game.retry?.best_stars else 0, score.grade(game)?.stars else 0)
}

pub fn has_crown(game: Game) -> Bool { (game.retry?.has_crown else false) or crown.is_earned(game) }

// The save that the next try starts from, once this one has ended.
pub fn next(game: Game) -> SavedGame? {
  if not game.is_over() { return none }
  retry = Retry { number: game.try_number() + 1, best_stars: best_stars(game), has_crown: has_crown(game) }
  SavedGame { retry, is_unwarned: true }
}
