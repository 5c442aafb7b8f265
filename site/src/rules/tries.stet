// What a puzzle keeps from one try to the next.
import json { Json }
import ./account { Account }
import ./cells { Cell }
import ./crown
import ./game { Game }
import ./puzzle { Puzzle }
import ./saved { Mark, SavedGame }
import ./score { Stars }

pub type LaterTry = Int where it >= 2

// A try after the first has its number, and the best of the tries before it.
pub data Retry {
  number: LaterTry,
  best_stars: Stars,
  has_crown: Bool,
  // These are from the try just before, in the order bought. An older save has none.
  well_bought: List<Cell> = [],
}

pub Retry is Json

pub fn best_stars(game: Game) -> Stars {
  claim if game.retry is some(retry) { result >= retry.best_stars }
  claim if score.grade(game) is some(grade) { result >= grade.stars }
  claim result == 0 or result == game.retry?.best_stars or result == score.grade(game)?.stars

  max(game.retry?.best_stars else 0, score.grade(game)?.stars else 0)
}

pub fn has_crown(game: Game) -> Bool {
  claim result == if game.retry is some(retry) { retry.has_crown } else { crown.is_earned(game) }

  (game.retry?.has_crown else false) or crown.is_earned(game)
}

// The save that the next try starts from, once this one has ended.
pub fn next(game: Game) -> SavedGame? {
  claim (result is none) == not (game.is_won or game.has_given_up)
  claim if Account.of(game) is some(account) {
    result?.retry?.well_bought
      == game.bought().filter(cell => account.kind_of(cell) == :well_bought)
  }

  claim if result is some(save) {
    save.retry is some(retry)
      and identical(save, SavedGame { retry, is_unwarned: true })
      and retry.number == game.try_number() + 1
      and retry.best_stars == best_stars(game)
      and retry.has_crown == has_crown(game)
  }

  account = try Account.of(game)
  retry = Retry {
    number: game.try_number() + 1,
    best_stars: best_stars(game),
    has_crown: has_crown(game),
    well_bought: game.bought().filter(cell => account.kind_of(cell) == :well_bought),
  }

  SavedGame { retry, is_unwarned: true }
}

pub proof fn the_next_try_keeps_only_the_best(ended: Game, puzzle: Puzzle) {
  claim if next(ended) is some(save) {
    spec game = save.resume(puzzle)
    game.try_number() == ended.try_number() + 1
      and best_stars(game) == best_stars(ended)
      and has_crown(game) == has_crown(ended)
      and game.bought().is_empty()
      and game.wrong_answers.is_empty()
      and game.marks.is_empty()
      and not game.has_used_hints
      and not game.is_over()
  }

  save = next(ended) else return
  game = save.resume(puzzle)
  prove save.records(game)
  prove save.marks.is_empty()
  prove every cell, color in game.marks { save.marks.has(Mark { cell, color }) }
  prove game.marks.is_empty()
}
