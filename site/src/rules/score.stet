// How well a game was won.
import ./fines { fines_cost_more_than_cells }
import ./game { Game }
import ./puzzle { costs_at_least, determines_top_row }

pub type Stars = Int where 0 <= it <= 3

pub table Grade | stars: Stars {
  perfect       | 3
  helped        | 2
  close         | 2
  costly        | 1
  lucky         | 1
}

// The most that can be spent for two stars, which is a quarter over the target.
pub fn close_price(game: Game) -> Int { game.puzzle.target_price * 5 / 4 }

pub fn grade(game: Game) -> Grade? {
  claim (result is none) == not game.is_won
  claim (result == :perfect)
    == (game.is_won
      and not game.has_used_hints
      and determines_top_row(game.puzzle.hidden, game.bought())
      and game.spent() <= game.puzzle.target_price)

  claim (result == :lucky) == (game.is_won and not game.has_one_row_left())

  // These are the stars that "How to play" promises. However little a guess cost, it gets one.
  claim if result is some(grade) {
    spec is_certain = game.has_one_row_left()
    spec over = game.spent() - game.puzzle.target_price
    grade.stars
      == if is_certain and over == 0 and not game.has_used_hints {
        3
      } else if is_certain and 4 * over <= game.puzzle.target_price {
        2
      } else {
        1
      }
  }

  // A winner is told that they wasted nothing just when nobody could have been certain for less.
  claim (result == :perfect or result == :helped)
    == (game.is_won
      and game.has_one_row_left()
      and costs_at_least(game.puzzle.hidden, game.puzzle.prices, game.spent()))

  if not game.is_won { return none }
  if not game.is_certain() { return :lucky }
  proof fines_cost_more_than_cells(game.puzzle, game.bought(), game.wrong_answers)
  if game.spent() > close_price(game) { return :costly }
  if game.spent() > game.puzzle.target_price { return :close }
  if game.has_used_hints { :helped } else { :perfect }
}
