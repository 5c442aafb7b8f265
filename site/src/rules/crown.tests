import ./cells { Cell }
import ./dealer { deal }
import ./levels { Number, PuzzleId }
import ./samples { pencil_top }
import ./till

// Tries every way of going on with these cells, short of spending more than the target.
fn can_be_earned(game: Game, for_sale: [Cell]) -> Bool {
  if game.spent() > game.puzzle.target_price or not game.is_unwarned { return false }
  var won = copy game
  pencil_top(edit won, game.puzzle.hidden.top())
  _ = won.name_top_row()
  if is_earned(won) { return true }
  for at, cell in for_sale {
    var further = copy game
    if till.uncover(edit further, cell) == :sold and can_be_earned(further, for_sale[at + 1..]) {
      return true
    }
  }

  false
}

type Picks = List<u8> where it.size <= 4

test "the crown is within reach exactly when some way of going on earns it" (
  number: Number,
  picks: Picks,
) {
  set_time_limit(2m)
  var game = Game(deal(PuzzleId { level: :spark, number }))
  for_sale = game.puzzle.prices.cheapest_first()
  for pick in picks {
    _ = till.uncover(edit game, for_sale[Int(pick) % for_sale.size])
    expect is_in_reach(game) == can_be_earned(game, for_sale)
  }
}
