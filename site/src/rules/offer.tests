import ./plain { plain_cells }
import ./prices { Prices }
import ./puzzle { Puzzle }
import ./referee { Referee }
import ./samples { left_edge, pencil_top }
import ./till
import ./tries { Retry }

// Four wide, the rows cost 10, 7, 4 and 1.
fn second_try(wheel: Wheel, top: [Color], well_bought: [Cell]) -> Game {
  retry = Retry { number: 2, best_stars: 0, has_crown: false, well_bought }
  Game(Puzzle(Triangle(wheel, top), Prices(top.size)), retry: retry)
}

test "the offer leaves out a cell that's uncovered, or follows from those and the ones taken first" {
  var game = second_try(:two, [1, 0, 1, 1], left_edge)
  expect Offer.of(game) == Offer { cells: left_edge, price: 22 }
  for cell in [Cell(0, 0), Cell(2, 1)] { expect till.uncover(edit game, cell) == :sold }
  expect Offer.of(game) == Offer { cells: [Cell(3, 0), Cell(1, 0)], price: 8 }
  expect till.take_offer(edit game) == :sold and game.spent() == 22
  expect Offer.of(game) is none and till.take_offer(edit game) == :not_for_sale
}

// Below the top, 0111 has the same colors as the fined row, and 1011 doesn't.
test "after a fine the offer stops where the player might be certain, whether or not they will be" {
  (top, rest): (List<Color>, Offer?) =
    each(([0, 1, 1, 1], none), ([1, 0, 1, 1], some(Offer { cells: [Cell(0, 0)], price: 10 })))
  var game = second_try(:two, top, left_edge)
  pencil_top(edit game, [1, 0, 0, 0])
  expect game.name_top_row() == :wrong
  expect Offer.of(game) == Offer { cells: left_edge[..3], price: 12 }
  expect till.take_offer(edit game) == :sold and game.spent() == 13 + 12
  expect Offer.of(game) == rest and game.is_certain() == (rest is none)
}

test "with three colors, the offer stops short only after two fines that its cells can't tell apart" {
  (second_guess, count): (List<Color>, Int) = each(([2, 0], 1), ([0, 0], 2))
  var game = second_try(:three, [0, 1], [Cell(1, 0), Cell(0, 0)])
  for guess in [[1, 1], second_guess] {
    pencil_top(edit game, guess)
    expect game.name_top_row() == :wrong
  }

  expect Offer.of(game)?.cells.size == count
}

type Move = buy(place: u8) | guess(pick: u8) | take_offer
type Moves = List<Move> where it.size <= 8
type Places = List<u8> where it.size <= 6

fn as_colors(row: [Int]) -> List<Color> { row.map(color => Color(color)) }

test "the offer is the referee's, and is sold as if by hand" (
  wheel: Wheel,
  answer: u8,
  places: Places,
  moves: Moves,
) {
  set_time_limit(2m)
  width = if wheel == :two { 4 } else { 3 }
  all = plain_cells(width)
  top = List<Color>.filled_by(width, at => Int(answer) / wheel.size.pow(at) % wheel.size)
  well_bought = places.map(place => all[Int(place) % all.size])
  var game = second_try(wheel, top, well_bought)
  var referee = Referee { ..Referee(game.puzzle), well_bought }
  for move in moves + [:take_offer] {
    offered = referee.offer()
    price = offered.sum(cell => referee.prices[cell])
    expect Offer.of(game)
      == if offered.is_empty() { none } else { some(Offer { cells: offered, price }) }
    match move {
      :buy(place) => {
        _ = game.buy(all[Int(place) % all.size], pays_anyway: true)
        _ = referee.buy(all[Int(place) % all.size], true)
      }
      :guess(pick) => {
        wrong = referee.rows().filter(row => referee.is_left(row) and row != referee.top)
        if wrong.is_empty() { continue }
        guess = wrong[Int(pick) % wrong.size]
        pencil_top(edit game, as_colors(guess))
        for column, color in guess { referee.pencil(Cell(0, column), color) }
        expect game.name_top_row() == :wrong and referee.name_top_row() == :fined
      }
      :take_offer => {
        var by_hand = copy game
        for cell in offered {
          expect referee.buy(cell, false) == :sold and till.uncover(edit by_hand, cell) == :sold
        }

        _ = till.take_offer(edit game)
        expect game == by_hand and game.spent() == referee.spent
      }
    }
  }
}
