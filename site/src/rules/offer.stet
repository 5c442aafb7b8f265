// What one press would uncover, of the cells that were well bought in the try before.
import ./cells { Cell }
import ./game { Game }
import ./knowledge { Knowledge }
import ./triangle { Triangle }
import ./wheel { Color, Wheel }

pub data Offer { cells: List<Cell>, price: Int }

pub fn Offer.of(game: Game) -> Offer? {
  retry = try game.retry
  if game.is_over() { return none }

  prices = game.puzzle.prices
  wanted = retry.well_bought.filter(cell => prices.sells(cell))
  chosen = choose(wanted, game.knowledge, fined_rows_that_fit(game))
  if chosen.is_empty() { none } else { Offer { price: prices.total(chosen), cells: chosen } }
}

fn fined_rows_that_fit(game: Game) -> List<List<Color>> {
  shown = game.bought().map(cell => game.shown(cell) else panic("a bought cell shows its color"))
  game.wrong_answers.filter(row => colors_under(row, game.wheel(), game.bought()) == shown)
}

// Takes each cell in turn, unless it might bring a warning by then. It isn't given the game, since
// trying the purchases would let the offer depend on the colors that they uncover.
fn choose(wanted: [Cell], take known: Knowledge, fined: [List<Color>]) -> List<Cell> {
  var chosen = List<Cell>()
  for cell in wanted {
    if may_be_certain(known, fined) { break }
    if not known.settles(cell) {
      known.see(cell)
      chosen.push(cell)
    }
  }

  chosen
}

// Whether the cells that are seen could have colors which leave just one row. The same number of
// rows fit whatever they are, so that's when all but one of that many have been fined.
fn may_be_certain(known: Knowledge, fined: [List<Color>]) -> Bool {
  fitting = known.wheel.size.checked_pow(known.cells_needed())
  colorings = fined.map(row => colors_under(row, known.wheel, known.seen))
  fitting == 1 or colorings.any(one => fitting == colorings.count(other => other == one) + 1)
}

// The colors that these cells would have, if this were the top row.
pub fn colors_under(row: [Color], wheel: Wheel, seen: [Cell]) -> List<Color> {
  grown = Triangle(wheel, row)
  seen.map(cell => grown.at(cell))
}
