// What one press would uncover, of the cells that were well bought in the try before.
import ./cells { Cell }
import ./counts { fits, rows_that_fit }
import ./game { Game }
import ./knowledge { Knowledge, is_settled, leaves_open, look_alike }
import ./triangle { Triangle, top_row_fixes_the_rest }
import ./wheel { Color, Wheel }

pub data Offer { cells: List<Cell>, price: Int }

pub fn Offer.of(game: Game) -> Offer? {
  spec hidden = game.puzzle.hidden
  claim if result is some(offer) {
    game.retry is some(retry)
      and not offer.cells.is_empty()
      and offer.price == game.puzzle.prices.total(offer.cells)
      and (every cell in offer.cells { retry.well_bought.has(cell) and game.can_buy(cell) })
      and every at, cell in offer.cells {
        is_news(cell, game.wrong_answers, hidden, game.bought() + offer.cells[..at])
      }
  }

  // Unless there's been a fine, a good cell is left out only if it follows once the offer is taken.
  claim if game.retry is some(retry) and game.wrong_answers.is_empty() {
    every cell in retry.well_bought {
      if game.can_buy(cell) {
        is_settled(
          hidden,
          game.bought() + if result is some(offer) { offer.cells } else { [] },
          cell,
        )
      }
    }
  }

  retry = try game.retry
  if game.is_over() { return none }

  prices = game.puzzle.prices
  wanted = retry.well_bought.filter(cell => prices.sells(cell))
  chosen = choose(wanted, game.knowledge, game.fined_rows_that_fit())
  if chosen.is_empty() { none } else { Offer { price: prices.total(chosen), cells: chosen } }
}

// Two games that look alike to the player have the same offer, whatever their covered cells hold.
pub proof fn an_offer_tells_no_color(game: Game, twin: Game) {
  require identical(game.puzzle.prices, twin.puzzle.prices) and identical(game.retry, twin.retry)
  require identical(game.knowledge, twin.knowledge) and game.wrong_answers == twin.wrong_answers
  require game.is_over() == twin.is_over()
  require look_alike(game.puzzle.hidden, twin.puzzle.hidden, game.bought())
  claim Offer.of(game) == Offer.of(twin)
}

// This cell doesn't follow from those that are seen, and more than one row is left.
pub spec fn is_news(cell: Cell, fined: [List<Color>], hidden: Triangle, seen: [Cell]) -> Bool {
  cell.fits(hidden.width)
    and not is_settled(hidden, seen, cell)
    and rows_that_fit(hidden, seen).size != fined.count(row => fits(row, hidden, seen)) + 1
}

// Takes each cell in turn, unless it might bring a warning by then. It isn't given the game, since
// trying the purchases would let the offer depend on the colors that they uncover.
fn choose(wanted: [Cell], start: Knowledge, fined: [List<Color>]) -> List<Cell> {
  proved require every cell in wanted { cell.fits(start.width) }
  proved require are_whole(fined, start)
  claim every cell in result { wanted.has(cell) }
  claim every hidden: Triangle {
    if hidden.has_shape(start.wheel, start.width) {
      every at, cell in result { is_news(cell, fined, hidden, start.seen + result[..at]) }
    }
  }

  claim every hidden: Triangle {
    if hidden.has_shape(start.wheel, start.width) and fined.is_empty() {
      every cell in wanted { is_settled(hidden, start.seen + result, cell) }
    }
  }

  var known = copy start, chosen = List<Cell>()
  for done, cell in wanted {
    invariant known.seen == start.seen + chosen and every taken in chosen { wanted.has(taken) }
    invariant every hidden: Triangle {
      if hidden.has_shape(start.wheel, start.width) {
        every at, taken in chosen { is_news(taken, fined, hidden, start.seen + chosen[..at]) }
      }
    }

    invariant every hidden: Triangle {
      if hidden.has_shape(start.wheel, start.width) and fined.is_empty() {
        every passed in wanted[..done] { is_settled(hidden, known.seen, passed) }
      }
    }

    if not known.settles(cell) and not may_be_certain(known, fined) {
      prove every hidden: Triangle {
        if hidden.has_shape(start.wheel, start.width) { is_news(cell, fined, hidden, known.seen) }
      } by {
        two_rows_fit(hidden, known.seen, cell)
      }

      known.see(cell)
      chosen.push(cell)
    }
  }

  chosen
}

// Whether the cells that are seen could have colors for which fines leave just one row. The same
// number of rows fit whatever those are, so that's when all but one of that many have been fined.
fn may_be_certain(known: Knowledge, fined: [List<Color>]) -> Bool {
  proved require are_whole(fined, known)
  claim if result { not fined.is_empty() }
  claim every hidden: Triangle {
    spec fined_that_fit = fined.count(row => fits(row, hidden, known.seen))
    if hidden.has_shape(known.wheel, known.width) and fined_that_fit > 0 and not result {
      rows_that_fit(hidden, known.seen).size != fined_that_fit + 1
    }
  }

  fitting = known.wheel.size.checked_pow(known.cells_needed())
  colorings = fined.map(row => colors_under(row, known.wheel, known.seen))
  prove every hidden: Triangle {
    if hidden.has_shape(known.wheel, known.width) {
      spec count = fined.count(row => fits(row, hidden, known.seen))
      count == 0 or any one in colorings { colorings.count(other => other == one) == count }
    }
  } by {
    true_colors = known.seen.map(cell => hidden.at(cell))
    prove every at, row in fined {
      fits(row, hidden, known.seen) == (colorings[at] == true_colors)
    }

    count = fined.count(row => fits(row, hidden, known.seen))
    prove count == 0 or colorings.has(true_colors)
  }

  colorings.any(one => fitting == colorings.count(other => other == one) + 1)
}

// The colors that these cells would have, if this were the top row.
pub fn colors_under(row: [Color], wheel: Wheel, seen: [Cell]) -> List<Color> {
  claim every hidden: Triangle {
    if hidden.has_shape(wheel, row.size) and every cell in seen { cell.fits(hidden.width) } {
      fits(row, hidden, seen) == (result == seen.map(cell => hidden.at(cell)))
    }
  }

  grown = Triangle(wheel, row)
  seen.map(cell => grown.at(cell))
}

spec fn are_whole(rows: [List<Color>], known: Knowledge) -> Bool {
  every row in rows {
    row.size == known.width and every color in row { color < known.wheel.size }
  }
}

proof fn two_rows_fit(hidden: Triangle, seen: [Cell], cell: Cell) {
  require cell.fits(hidden.width) and not is_settled(hidden, seen, cell)
  claim rows_that_fit(hidden, seen).size > 1

  prove every other: Triangle {
    if look_alike(hidden, other, seen) { rows_that_fit(hidden, seen).has(other.top()) }
  } by {
    top_row_fixes_the_rest(other)
  }

  top_row_fixes_the_rest(hidden)
}
