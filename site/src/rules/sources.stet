// Every cell's color can be written as a mix of the colors of a few source cells. At first the
// sources are the top row. Uncovering a cell swaps it in for a source that's still unknown, which
// is one step of Gaussian elimination.
import ./cells { Cell, Width }
import ./mixes { exchange_explains, explain_all, is_exchange, is_top_row, mix, top_row_explains }
import ./triangle { Triangle }
import ./wheel { Wheel }

// `shares.at(other)` says how many times this source's color counts toward another cell's.
pub data Source { cell: Cell, is_known: Bool, shares: Triangle }

pub fn top_row(wheel: Wheel, width: Width) -> List<Source> {
  claim explain_all(result, wheel, width)
  claim every source in result { not source.is_known }

  sources = List.filled_by(width, column => {
    Source {
      cell: Cell(0, column),
      is_known: false,
      shares: Triangle.from_one(wheel, width, column),
    }
  })

  prove every hidden: Triangle {
    every cell: Cell {
      if hidden.has_shape(wheel, width) and cell.fits(width) {
        mix(sources, sources.size, hidden, cell) == hidden.at(cell)
      }
    }
  } by {
    top_row_explains(sources, hidden, cell)
  }

  sources
}

// Makes `cell` a known source, and takes its part out of all the other sources' shares. `unit` has
// to be 1 at that cell for this to leave them none there.
pub fn with_known(sources: [Source], cell: Cell, unit: Triangle) -> List<Source> {
  proved require explain_all(sources, unit.wheel, unit.width) and cell.fits(unit.width)
  claim explain_all(result, unit.wheel, unit.width)
  claim is_exchange(result, sources, cell, unit)
  claim result.count(source => source.is_known) == sources.count(source => source.is_known) + 1

  var after = sources.map(source => {
    times = unit.wheel.negate(source.shares.at(cell))
    Source { ..source, shares: source.shares.plus(times, unit) }
  })

  after.push(Source { cell, is_known: true, shares: unit })

  prove every hidden: Triangle {
    every other: Cell {
      if hidden.has_shape(unit.wheel, unit.width) and other.fits(unit.width) {
        mix(after, after.size, hidden, other) == hidden.at(other)
      }
    }
  } by {
    exchange_explains(after, sources, cell, unit, hidden, other)
  }

  after
}
