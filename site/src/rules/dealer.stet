// Makes the puzzle that an id names. Saved games and shared links depend on what this deals, so
// a change to it has to leave every try of the old ids' puzzles as it was.
import random { Rng }
import ./cells { Cell }
import ./levels { Level, PuzzleId }
import ./prices { Markup, Prices }
import ./puzzle { Puzzle }
import ./sums
import ./triangle { Triangle }
import ./wheel { Color }

// Every id has been dealt, and none takes more than 89 draws.
const max_draws = 200
const loose_stone_chance = 0.2

pub fn deal(id: PuzzleId, try_number: Int = 1) -> Puzzle {
  first = deal_first(id)
  if try_number == 1 { return first }

  // Each later try draws from a stream of its own. No earlier row is left out, since that would
  // tell the player something.
  var seeds = random.stream(id.number, Int(id.level))
  var rng = random.stream(seeds.next(), try_number)
  first.with_hidden(hidden_triangle(id.level, edit rng))
}

fn deal_first(id: PuzzleId) -> Puzzle {
  var rng = random.stream(id.number, Int(id.level))
  hidden = hidden_triangle(id.level, edit rng)
  for _ in 0..max_draws {
    puzzle = Puzzle(
      hidden,
      Prices(
        id.level.width,
        markups: markups(id.level, edit rng),
        stones: stones(id.level, edit rng),
      ),
    )
    if is_worth_playing(puzzle, id.level) { return puzzle }
  }

  panic("a level’s stones leave room for a puzzle that’s worth playing")
}

// A top row of one color makes a dull pattern, so that's drawn again.
fn hidden_triangle(level: Level, edit rng: Rng) -> Triangle {
  loop {
    top = List<Color>.filled_by(level.width, _ => rng.below(level.wheel.size))
    if top.any(color => color != top[0]) { return Triangle(level.wheel, top) }
  }
}

fn markups(level: Level, edit rng: Rng) -> Map<Cell, Markup> {
  var drawn = Map<Cell, Markup>()
  for cell in cells.all(level.width) { drawn[cell] = rng.below(3) }
  drawn
}

// If every row had a cell for sale, one from each would always do. So it's whole rows of stone
// that make a player think. They come in bands as deep as a leap can cross, where there's room.
fn stones(level: Level, edit rng: Rng) -> List<Cell> {
  if level.stone_rows == 0 { return [] }

  var rows = Set<Int>()
  while rows.size < level.stone_rows {
    first = rng.between(1, level.width - 2)
    for row in first..min(first + level.wheel.size - 1, level.width - 1) {
      if rows.size < level.stone_rows { rows.add(row) }
    }
  }

  cells.all(level.width).filter(cell => rows.has(cell.row) or rng.chance(loose_stone_chance))
}

// Sums of two cells lead from the target's cells to the whole top row, of which it buys just one.
// Where there are stones, at least one of those sums has to be a leap.
fn is_worth_playing(puzzle: Puzzle, level: Level) -> Bool {
  all = sums.all(level.wheel, level.width)
  puzzle.target_cells.count(cell => cell.row == 0) == 1
    and lead_to_top(puzzle, all)
    and (level.stone_rows == 0 or not lead_to_top(puzzle, all.filter(sum => not sum.is_leap())))
}

fn lead_to_top(puzzle: Puzzle, usable: [sums.Sum]) -> Bool {
  reached = sums.reachable_from(puzzle.target_cells, usable)
  cells.in_row(0, puzzle.hidden.width).all(cell => reached.has(cell))
}
