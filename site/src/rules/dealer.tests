import codec
import sha256
import ./levels { Number }
import ./plain { plain_cells, plain_rank, plain_reaches }
import ./tries { LaterTry }

// Works as a player would, from the colors of the target's cells: wherever two cells of a sum are
// known, it pencils in the third. It gives the top row if it gets that far.
fn work_back(puzzle: Puzzle, reaches: [Int]) -> List<Int>? {
  (colors, width) = (puzzle.hidden.wheel.size, puzzle.hidden.width)
  var known = Map<Cell, Int>.of(puzzle.target_cells, cell => (cell, Int(puzzle.hidden.at(cell))))
  var size_before = 0
  while known.size > size_before {
    size_before = known.size
    for total in plain_cells(width) {
      for reach in reaches.filter(rows => rows <= total.row) {
        left = Cell(total.row - reach, total.column)
        right = Cell(total.row - reach, total.column + reach)
        match (known.get(left), known.get(right), known.get(total)) {
          (some(a), some(b), none) => known[total] = (a + b) % colors
          (some(a), none, some(sum)) => known[right] = (sum + colors - a) % colors
          (none, some(b), some(sum)) => known[left] = (sum + colors - b) % colors
          else => {}
        }
      }
    }
  }

  var top = List<Int>()
  for column in 0..width { top.push(try known.get(Cell(0, column))) }
  top
}

fn expect_a_good_deal(level: Level, number: Number) {
  puzzle = deal(PuzzleId { level, number })
  top = puzzle.hidden.top().map(color => Int(color))
  expect puzzle.hidden.wheel == level.wheel and puzzle.hidden.width == level.width
  expect Set.of(top).size > 1

  expect puzzle.target_cells.size == level.width
  expect plain_rank(puzzle.target_cells, level.wheel.size, level.width) == level.width
  expect puzzle.target_cells.count(cell => cell.row == 0) == 1
  expect work_back(puzzle, plain_reaches(level.wheel.size)) == top

  // From the fourth level on there are whole rows of stone, which only a leap gets past.
  for_sale = plain_cells(level.width).filter(cell => puzzle.prices.sells(cell))
  if Int(level) < 3 {
    expect for_sale == plain_cells(level.width) and work_back(puzzle, [1]) == top
  } else {
    expect Set.of(for_sale.map(cell => cell.row)).size <= level.width - level.stone_rows
    expect work_back(puzzle, [1]) is none
  }
}

test "every deal can be solved at its target with sums of two cells" (
  level: Level,
  number: Number,
) {
  expect_a_good_deal(level, number)
}

test "each level's first puzzles, and its last, can be solved at their targets with sums of two" {
  level = each(Level.all)
  for number in 1..=20 { expect_a_good_deal(level, number) }
  expect_a_good_deal(level, 999_999)
}

fn describe(level: Level, number: Number) -> Text {
  puzzle = deal(PuzzleId { level, number })
  top = puzzle.hidden.top().map(color => "{color}").join("")
  "{top} for {puzzle.target_price}, with {puzzle.prices.cheapest_first().size} on sale"
}

test "an id keeps its puzzle, so that saved games and links stay good" {
  expect Level.all.map(level => describe(level, 1)) == [
    "1110 for 27, with 10 on sale",
    "02201 for 37, with 15 on sale",
    "22340 for 37, with 15 on sale",
    "0011000 for 89, with 18 on sale",
    "1120101 for 85, with 18 on sale",
    "41011010 for 106, with 22 on sale",
    "11100110110 for 213, with 27 on sale",
    "0211100022 for 185, with 35 on sale",
    "2424213101 for 170, with 34 on sale",
  ]
  expect describe(:rose, 2) == "0010041301 for 180, with 29 on sale"
}

fn every_detail(level: Level, number: Number) -> Text {
  puzzle = deal(PuzzleId { level, number })
  plain_cells(level.width)
    .map(cell => {
      price = if puzzle.prices.sells(cell) { "{puzzle.prices.of(cell)}" } else { "stone" }
      "{puzzle.hidden.at(cell)} {price} {puzzle.target_cells.has(cell)};"
    })
    .join("")
}

// If this fails, people's saves and links would open different puzzles. Mend the dealer.
test "an id keeps every color, price, stone and target cell" {
  numbers = List.filled_by(30, at => at + 1) + [256, 1000, 65_536, 500_000, 999_999]
  digests = Level.all.map(level => {
    dealt = numbers.map(number => every_detail(level, number)).join("\n")
    codec.hex(sha256.sha256(dealt)[..4])
  })

  expect digests.join(" ")
    == "64bf66fd f38c195a 5ace44fd 4074cba4 18689bc7 c78d25b6 85e165cb 71a6bbe0 a119ec31"
}

test "a later try has the same prices, stones and target, and more than one color" (
  id: PuzzleId,
  try_number: LaterTry,
) {
  (first, later) = (deal(id), deal(id, try_number: try_number))
  expect later.prices == first.prices and later.target_price == first.target_price
  expect later.hidden.wheel == id.level.wheel and Set.of(later.hidden.top()).size > 1
}

fn top_of(level: Level, number: Number, try_number: Int) -> Text {
  deal(PuzzleId { level, number }, try_number: try_number).hidden
    .top()
    .map(color => "{color}")
    .join("")
}

// If this fails, people's saves would open with other colors. Mend the dealer.
test "a try keeps its top row" {
  expect [1, 2, 3, 4, 5, 1_000_000, Int.max_value()].map(number => top_of(:rose, 1, number)) == [
    "2424213101", "3021322141", "0044130014", "3302102143", "1314024104", "4030444214",
    "2343400443",
  ]
  expect Level.all.map(level => top_of(level, 1, 2)) == [
    "1011", "20120", "02134", "1100111", "2101200", "12003210", "00110110110", "2110020012",
    "3021322141",
  ]
}

// Spark has 14 top rows, so each of the 196 pairs should come up about 20 times.
test "one try's row tells nothing of the next's, which may be the same" {
  set_time_limit(2m)
  is_one_puzzle = each(true, false)
  var pairs = Map<(Text, Text), Int>()
  for at in 1..=196 * 20 {
    (number, earlier) = if is_one_puzzle { (1, at) } else { (at, 1) }
    pair = (top_of(:spark, number, earlier), top_of(:spark, number, earlier + 1))
    pairs.get_or_insert(pair, 0) += 1
  }

  expect pairs.size == 196 and pairs.all((_, count) => 5 <= count <= 40)
}
