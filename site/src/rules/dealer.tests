import ./levels { Number }

test "every deal can be solved at its target with sums of two cells" (
  level: Level,
  number: Number,
) {
  puzzle = deal(PuzzleId { level, number })
  expect puzzle.hidden.wheel == level.wheel and puzzle.hidden.width == level.width
  expect is_worth_playing(puzzle, level)
  expect puzzle.target_cells.size == level.width
}

fn describe(level: Level, number: Number) -> Text {
  puzzle = deal(PuzzleId { level, number })
  top = puzzle.hidden.top().map(color => "{color}").join("")
  "{top} for {puzzle.target_price}, with {puzzle.prices.cheapest_first().size} on sale"
}

test "an id keeps its puzzle, so that saved games and links stay good" {
  expect Level.all.map(level => describe(level, 1)) == [
    "1110 for 27, with 10 on sale",
    "02201 for 37, with 15 on sale",
    "22340 for 37, with 15 on sale",
    "0011000 for 89, with 18 on sale",
    "1120101 for 85, with 18 on sale",
    "41011010 for 106, with 22 on sale",
    "11100110110 for 213, with 27 on sale",
    "0211100022 for 185, with 35 on sale",
    "2424213101 for 170, with 34 on sale",
  ]
  expect describe(:rose, 2) == "0010041301 for 180, with 29 on sale"
}
