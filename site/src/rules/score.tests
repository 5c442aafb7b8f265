import ./cells { Cell }
import ./samples { left_edge, pencil_top, small_game }

fn grade_on_winning(take game: Game) -> Grade? {
  pencil_top(edit game, [2, 2, 1, 0])
  _ = game.name_top_row()
  grade(game)
}

test "the target is 22, so two stars go up to 27" {
  expect close_price(small_game()) == 27
  expect grade(small_game(bought: left_edge)) is none
  expect grade_on_winning(small_game(bought: left_edge)) == :perfect
  expect grade_on_winning(small_game(bought: [
    Cell(3, 0), Cell(2, 0), Cell(2, 1), Cell(1, 0), Cell(0, 0),
  ])) == :close
  expect grade_on_winning(small_game(bought: [
    Cell(3, 0), Cell(2, 0), Cell(1, 1), Cell(1, 0), Cell(0, 0),
  ])) == :costly
  expect grade_on_winning(small_game(bought: [Cell(3, 0)])) == :lucky
}

test "a hint costs the third star" {
  var game = small_game(bought: left_edge)
  game.note_hint()
  expect grade_on_winning(game) == :helped
}

test "a fine counts against the stars, though the cells were the target's" {
  var game = small_game()
  pencil_top(edit game, [0, 0, 0, 0])
  expect game.name_top_row() == :wrong
  for cell in left_edge { _ = game.buy(cell) }
  expect grade_on_winning(game) == :costly
}
