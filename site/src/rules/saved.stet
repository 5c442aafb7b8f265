// A game as the browser keeps it. That's only the player's moves, and never a hidden color.
import json { Json }
import ./cells { Cell }
import ./game { Game }
import ./puzzle { Puzzle }
import ./wheel { Color }

pub data Mark { cell: Cell, color: Color }
pub Mark is Json

pub data SavedGame {
  bought: List<Cell> = [],
  marks: List<Mark> = [],
  wrong_answers: List<List<Color>> = [],
  has_used_hints: Bool = false,
  is_won: Bool = false,
}

pub SavedGame is Json

pub fn SavedGame.of(game: Game) -> SavedGame {
  SavedGame {
    bought: game.bought(),
    marks: game.marks.map((cell, color) => Mark { cell, color }),
    wrong_answers: game.wrong_answers,
    has_used_hints: game.has_used_hints,
    is_won: game.is_won,
  }
}

// Plays the moves again, so that a save that's been tampered with can't break the game's rules.
pub fn SavedGame.resume(self, puzzle: Puzzle) -> Game {
  var game = Game(puzzle)

  // These go first, since a cell that was bought later may contradict one and so waive its fee.
  for row in @wrong_answers {
    for cell in game.top_cells() { game.pencil(cell, row.get(cell.column)) }
    _ = game.name_top_row()
  }

  game.replace_marks(Map())
  for cell in @bought { _ = game.buy(cell, is_warned: true) }
  for mark in @marks { game.pencil(mark.cell, mark.color) }
  if @has_used_hints { game.note_hint() }
  if @is_won { _ = game.name_top_row() }
  game
}
