// A game as the browser keeps it. That's only the player's moves, and never a hidden color.
import json { Json }
import ./cells { Cell }
import ./game { Game, is_whole_row }
import ./knowledge { look_alike }
import ./triangle { Triangle }
import ./puzzle { Puzzle }
import ./tries { Retry }
import ./wheel { Color }

pub data Mark { cell: Cell, color: Color }
pub Mark is Json

pub data SavedGame {
  retry: Retry? = none,
  bought: List<Cell> = [],
  marks: List<Mark> = [],
  wrong_answers: List<List<Color>> = [],
  has_used_hints: Bool = false,
  // A save from before there were crowns doesn't say, so it can't earn one.
  is_unwarned: Bool = false,
  is_won: Bool = false,
  has_given_up: Bool = false,
}

pub SavedGame is Json

pub fn SavedGame.try_number(self) -> Int { @retry?.number else 1 }

// Drops any of the last try's cells that it can't have bought, which only damage puts in a save.
pub fn SavedGame.mended(self, puzzle: Puzzle) -> SavedGame {
  claim identical(result, SavedGame { ..self, retry: result.retry })
  claim result.retry?.number == @retry?.number
  claim result.retry?.best_stars == @retry?.best_stars
  claim result.retry?.has_crown == @retry?.has_crown

  retry = @retry else return self
  var well_bought = List<Cell>()
  for cell in retry.well_bought {
    if puzzle.prices.sells(cell) and not well_bought.has(cell) { well_bought.push(cell) }
  }

  SavedGame { ..self, retry: Retry { ..retry, well_bought } }
}

// The save has this game's moves, and no others.
pub fn SavedGame.records(self, game: Game) -> Bool {
  @retry == game.retry
    and @bought == game.bought()
    and @wrong_answers == game.wrong_answers
    and @has_used_hints == game.has_used_hints
    and @is_unwarned == game.is_unwarned
    and @is_won == game.is_won
    and @has_given_up == game.has_given_up
    and @has_marks_of(game)
}

fn SavedGame.has_marks_of(self, game: Game) -> Bool {
  @marks.all(mark => game.marks.get(mark.cell) == mark.color)
    and game.marks.all((cell, color) => @marks.has(Mark { cell, color }))
}

// These moves could have been made in this puzzle.
spec fn SavedGame.is_possible(self, puzzle: Puzzle) -> Bool {
  hidden = puzzle.hidden
  @bought.all_distinct(cell => cell)
    and (every cell in @bought { puzzle.prices.sells(cell) })
    and @wrong_answers.all_distinct(row => row)
    and (every row in @wrong_answers { is_whole_row(row, hidden) and row != hidden.top() })
    and (every mark in @marks {
      mark.cell.fits(hidden.width)
        and not @bought.has(mark.cell)
        and mark.color < hidden.wheel.size
        and every other in @marks { other.cell != mark.cell or other.color == mark.color }
    })
    and not (@is_won and @has_given_up)
    and (not @is_won or every column, color in hidden.top() {
      @bought.has(Cell(0, column)) or @marks.has(Mark { cell: Cell(0, column), color })
    })
}

// A reload changes nothing. It gives back no coins, forgives no hint or warning, and shows no new
// color.
pub proof fn a_game_resumes_as_it_was(game: Game) {
  spec resumed = SavedGame.of(game).resume(game.puzzle)
  claim resumed.bought() == game.bought() and resumed.spent() == game.spent()
  claim resumed.wrong_answers == game.wrong_answers and resumed.is_unwarned == game.is_unwarned
  claim resumed.has_used_hints == game.has_used_hints and resumed.is_won == game.is_won
  claim resumed.has_given_up == game.has_given_up and resumed.retry == game.retry
  claim every cell: Cell { resumed.marks.get(cell) == game.marks.get(cell) }
}

pub fn SavedGame.of(game: Game) -> SavedGame {
  claim result.records(game) and result.is_possible(game.puzzle)

  SavedGame {
    retry: game.retry,
    bought: game.bought(),
    marks: game.marks.map((cell, color) => Mark { cell, color }),
    wrong_answers: game.wrong_answers,
    has_used_hints: game.has_used_hints,
    is_unwarned: game.is_unwarned,
    is_won: game.is_won,
    has_given_up: game.has_given_up,
  }
}

// Plays the moves again, so that a save that's been tampered with can't break the game's rules.
pub fn SavedGame.resume(self, puzzle: Puzzle) -> Game {
  claim identical(result.puzzle, puzzle) and result.retry == @retry
  spec is_possible = @is_possible(puzzle)
  claim if is_possible { @records(result) }

  var game = Game(puzzle, retry: @retry, is_unwarned: @is_unwarned)

  // Fines go first, since a cell that was bought later may contradict a row and so waive its fine.
  @replay_fines(edit game)
  @replay_purchases(edit game)
  @replay_marks(edit game)
  if @has_used_hints { game.note_hint() }
  prove game.is_unwarned == @is_unwarned and not game.has_given_up
  if @has_given_up { game.give_up() }
  prove if is_possible and @is_won { game.answer() == puzzle.hidden.top() }
  if @is_won { _ = game.name_top_row() }
  game
}

fn SavedGame.replay_fines(self, edit game: Game) {
  proved require game.bought().is_empty() and game.wrong_answers.is_empty() and not game.is_over()

  spec is_possible = @is_possible(old game.puzzle)
  claim game.has_only_answered_since(old game)
  claim if is_possible {
    game.wrong_answers == @wrong_answers and game.marks.is_empty() and not game.is_won
  }

  for at, row in @wrong_answers {
    invariant game.has_only_answered_since(old game)
    invariant if is_possible {
      game.wrong_answers == @wrong_answers[..at] and not game.is_won
    }

    pencil_top_row(edit game, row)
    prove if is_possible { game.answer() == row }
    prove if is_possible {
      look_alike(game.puzzle.hidden, Triangle(game.wheel(), row), game.bought())
    }

    _ = game.name_top_row()
  }

  game.replace_marks(Map())
}

fn pencil_top_row(edit game: Game, row: [Color]) {
  proved require game.bought().is_empty()

  for done, cell in game.top_cells() {
    invariant game.has_only_penciled_since(old game)
    invariant if is_whole_row(row, game.puzzle.hidden) and not game.is_over() {
      every column in 0..done { game.marks.get(Cell(0, column)) == row[column] }
    }

    game.pencil(cell, row.get(cell.column))
  }
}

fn SavedGame.replay_purchases(self, edit game: Game) {
  proved require game.bought().is_empty()
  claim game.has_only_bought_since(old game)
  claim if @is_possible(game.puzzle) and not game.is_over() { game.bought() == @bought }

  for at, cell in @bought {
    invariant game.has_only_bought_since(old game)
    invariant if @is_possible(game.puzzle) and not game.is_over() { game.bought() == @bought[..at] }

    _ = game.buy(cell, pays_anyway: true)
  }
}

fn SavedGame.replay_marks(self, edit game: Game) {
  spec is_possible =
    @is_possible(old game.puzzle) and old game.bought() == @bought and not old game.is_over()
  claim game.has_only_penciled_since(old game)
  claim if is_possible and (old game).marks.is_empty() { @has_marks_of(game) }

  for at, mark in @marks {
    invariant game.has_only_penciled_since(old game)
    invariant if is_possible {
      every done in @marks[..at] { game.marks.get(done.cell) == done.color }
    }

    invariant every cell, color in game.marks {
      @marks.has(Mark { cell, color }) or (old game).marks.get(cell) == color
    }

    game.pencil(mark.cell, mark.color)
  }
}
