// Whole games at every level, played against the referee.
import json
import ./cells { Cell }
import ./clashes
import ./dealer { deal }
import ./game { Game }
import ./levels { Level, PuzzleId }
import ./plain { plain_reaches }
import ./referee { Guess, Outcome, Referee }
import ./saved { SavedGame }
import ./score
import ./wheel { Color }

type Move =
  | buy(place: u8, pays_anyway: Bool)
  | buy_target(count: u8)
  | pencil(place: u8, color: Color?)
  | erase_all
  | guess(Guess)
  | name_top_row
  | hint
  | give_up
  | reload

fn buy(edit game: Game, edit referee: Referee, cell: Cell, pays_anyway: Bool) {
  outcome: Outcome = match game.buy(cell, pays_anyway: pays_anyway) {
    :sold => :sold
    :already_follows => :warned
    :not_for_sale => :refused
  }

  expect outcome == referee.buy(cell, pays_anyway)
}

fn pencil(edit game: Game, edit referee: Referee, cell: Cell, color: Color?) {
  game.pencil(cell, color)
  referee.pencil(cell, color.map(chosen => Int(chosen)))
}

fn name_top_row(edit game: Game, edit referee: Referee) {
  outcome: Outcome = match game.name_top_row() {
    :unfinished => :unfinished
    :contradicts(_, _) => :contradicts
    :wrong => :fined
    :wrong_again => :tried
    :right => :won
    :too_late => :refused
  }

  expect outcome == referee.name_top_row()
}

fn make_move(edit game: Game, edit referee: Referee, move: Move) {
  all = referee.cells()
  match move {
    :buy(place, pays_anyway) =>
      buy(edit game, edit referee, all[Int(place) % all.size], pays_anyway)
    :buy_target(count) => for cell in copy game.puzzle.target_cells[..min(
      Int(count),
      game.width(),
    )] {
      buy(edit game, edit referee, cell, false)
    }
    :pencil(place, color) => pencil(edit game, edit referee, all[Int(place) % all.size], color)
    :erase_all => {
      game.replace_marks(Map())
      for cell in all { referee.pencil(cell, none) }
    }
    :guess(guess) => {
      for column, color in referee.row_for(guess) {
        pencil(edit game, edit referee, Cell(0, column), Color(color))
      }

      name_top_row(edit game, edit referee)
    }
    :name_top_row => name_top_row(edit game, edit referee)
    :hint => {
      game.note_hint()
      if not referee.is_over() { referee.has_used_hints = true }
    }
    :give_up => {
      game.give_up()
      referee.give_up()
    }
    :reload => game = json.decode<SavedGame>(json.encode(SavedGame.of(game))).resume(game.puzzle)
  }
}

// The shortest of the sums that don't add up, each as its total and its reach.
fn shortest_broken_sums(referee: Referee) -> List<(Cell, Int)> {
  for reach in plain_reaches(referee.colors) {
    broken = referee.cells().filter(cell => {
      cell.row >= reach
        and referee.shown(Cell(cell.row - reach, cell.column)) is some(left)
        and referee.shown(Cell(cell.row - reach, cell.column + reach)) is some(right)
        and referee.shown(cell) is some(total)
        and (left + right) % referee.colors != total
    })

    if not broken.is_empty() { return broken.map(cell => (cell, reach)) }
  }

  []
}

fn play(id: PuzzleId, moves: [Move]) -> Referee {
  var game = Game(deal(id))
  var referee = Referee(game.puzzle)
  for move in moves {
    make_move(edit game, edit referee, move)
    for cell in referee.cells() {
      expect game.shown(cell).map(color => Int(color)) == referee.shown(cell)
    }

    expect game.spent() == referee.spent
    expect game.knowledge.cells_needed() == referee.cells_needed()
    expect game.is_guessing()
      == (referee.rows_left() > 1
        and referee.cells().all(cell => cell.row > 0 or referee.shown(cell) is not none))
    expect (score.grade(game)?.stars else 0) == referee.stars()
    expect clashes.find(game).map(sum => (sum.total, Int(sum.reach)))
      == shortest_broken_sums(referee)
  }

  referee
}

type Moves = List<Move> where it.size <= 30

test "a game goes as the referee says" (id: PuzzleId, moves: Moves) {
  set_time_limit(2m)
  _ = play(id, moves)
}

test "a game with several fines and reloads goes as the referee says, at every level" {
  level = each(Level.all)
  guesses: List<Move> = [:guess(:first_off), :guess(:last_off), :reload, :guess(:first_off)]
  moves = guesses + [:buy_target(3), :guess(:alternating), :reload] + guesses
  referee =
    play(PuzzleId { level, number: 1 }, moves + [:buy_target(99), :reload, :guess(:right), :reload])
  expect referee.fined.size == 3 and referee.stars() == 1
}
