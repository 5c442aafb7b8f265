// One try at a puzzle: buying cells, penciling others in, and naming the top row or giving up.
import ./cells { Cell, Width }
import ./counts { fits }
import ./fines { each_fine_takes_off_one, rows_not_in, the_last_row_is_the_true_one }
import ./knowledge { Knowledge, is_settled, leaves_open, look_alike }
import ./puzzle { Puzzle }
import ./triangle { Triangle, top_row_fixes_the_rest }
import ./tries { Retry, best_stars, has_crown }
import ./wheel { Color, Wheel }

pub type Marks = Map<Cell, Color>

pub type Game {
  pub readonly puzzle: Puzzle,
  pub readonly retry: Retry?,
  pub readonly knowledge: Knowledge,
  pub readonly marks: Marks = Map(),
  pub readonly wrong_answers: List<List<Color>> = [],
  pub readonly has_used_hints: Bool = false,
  pub readonly is_unwarned: Bool,
  pub readonly is_won: Bool = false,
  pub readonly has_given_up: Bool = false,
}
  claim not (@is_won and @has_given_up)
  claim @puzzle.hidden.has_shape(@knowledge.wheel, @knowledge.width)
  // No stone is ever uncovered, and no cell is paid for twice.
  claim every cell in @knowledge.seen { @puzzle.prices.sells(cell) }
  claim @knowledge.seen.all_distinct(cell => cell)
  claim every _, color in @marks { color < @knowledge.wheel.size }
  claim every cell, _ in @marks {
    cell.fits(@knowledge.width) and not @knowledge.seen.has(cell)
  }
  // Nobody is fined twice for one row, or ever for the right one.
  claim @wrong_answers.all_distinct(row => row) and not @wrong_answers.has(@puzzle.hidden.top())
  claim every row in @wrong_answers { is_whole_row(row, @puzzle.hidden) }
  // A winner's answer stays on the board, which is how a saved game shows that it was won.
  claim if @is_won {
    every column, color in @puzzle.hidden.top() {
      @knowledge.seen.has(Cell(0, column)) or @marks.get(Cell(0, column)) == color
    }
  }
  // No move changes the puzzle or the try, or takes back a purchase, a fine, a hint, a warning, a
  // win or giving up.
  claim every method {
    identical(@puzzle, old @puzzle)
      and @retry == old @retry
      and @bought().starts_with(old @bought())
      and @wrong_answers.starts_with(old @wrong_answers)
      and (@has_used_hints or not old @has_used_hints)
      and (old @is_unwarned or not @is_unwarned)
      and (@is_won or not old @is_won)
      and (@has_given_up or not old @has_given_up)
  }
  // Once the pattern is on show, no move does anything.
  claim every method {
    if old @is_won or old @has_given_up { identical(self, old self) }
  }
  // Only penciling writes a mark, so no other move can slip a hidden color in among them.
  claim every method except [pencil, replace_marks] {
    every cell, color in @marks { (old @marks).get(cell) == color }
  }

pub spec fn is_whole_row(row: [Color], hidden: Triangle) -> Bool {
  row.size == hidden.width and every color in row { color < hidden.wheel.size }
}

pub fn Game.new(take puzzle: Puzzle, retry: Retry? = none, is_unwarned: Bool = true) -> Game {
  claim identical(result.puzzle, puzzle) and result.retry == retry
  claim result.is_unwarned == is_unwarned
  claim result.bought().is_empty() and result.marks.is_empty() and result.wrong_answers.is_empty()
  claim result.spent() == 0 and not result.has_used_hints and not result.is_over()

  Game {
    knowledge: Knowledge(puzzle.hidden.wheel, puzzle.hidden.width),
    puzzle,
    retry,
    is_unwarned,
  }
}

pub fn Game.wheel(self) -> Wheel { @knowledge.wheel }
pub fn Game.width(self) -> Width { @knowledge.width }
pub fn Game.bought(self) -> [Cell] { @knowledge.seen }
pub fn Game.top_cells(self) -> List<Cell> { cells.in_row(0, @width()) }

pub fn Game.try_number(self) -> Int { @retry?.number else 1 }
pub fn Game.is_over(self) -> Bool { @is_won or @has_given_up }

pub fn Game.fines(self) -> Int { @wrong_answers.size * @puzzle.prices.fine() }
pub fn Game.spent(self) -> Int { @puzzle.prices.total(@bought()) + @fines() }

// The color that the player sees in a cell, whether it's the true one or their own pencil mark.
pub fn Game.shown(self, cell: Cell) -> Color? {
  require cell.fits(@width())
  claim if result is some(color) { color < @wheel().size }

  // Until the game is won or given up, nothing that's hidden shows unless it was bought.
  claim result
    == if @is_won or @has_given_up or @bought().has(cell) {
      some(@puzzle.hidden.at(cell))
    } else {
      @marks.get(cell)
    }

  if @is_uncovered(cell) { @puzzle.hidden.at(cell) } else { @marks.get(cell) }
}

pub fn Game.won_pattern(self) -> Triangle? {
  claim result == if @is_won { some(@puzzle.hidden) } else { none }

  if @is_won { @puzzle.hidden } else { none }
}

pub fn Game.is_uncovered(self, cell: Cell) -> Bool { @is_over() or @bought().has(cell) }

pub fn Game.can_buy(self, cell: Cell) -> Bool {
  @puzzle.prices.sells(cell) and not @is_uncovered(cell)
}

pub type Sale = sold | already_follows | not_for_sale

// A cell whose color already follows brings a warning, and is sold only to a player who pays
// anyway.
pub fn Game.buy(edit self, cell: Cell, pays_anyway: Bool = false) -> Sale {
  claim (result == :not_for_sale)
    == (@is_over() or not @puzzle.prices.sells(cell) or old @bought().has(cell))
  claim if result != :not_for_sale {
    (result == :already_follows) == (not pays_anyway and old @follows(cell))
  }

  claim if result == :sold {
    @bought() == old @bought() + [cell] and @spent() == old @spent() + @puzzle.prices.of(cell)
  } else if result == :already_follows {
    @is_only_warned_since(old self)
  } else {
    identical(self, old self)
  }

  claim result == :already_follows
    or identical(self, Game { ..old self, knowledge: @knowledge, marks: @marks })
  claim every other: Cell {
    other == cell or @marks.get(other) == (old @marks).get(other)
  }

  if not @can_buy(cell) { return :not_for_sale }
  if not pays_anyway and (@knowledge.settles(cell) or @is_certain()) {
    @is_unwarned = false
    return :already_follows
  }

  @knowledge.see(cell)
  _ = @marks.swap_remove(cell)
  :sold
}

// The warning is noted, and nothing else has changed.
pub spec fn Game.is_only_warned_since(self, before: Game) -> Bool {
  identical(self, Game { ..before, is_unwarned: false })
}

// Cells may have been uncovered, and lost their marks. Nothing else has changed.
pub spec fn Game.has_only_bought_since(self, before: Game) -> Bool {
  identical(self, Game { ..before, knowledge: @knowledge, marks: @marks }) and every cell: Cell {
    @bought().has(cell) or @marks.get(cell) == before.marks.get(cell)
  }
}

// Nothing but the marks has changed.
pub spec fn Game.has_only_penciled_since(self, before: Game) -> Bool {
  identical(self, Game { ..before, marks: @marks })
}

// Rows may have been penciled in and named. Nothing else has changed.
pub spec fn Game.has_only_answered_since(self, before: Game) -> Bool {
  identical(self, Game { ..before, marks: @marks, wrong_answers: @wrong_answers, is_won: @is_won })
}

// A mark has to be one of the puzzle's colors, on one of its covered cells.
spec fn Game.takes_mark(self, cell: Cell, color: Color) -> Bool {
  not @is_over() and cell.fits(@width()) and not @bought().has(cell) and color < @wheel().size
}

// Writes a pencil mark, or with none rubs it out. That's free, and nothing says if it's right.
pub fn Game.pencil(edit self, cell: Cell, color: Color?) {
  claim identical(self, Game { ..old self, marks: @marks })
  claim every other: Cell {
    other == cell or @marks.get(other) == (old @marks).get(other)
  }

  claim @marks.get(cell) == match color {
    some(chosen) if @takes_mark(cell, chosen) => color
    none if not @is_over() => none
    else => (old @marks).get(cell)
  }

  if not cell.fits(@width()) or @is_uncovered(cell) { return }
  match color {
    some(chosen) => if chosen < @wheel().size { @marks[cell] = chosen }
    none => _ = @marks.swap_remove(cell)
  }
}

pub fn Game.replace_marks(edit self, marks: Marks) {
  claim identical(self, Game { ..old self, marks: @marks })
  claim if @is_over() { identical(self, old self) }
  claim if not @is_over() {
    every cell, color in @marks { marks.get(cell) == color }
  }

  claim every cell, color in marks {
    if @takes_mark(cell, color) { @marks.get(cell) == color }
  }

  if @is_over() { return }
  @marks = Map()
  for cell, color in marks { @pencil(cell, color) }
}

pub fn Game.note_hint(edit self) {
  claim identical(self, Game { ..old self, has_used_hints: old @has_used_hints or not @is_over() })

  if not @is_over() { @has_used_hints = true }
}

pub fn Game.give_up(edit self) {
  claim identical(self, Game { ..old self, has_given_up: not @is_won })
  claim best_stars(self) == best_stars(old self) and has_crown(self) == has_crown(old self)

  @has_given_up = not @is_won
}

// The top row as the player has it, once it has no gaps.
pub fn Game.answer(self) -> List<Color>? {
  claim if result is some(row) {
    row.size == @width() and every color in row { color < @wheel().size }
  }

  claim if result is some(row) {
    every column, color in row { @shown(Cell(0, column)) == color }
  }

  claim (result is none) == any column in 0..@width() { @shown(Cell(0, column)) is none }

  var row = List<Color>()
  for column in 0..@width() { row.push(try @shown(Cell(0, column))) }

  row
}

pub type Verdict =
  | unfinished
  | contradicts(cell: Cell, would_be: Color)
  | wrong
  | wrong_again
  | right
  | too_late

// Whether the triangle that grows from this row has the true color in every cell that was bought.
spec fn Game.could_be(self, row: [Color]) -> Bool {
  any other: Triangle {
    other.top() == row and look_alike(@puzzle.hidden, other, @bought())
  }
}

// Only an answer that fits every uncovered cell risks the fine. Any other tells the player nothing
// that they couldn't have worked out, so it's turned down for free.
pub fn Game.name_top_row(edit self) -> Verdict {
  claim (result == :too_late) == @has_given_up
  claim (result == :right)
    == (not @has_given_up and old @answer() is some(row) and row == @puzzle.hidden.top())
  claim @is_won == (old @is_won or result == :right)
  claim identical(self, Game { ..old self, wrong_answers: @wrong_answers, is_won: @is_won })
  claim @spent() == old @spent() + if result == :wrong { @puzzle.prices.fine() } else { 0 }
  claim (result == :unfinished) == (@answer() is none)

  // The fine is for a wrong row that fits every uncovered cell, the first time that it's named.
  claim if old @answer() is some(row) {
    spec is_wrong_guess = row != @puzzle.hidden.top() and @could_be(row)
    spec was_fined = (old @wrong_answers).has(row)
    (result == :wrong) == (is_wrong_guess and not was_fined)
      and (result == :wrong_again) == (is_wrong_guess and was_fined)
      and @wrong_answers
        == if result == :wrong { old @wrong_answers + [row] } else { old @wrong_answers }
  }

  // A row that's turned down really does give that color to a bought cell, which has another.
  claim if result is :contradicts(cell, would_be) {
    @bought().has(cell) and would_be != @puzzle.hidden.at(cell) and every other: Triangle {
      if other.has_shape(@wheel(), @width()) and @answer() == other.top() {
        other.at(cell) == would_be
      }
    }
  }

  // A player who is certain can't be fined, however they slip.
  claim if old @has_one_row_left() { result != :wrong }

  if @has_given_up { return :too_late }
  row = @answer() else return :unfinished
  if row == @puzzle.hidden.top() {
    @is_won = true
    return :right
  }

  named = Triangle(@wheel(), row)
  proof top_row_fixes_the_rest(named)
  if @bought().first_where(cell => named.at(cell) != @puzzle.hidden.at(cell)) is some(cell) {
    return :contradicts(cell, named.at(cell))
  }

  // Unless this row has been fined, two were left, so the player can't have been certain.
  prove look_alike(@puzzle.hidden, named, @bought())
  if @wrong_answers.has(row) { return :wrong_again }
  @wrong_answers.push(row)
  :wrong
}

// A top row is left if it fits every uncovered cell and hasn't been fined. The true one always is.
pub spec fn Game.is_left(self, other: Triangle) -> Bool {
  look_alike(@puzzle.hidden, other, @bought()) and not @wrong_answers.has(other.top())
}

pub spec fn Game.has_one_row_left(self) -> Bool {
  every other: Triangle {
    if @is_left(other) { other.top() == @puzzle.hidden.top() }
  }
}

// The fined rows that no cell has ruled out since.
pub fn Game.fined_rows_that_fit(self) -> List<List<Color>> {
  claim result == @wrong_answers.filter(row => fits(row, @puzzle.hidden, @bought()))

  @wrong_answers.filter(row => {
    named = Triangle(@wheel(), row)
    @bought().all(cell => named.at(cell) == @puzzle.hidden.at(cell))
  })
}

pub fn Game.rows_left(self) -> Int {
  claim result == rows_not_in(@wrong_answers, @puzzle.hidden, @bought()).size

  proof unfold leaves_open(@wheel(), @width(), @bought(), @knowledge.cells_needed())
  proof each_fine_takes_off_one(@wrong_answers, @puzzle.hidden, @bought())
  @wheel().size.pow(@knowledge.cells_needed()) - @fined_rows_that_fit().size
}

// This asks whether `rows_left` is 1, even on a board so wide that the count wouldn't fit an Int.
pub fn Game.is_certain(self) -> Bool {
  claim result == @has_one_row_left()

  proof the_last_row_is_the_true_one(self)
  proof unfold leaves_open(@wheel(), @width(), @bought(), @knowledge.cells_needed())
  proof each_fine_takes_off_one(@wrong_answers, @puzzle.hidden, @bought())
  @wheel().size.checked_pow(@knowledge.cells_needed()) == @fined_rows_that_fit().size + 1
}

// A cell follows from the cells that were bought, or from there being just one row left.
pub spec fn Game.follows(self, cell: Cell) -> Bool {
  cell.fits(@width()) and (is_settled(@puzzle.hidden, @bought(), cell) or @has_one_row_left())
}

// Whether the player has a whole answer, though more than one row is left.
pub fn Game.is_guessing(self) -> Bool { @answer() is not none and not @is_certain() }
