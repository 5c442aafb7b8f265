// A plain model of a whole game, written from README.md. The tests of the rules and of the page
// both play against it.
import ./cells { Cell }
import ./plain { plain_cells, plain_color, plain_rank }
import ./puzzle { Puzzle }

pub data Referee {
  colors: Int,
  top: List<Int>,
  prices: Map<Cell, Int>,
  target: Int,
  bought: List<Cell> = [],
  marks: Map<Cell, Int> = Map(),
  fined: List<List<Int>> = [],
  spent: Int = 0,
  has_used_hints: Bool = false,
  is_won: Bool = false,
  has_given_up: Bool = false,
  was_warned: Bool = false,
  earlier_stars: List<Int> = [],
  well_bought: List<Cell> = [],
}

// All that it takes from the real code is what was dealt.
pub fn Referee.new(puzzle: Puzzle) -> Referee {
  for_sale = plain_cells(puzzle.hidden.width).filter(cell => puzzle.prices.sells(cell))
  Referee {
    colors: puzzle.hidden.wheel.size,
    top: puzzle.hidden.top().map(color => Int(color)),
    prices: Map.of(for_sale, cell => (cell, puzzle.prices.of(cell))),
    target: puzzle.target_price,
  }
}

pub fn Referee.cells(self) -> List<Cell> { plain_cells(@top.size) }
pub fn Referee.color(self, cell: Cell) -> Int { plain_color(@top, @colors, cell) }
pub fn Referee.is_over(self) -> Bool { @is_won or @has_given_up }
pub fn Referee.is_covered(self, cell: Cell) -> Bool { not @is_over() and not @bought.has(cell) }

pub fn Referee.shown(self, cell: Cell) -> Int? {
  if @is_covered(cell) { @marks.get(cell) } else { @color(cell) }
}

pub fn Referee.cells_needed(self) -> Int { @top.size - plain_rank(@bought, @colors, @top.size) }

fn Referee.fits(self, row: [Int]) -> Bool {
  @bought.all(cell => plain_color(row, @colors, cell) == @color(cell))
}

pub fn Referee.fined_that_fit(self) -> Int { @fined.count(row => @fits(row)) }
pub fn Referee.rows_left(self) -> Int { @colors.pow(@cells_needed()) - @fined_that_fit() }

pub fn Referee.follows(self, cell: Cell) -> Bool { @rows_left() == 1 or @gives(@bought, cell) }

pub type Outcome = sold | warned | refused | unfinished | contradicts | fined | tried | won

pub fn Referee.buy(edit self, cell: Cell, pays_anyway: Bool) -> Outcome {
  price = @prices.get(cell) else return :refused
  if not @is_covered(cell) { return :refused }
  if @follows(cell) and not pays_anyway {
    @was_warned = true
    return :warned
  }

  @bought.push(cell)
  @spent += price
  _ = @marks.swap_remove(cell)
  :sold
}

pub fn Referee.pencil(edit self, cell: Cell, color: Int?) {
  if not @is_covered(cell) { return }
  if color is none { _ = @marks.swap_remove(cell) }
  if color is some(chosen) and chosen < @colors { @marks[cell] = chosen }
}

pub fn Referee.give_up(edit self) {
  if not @is_won { @has_given_up = true }
}

pub fn Referee.name_top_row(edit self) -> Outcome {
  if @has_given_up { return :refused }
  var row = List<Int>()
  for column in 0..@top.size { row.push(@shown(Cell(0, column)) else return :unfinished) }
  if row == @top {
    @is_won = true
    return :won
  }

  if not @fits(row) { return :contradicts }
  if @fined.has(row) { return :tried }
  @fined.push(row)
  @spent += 3 * @top.size + 1
  :fined
}

// From the cheapest up, it keeps each cell that doesn't follow from those kept. At one price the
// player's cells come first, in the order bought, and then the others from left to right.
pub fn Referee.best_set(self) -> List<Cell> {
  var kept = List<Cell>()
  for price in 1..=3 * @top.size {
    for cell in @bought + @cells().filter(other => not @bought.has(other)) {
      if @prices.get(cell) == price and not @gives(kept, cell) { kept.push(cell) }
    }
  }

  kept
}

pub fn Referee.gives(self, seen: [Cell], cell: Cell) -> Bool {
  plain_rank(seen + [cell], @colors, @top.size) == plain_rank(seen, @colors, @top.size)
}

pub fn Referee.stars(self) -> Int {
  if not @is_won { return 0 }
  if @rows_left() > 1 or 4 * @spent > 5 * @target { return 1 }
  if @spent == @target and not @has_used_hints { 3 } else { 2 }
}

pub fn Referee.earns_crown(self) -> Bool {
  @stars() == 3 and @earlier_stars.is_empty() and not @was_warned
}

pub fn Referee.try_again(edit self, puzzle: Puzzle) {
  best = @best_set()
  well_bought = @bought.filter(cell => best.has(cell))
  self = Referee { ..Referee(puzzle), earlier_stars: @earlier_stars + [@stars()], well_bought }
}

// Every top row that there is, so this is only for narrow boards.
pub fn Referee.rows(self) -> List<List<Int>> {
  List.filled_by(@colors.pow(@top.size), number => {
    List.filled_by(@top.size, column => number / @colors.pow(column) % @colors)
  })
}

pub fn Referee.is_left(self, row: [Int]) -> Bool { @fits(row) and not @fined.has(row) }

// The last try's good cells, but for any that would bring a warning under some row that's left.
pub fn Referee.offer(self) -> List<Cell> {
  // With too few fines to rule out all but one color of a cell, warnings don't depend on the row.
  tops: List<List<Int>> = if @fined.size < @colors - 1 {
    [@top]
  } else {
    @rows().filter(row => @is_left(row))
  }

  var taken = List<Cell>()
  for cell in @well_bought {
    if @is_covered(cell)
        and not tops.any(top => Referee { ..self, top, bought: @bought + taken }.follows(cell)) {
      taken.push(cell)
    }
  }

  taken
}

// There are few of these, so that a game often names the same row again.
pub type Guess = right | first_off | last_off | all_off | alternating

pub fn Referee.row_for(self, guess: Guess) -> List<Int> {
  List.filled_by(@top.size, column => {
    // With neighbors off in opposite ways, every cell below the top row still comes out right.
    off = match guess {
      :right => 0
      :first_off => Int(column == 0)
      :last_off => Int(column == @top.size - 1)
      :all_off => 1
      :alternating => if column % 2 == 0 { 1 } else { @colors - 1 }
    }

    (@top[column] + off) % @colors
  })
}
