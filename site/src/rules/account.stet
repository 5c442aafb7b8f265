// Where a try's coins went. It compares the player's cells with the best set, which is the cheapest
// set that's closest to theirs.
import ./cells { Cell }
import ./game { Game }
import ./knowledge { Knowledge }
import ./prices { Prices }
import ./puzzle { cheapest_set, determines_top_row }

pub type Kind = well_bought | needless | missed

pub type Account {
  best: Knowledge,
  pub readonly bought: List<Cell>,
  pub readonly needless: List<Cell>,
  pub readonly missed: List<Cell>,
}
  claim @needless == @bought.filter(cell => not @best.seen.has(cell))
  claim @missed == @best.seen.filter(cell => not @bought.has(cell))

pub fn Account.of(game: Game) -> Account? {
  spec puzzle = game.puzzle
  claim (result is none) == not (game.is_won or game.has_given_up)
  claim if result is some(account) {
    account.bought == game.bought()
      and account.best.seen.all(cell => puzzle.prices.sells(cell))
      and determines_top_row(puzzle.hidden, account.best.seen)
      and puzzle.prices.total(account.best.seen) == puzzle.target_price
  }

  claim if result is some(account) {
    puzzle.target_price
        + puzzle.prices.total(account.needless)
        + game.fines()
        - puzzle.prices.total(account.missed)
      == game.spent()
  }

  if not game.is_over() { return none }
  best = best_set(game)
  proof shared_cells_cancel(game.bought(), best.seen, game.puzzle.prices)
  Account {
    bought: game.bought(),
    needless: game.bought().filter(cell => not best.seen.has(cell)),
    missed: best.seen.filter(cell => not game.bought().has(cell)),
    best,
  }
}

// Whether the player's cells are all in the best set. This doesn't wait for the try to end, and so
// doesn't say which isn't.
internal fn is_all_well_bought(game: Game) -> Bool {
  best = best_set(game)
  game.bought().all(cell => best.seen.has(cell))
}

// The sort is stable, so at one price the player's cells come first, in the order bought. Each
// comes up again among the rest, by when it follows.
fn best_set(game: Game) -> Knowledge {
  prices = game.puzzle.prices
  offered = (game.bought() + prices.cheapest_first()).sorted_by(cell => prices.of(cell))
  cheapest_set(game.puzzle.hidden, prices, offered)
}

pub fn Account.kind_of(self, cell: Cell) -> Kind? {
  claim result == match (@bought.has(cell), @best.seen.has(cell)) {
    (true, true) => some(Kind.well_bought)
    (true, false) => some(Kind.needless)
    (false, true) => some(Kind.missed)
    (false, false) => none
  }

  if @needless.has(cell) { return :needless }
  if @missed.has(cell) { return :missed }
  if @bought.has(cell) { :well_bought } else { none }
}

// The cells of the best set from which a needless one follows. Any other cell has none.
pub fn Account.grounds_of(self, cell: Cell) -> List<Cell> {
  claim every ground in result { @best.seen.has(ground) }

  if @needless.has(cell) { @best.recipe(cell).map(part => part.cell) } else { [] }
}

// The cells that are in both lists cost the same in each.
proof fn shared_cells_cancel(a: [Cell], b: [Cell], prices: Prices) {
  require a.all_distinct(cell => cell) and b.all_distinct(cell => cell)
  claim a.sum(cell => prices.of(cell))
      - a.filter(cell => not b.has(cell)).sum(cell => prices.of(cell))
    == b.sum(cell => prices.of(cell))
      - b.filter(cell => not a.has(cell)).sum(cell => prices.of(cell))

  price_splits(a, b, prices)
  price_splits(b, a, prices)
  same_cells_same_price(a.filter(cell => b.has(cell)), b.filter(cell => a.has(cell)), prices)
}

proof fn price_splits(a: [Cell], b: [Cell], prices: Prices) {
  claim a.sum(cell => prices.of(cell))
    == a.filter(cell => b.has(cell)).sum(cell => prices.of(cell))
      + a.filter(cell => not b.has(cell)).sum(cell => prices.of(cell))
  decreases a.size

  if a.size > 0 { price_splits(a[1..], b, prices) }
}

proof fn same_cells_same_price(a: [Cell], b: [Cell], prices: Prices) {
  require a.all_distinct(cell => cell) and b.all_distinct(cell => cell)
  require (every cell in a { b.has(cell) }) and (every cell in b { a.has(cell) })
  claim a.sum(cell => prices.of(cell)) == b.sum(cell => prices.of(cell))
  decreases a.size

  if a.size > 0 {
    at = b.find(a[0]) else return
    same_cells_same_price(a[1..], b.without(at), prices)
  }
}
