// Where a try's coins went. It compares the player's cells with the best set, which is the cheapest
// set that's closest to theirs.
import ./cells { Cell }
import ./game { Game }
import ./knowledge { Knowledge }
import ./puzzle { cheapest_set, determines_top_row }

pub type Kind = well_bought | needless | missed

pub type Account {
  best: Knowledge,
  pub readonly bought: List<Cell>,
  pub readonly needless: List<Cell>,
  pub readonly missed: List<Cell>,
}
  claim @needless == @bought.filter(cell => not @best.seen.has(cell))
  claim @missed == @best.seen.filter(cell => not @bought.has(cell))

pub fn Account.of(game: Game) -> Account? {
  spec puzzle = game.puzzle
  claim (result is none) == not (game.is_won or game.has_given_up)
  claim if result is some(account) {
    account.bought == game.bought()
      and determines_top_row(puzzle.hidden, account.best.seen)
      and puzzle.prices.total(account.best.seen) == puzzle.target_price
  }

  claim if result is some(account) {
    puzzle.target_price
        + puzzle.prices.total(account.needless)
        + game.fees()
        - puzzle.prices.total(account.missed)
      == game.spent()
  }

  if not game.is_over() { return none }
  best = best_set(game)
  Account {
    bought: game.bought(),
    needless: game.bought().filter(cell => not best.seen.has(cell)),
    missed: best.seen.filter(cell => not game.bought().has(cell)),
    best,
  }
}

// Whether the player's cells are all in the best set. This doesn't wait for the try to end, and so
// doesn't say which isn't.
internal fn is_all_well_bought(game: Game) -> Bool {
  best = best_set(game)
  game.bought().all(cell => best.seen.has(cell))
}

// The sort is stable, so at one price the player's cells come first, in the order bought. Each
// comes up again among the rest, by when it follows.
fn best_set(game: Game) -> Knowledge {
  prices = game.puzzle.prices
  offered = (game.bought() + prices.cheapest_first()).sorted_by(cell => prices.of(cell))
  cheapest_set(game.puzzle.hidden, prices, offered)
}

pub fn Account.kind_of(self, cell: Cell) -> Kind? {
  if @needless.has(cell) { return :needless }
  if @missed.has(cell) { return :missed }
  if @bought.has(cell) { :well_bought } else { none }
}

// The cells of the best set from which a needless one follows. Any other cell has none.
pub fn Account.grounds_of(self, cell: Cell) -> List<Cell> {
  if @needless.has(cell) { @best.recipe(cell).map(part => part.cell) } else { [] }
}
