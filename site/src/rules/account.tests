import ./dealer { deal }
import ./levels { PuzzleId }
import ./referee { Referee }
import ./samples { small_game }
import ./tries

fn account_on_giving_up(take game: Game) -> Account {
  expect Account.of(game) is none
  game.give_up()
  Account.of(game) else panic("a try that has ended has an account")
}

test "of three cells at one price, the first that was bought is the well bought one" {
  (first, second) = each((Cell(1, 2), Cell(1, 1)), (Cell(1, 1), Cell(1, 2)))
  account = account_on_giving_up(small_game(bought: [first, second]))
  expect account.kind_of(first) == :well_bought and account.kind_of(second) == :needless
  expect account.missed == [Cell(3, 0), Cell(2, 0), Cell(0, 0)]
  expect account.kind_of(Cell(0, 0)) == :missed and account.kind_of(Cell(1, 0)) is none
}

type Places = List<u8> where it.size <= 40

test "the account is the one that the referee draws up" (id: PuzzleId, places: Places) {
  set_time_limit(2m)
  var game = Game(deal(id)), referee = Referee(game.puzzle)
  for_sale = referee.prices.keys()
  for place in places {
    cell = for_sale[Int(place) % for_sale.size]
    _ = game.buy(cell, pays_anyway: true)
    _ = referee.buy(cell, true)
  }

  (account, best) = (account_on_giving_up(game), referee.best_set())
  expect account.needless == referee.bought.filter(cell => not best.has(cell))
  expect account.missed == best.filter(cell => not referee.bought.has(cell))

  // A needless cell's grounds are just those of the best set that it can't do without.
  for cell in account.needless {
    expect account.grounds_of(cell)
      == best.filter(ground => not referee.gives(best.filter(other => other != ground), cell))
  }

  expect best.all(cell => account.grounds_of(cell).is_empty())

  game.give_up()
  expect tries.next(game)?.retry?.well_bought == referee.bought.filter(cell => best.has(cell))
}
