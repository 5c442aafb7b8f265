// The account of a try that has ended, line by line.
import ./rules/account { Account }
import ./rules/cells { Cell }
import ./rules/game { Game }
import ./session { session }
import ./signs { SignIcon }
import ./words

pub view AccountView(play: session, account: Account) {
  <section class="account" aria-label="Your account">
    <div class="total">
      <p id="sum">{sum(play.game, account)}</p>
      <p>"target + needless + fines − missed = spent"</p>
    </div>
    <Lines id="bought" title="Your cells" play={play} account={account} cells={account.bought}/>
    <Lines id="missed" title="Missed cells" play={play} account={account} cells={account.missed}/>
    if not play.game.wrong_answers.is_empty() { <Fines game={play.game}/> }
  </section>
}

fn sum(game: Game, account: Account) -> Text {
  prices = game.puzzle.prices
  (needless, missed) = (prices.total(account.needless), prices.total(account.missed))
  "{game.puzzle.target_price} + {needless} + {game.fines()} − {missed} = {game.spent()}"
}

view Lines(id: HtmlName, title: Str, play: session, account: Account, cells: List<Cell>) {
  <div id={id}>
    <h3>{title}</h3>
    if cells.is_empty() {
      <p>"None."</p>
    } else {
      <ol>
        for cell in cells key (cell.row, cell.column) {
          kind = account.kind_of(cell) else continue
          price = play.game.puzzle.prices.of(cell)
          <li>
            <button
              id="line-{cell.row}-{cell.column}"
              class="line ghost"
              aria-label="{words.cell_name(cell)}: {words.kind_name(kind)}, {words.coins(price)}"
              aria-current={if play.selected == cell { "true" }}
              on.click={play.choose_line(cell)}
            >
              <SignIcon kind={kind}/>
              <span>{words.cell_name(cell)}</span>
              <small>" {words.kind_name(kind)} "</small>
              <b>"{price}"</b>
            </button>
          </li>
        }
      </ol>
    }
  </div>
}

view Fines(game: Game) {
  <div id="fines">
    <h3>"Fined rows"</h3>
    <ol>
      for i, row in game.wrong_answers key i {
        <li class="line">
          <span>{row.map(color => "{color}").join(" ")}</span>
          <small>" fine "</small>
          <b>"{game.puzzle.prices.fine()}"</b>
        </li>
      }
    </ol>
  </div>
}
