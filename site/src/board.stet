// The triangle, drawn in SVG.
import ./geometry { hexagon, tile_id, translation_to, x_of, y_of }
import ./lineage { Lineage }
import ./rules/account { Account }
import ./rules/ancestors
import ./rules/cells { Cell }
import ./rules/clashes
import ./rules/game { Game }
import ./rules/levels { Level }
import ./rules/sums { Sum }
import ./session { session }
import ./signs { Sign }
import ./words

pub view Board(play: session, level: Level) {
  live width = play.game.width()
  live shows_lineage = play.spotlit.is_empty()
  live lineage = Set.of(ancestors.of(play.selected, play.game.wheel()).map(it => it.cell))
  live broken = clashes.find(play.game)

  <svg
    id="board"
    class="board"
    viewBox={geometry.view_box(@width)}
    role="group"
    aria-label="The triangle"
    style.max-width="{@width * 104 + 76}px"
  >
    <defs>
      <pattern
        id="hatching"
        width="7"
        height="7"
        patternUnits="userSpaceOnUse"
        patternTransform="rotate(45)"
      >
        <line class="hatch" x1="1" x2="1" y2="7"/>
      </pattern>
    </defs>
    <Margins play={play}/>
    for cell in cells.all(@width) key (cell.row, cell.column) {
      <Tile play={play} cell={cell} is_ancestor={@shows_lineage and @lineage.has(cell)}/>
    }
    if @shows_lineage { <Lineage cell={play.selected} level={level}/> }
    for cell in play.spotlit key (cell.row, cell.column) {
      <polygon
        class="spotlight"
        data-cell="{cell.row}-{cell.column}"
        points={hexagon}
        transform="{translation_to(cell)} scale(1.1)"
      />
    }
    <polygon
      class="cursor"
      points={hexagon}
      transform="{translation_to(play.selected)} scale(1.15)"
    />
    if play.account is some(account) { <Signs account={account}/> }
    for i, sum in @broken key i { <Clash sum={sum}/> }
  </svg>
}

// The top row's letters, and the numbers of the rows below it.
view Margins(play: session) {
  <g aria-hidden="true">
    for cell in play.game.top_cells() key cell.column {
      <text class="letter" x={x_of(cell)} y={y_of(cell) - 47}>{words.letter(cell.column)}</text>
    }
    for row in 1..play.game.width() {
      <text class="row-number" x={x_of(Cell(row, 0)) - 46} y={y_of(Cell(row, 0)) + 4}>
        "{row + 1}"
      </text>
    }
  </g>
}

view Tile(play: session, cell: Cell, is_ancestor: Bool) {
  live prices = play.game.puzzle.prices
  live is_selected = play.selected == cell

  <g
    id={tile_id(cell)}
    class="tile"
    class.ancestor={is_ancestor}
    data-cell="{cell.row}-{cell.column}"
    class.dimmed={play.shows_target and not play.spotlit.has(cell)}
    class.stone={not @prices.sells(cell)}
    transform={translation_to(cell)}
    role="button"
    tabindex={if @is_selected { 0 } else { -1 }}
    aria-label={words.cell_label(play.game, cell, play.account?.kind_of(cell))}
    aria-current={if @is_selected { "true" }}
    on.click={play.select(cell)}
    on.keydown.enter={play.select(cell)}
  >
    <polygon class="cover" points={hexagon}/>
    if @prices.sells(cell) {
      <g class="price"><circle r="14"/><text>"{@prices.of(cell)}"</text></g>
    } else {
      <polygon class="grain" points={hexagon}/>
    }
    if play.game.marks.get(cell) is some(color) {
      <g class="mark color-{color}"><polygon points={hexagon}/><text>"{color}"</text></g>
    }
    if play.game.is_uncovered(cell) and play.game.shown(cell) is some(color) {
      <g class="face color-{color}" style.animation-delay="{turn_delay(play.game, cell)}ms">
        <polygon points={hexagon}/><text>"{color}"</text>
      </g>
    }
  </g>
}

// A bought cell turns over at once. When the try ends the rest follow, each after the two above it.
fn turn_delay(game: Game, cell: Cell) -> Int {
  if game.bought().has(cell) { 0 } else { 260 * cell.row + 45 * cell.column }
}

// These sit at the foot of their cells, clear of the digits.
view Signs(account: Account) {
  for cell in account.bought + account.missed key (cell.row, cell.column) {
    kind = account.kind_of(cell) else continue
    <g
      data-cell="{cell.row}-{cell.column}"
      transform="translate({x_of(cell)} {y_of(cell) + 24})"
      aria-hidden="true"
    >
      <Sign kind={kind}/>
    </g>
  }
}

// A sum that doesn't add up has a sign where its cells meet, or for a leap, lines to join them.
view Clash(sum: Sum) {
  <g
    class="clash"
    data-cell="{sum.total.row}-{sum.total.column}"
    role="img"
    aria-label={words.clash_label(sum)}
  >
    if sum.is_leap() { <polygon points={geometry.corners_of(sum)}/> }
    <g transform="translate({x_of(sum.total)} {y_of(sum.total) - 34})">
      <circle r="9"/><text>"≠"</text>
    </g>
  </g>
}
