// The two lines above the board, which say all that a player needs in order to start.
import ./rules/cells { Cell }
import ./rules/levels { Level }
import ./swatch { Equation }
import ./words

pub view Briefing(level: Level) {
  live last = level.wheel.size - 1

  <div class="briefing">
    <p id="rule">
      "Each cell is the sum of the two above it, wrapping after {level.wheel.word} colors: "
      <Equation left={@last} right={1} total={level.wheel.add(@last, 1)}/>
    </p>
    <p id="aim">{aim(level)}</p>
  </div>
}

fn aim(level: Level) -> Text {
  leaps = level.sums_making(Cell(level.width - 1, 0)).filter(sum => sum.is_leap())
  if leaps.is_empty() {
    return "The coins are prices. Uncover cheap cells, pencil in what follows, and work back to the top row."
  }

  reaches = words.listed(leaps.map(sum => "{sum.reach}"), last_joint: "or")
  "To leap the stones, go {reaches} rows up a cell’s two diagonals. Those cells add up to it too."
}
