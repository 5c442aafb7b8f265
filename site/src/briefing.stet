// The two lines above the board, which say all that a player needs in order to start.
import ./rules/cells { Cell }
import ./rules/levels { Level }
import ./rules/sums
import ./swatch { Equation }
import ./words

pub view Briefing(level: Level) {
  live last = level.wheel.size - 1

  <div class="briefing">
    <p id="rule">
      "Each cell is the sum of the two above it, wrapping after {level.wheel.word} colors: "
      <Equation left={@last} right={1} total={level.wheel.add(@last, 1)}/>
    </p>
    <p id="aim">{aim(level)}</p>
  </div>
}

fn aim(level: Level) -> Text {
  if level.stone_rows == 0 {
    return "Uncover cheap cells, pencil in what follows, and work back to the top row."
  }

  leaps = sums.making(Cell(level.width - 1, 0), level.wheel).filter(sum => sum.is_leap())
  reaches = words.listed(leaps.map(sum => "{sum.reach}"), last_joint: "or")
  "Leap over the stones: a cell is also the sum of the two {reaches} rows up its diagonals."
}
