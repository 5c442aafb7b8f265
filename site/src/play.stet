// The screen for one puzzle.
import ./board { Board }
import ./controls { Controls }
import ./inspector { Inspector }
import ./notices { Notices }
import ./purse { Purse }
import ./result { Result }
import ./rules/levels { PuzzleId }
import ./rules/score
import ./rules/wheel { Wheel }
import ./session { session }
import ./swatch { Equation }

pub view Play(id: PuzzleId) {
  live play = session(id)

  <main class="play">
    <div class="stage">
      <Rule wheel={id.level.wheel}/>
      <div class="frame"><Board play={@play}/></div>
    </div>
    <div class="side">
      <Purse game={@play.game}/>
      if score.grade(@play.game) is some(grade) {
        <Result play={@play} id={id} grade={grade}/>
      } else {
        <div class="dock"><Controls play={@play}/><Notices play={@play}/></div>
      }
      <Inspector game={@play.game} cell={@play.selected}/>
    </div>
  </main>
}

view Rule(wheel: Wheel) {
  live last = wheel.size - 1

  <p class="rule">
    "Each cell is the sum of the two above it, wrapping after {wheel.word} colors: "
    <Equation left={@last} right={1} total={wheel.add(@last, 1)}/>
  </p>
}
