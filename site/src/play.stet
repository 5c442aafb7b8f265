// The screen for one puzzle.
import ./board { Board }
import ./controls { Controls }
import ./notices { Notices }
import ./purse { Purse }
import ./rules/levels { PuzzleId }
import ./rules/wheel { Wheel }
import ./session { session }
import ./swatch { Swatch }

pub view Play(id: PuzzleId) {
  live play = session(id)

  <main class="play">
    <div class="stage">
      <Rule wheel={id.level.wheel}/>
      <div class="frame"><Board play={@play}/></div>
    </div>
    <div class="side">
      <Purse game={@play.game}/>
      <div class="dock"><Controls play={@play}/><Notices play={@play}/></div>
    </div>
  </main>
}

view Rule(wheel: Wheel) {
  live last = wheel.size - 1

  <p class="rule">
    "Each cell is the sum of the two above it, wrapping after {wheel.word} colors: "
    <span class="equation">
      <Swatch color={@last}/>" + "<Swatch color={1}/>" = "<Swatch color={wheel.add(@last, 1)}/>
    </span>
  </p>
}
