import widgets/tooltips { Tooltips }
import ./play { Play }
import ./rules/levels { PuzzleId }

view Page() {
  <div class="page dark">
    <header><h1>"The Triangle’s Top Row"</h1></header>
    <Play id={PuzzleId { level: :clover, number: 1 }}/>
    <Tooltips/>
  </div>
}
