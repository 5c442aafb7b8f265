import ./board { Board }
import ./rules/levels { PuzzleId }
import ./session { session }

view Page() {
  live play = session(PuzzleId { level: :clover, number: 1 })

  <main class="dark">
    <h1>"The Triangle’s Top Row"</h1>
    <Board play={@play}/>
  </main>
}
