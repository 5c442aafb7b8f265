// The screen for one puzzle.
import widgets/shortcuts
import ./board { Board }
import ./briefing { Briefing }
import ./controls { Controls }
import ./focus
import ./inspector { Inspector }
import ./keys
import ./notices { Notices }
import ./offer_button { OfferButton }
import ./purse { Purse }
import ./result { Result }
import ./rules/levels { PuzzleId }
import ./session { session }
import ./standing { Standing }

// The header comes in as `children`, since only the outermost element hears every key.
pub view Play(id: PuzzleId, children: view()) {
  live play = session(id)
  live commands = keys.commands(id.level.wheel)
  live follower = focus.follower(@play.selected, @play.offer is not none)
  var listener = shortcuts.Listener()

  <div
    class="page"
    on.keydown={if @listener.press(event, @commands) is some(action) { keys.run(action, @play) }}
  >
    children()
    <Table play={@play} id={id}/>
  </div>
}

view Table(play: session, id: PuzzleId) {
  <main class="play">
    <div class="stage">
      <Briefing level={id.level}/>
      <div class="frame"><Board play={play} level={id.level}/></div>
    </div>
    <div class="side">
      <Purse game={play.game}/>
      <Standing play={play}/>
      if play.game.is_over() {
        <Result play={play} id={id}/>
      } else {
        <div class="dock"><Controls play={play}/><Notices play={play}/></div>
      }
      // This comes after the controls, so that none of them moves under the pointer when it goes.
      if play.offer is some(offer) {
        <OfferButton offer={offer} on.press={play.take_offer()}/>
      }
      <Inspector level={id.level} game={play.game} cell={play.selected}/>
    </div>
  </main>
}
