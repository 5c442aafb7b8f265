// The dialog for choosing a level. It has a column for each number of colors.
import icons { Icon }
import widgets/dialog { Dialog }
import ./journey
import ./rules/cells
import ./rules/levels { Level }
import ./rules/triangle { Triangle }
import ./saving/record
import ./stars { Crown, StarRow }
import ./weave { Weave }

pub view LevelPicker(on.close) {
  <Dialog class="picker" aria-label="Choose a level" on.close={on.close()}>
    <header>
      <h2>"Choose a level"</h2>
      <button class="ghost icon" aria-label="Close" on.click={on.close()}>
        <Icon name={icons.x}/>
      </button>
    </header>
    <ul>
      for level in Level.all {
        <li><LevelCard level={level} on.choose={on.close()}/></li>
      }
    </ul>
  </Dialog>
}

view LevelCard(level: Level, on.choose) {
  live wins = record.progress.wins_in(level)
  live crowns = record.progress.crowns_in(level)

  <a
    id="level-{level.name}"
    href={journey.address_of(record.progress.latest_in(level))}
    aria-current={if journey.current.level == level { "true" }}
    on.click={on.choose()}
  >
    <Weave
      triangle={Triangle.from_one(level.wheel, level.width, level.width / 2)}
      shown={cells.all(level.width)}
    />
    <strong>{level.title}</strong>
    <small>"{level.wheel.size} colors, {level.width} wide"</small>
    <span class="record">
      <StarRow stars={record.progress.best_in(level)}/>
      if @wins > 0 { <small>"{@wins} won"</small> }
    </span>
    if @crowns > 0 {
      <span class="crowns"><Crown/>{@crowns.with_noun("crown", "crowns")}</span>
    }
  </a>
}
