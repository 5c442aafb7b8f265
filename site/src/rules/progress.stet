// Where a player has got to, and the stars and crowns that they've earned.
import json { Json }
import ./levels { Level, PuzzleId }
import ./score { Stars }

pub data Win { id: PuzzleId, stars: Stars, has_crown: Bool = false }
pub Win is Json

// `opened` has the latest puzzle of each level that's been tried, with the most recent one last.
pub data Progress { opened: List<PuzzleId> = [], wins: List<Win> = [] }
pub Progress is Json

pub fn Progress.latest(self) -> PuzzleId {
  @opened.last() else PuzzleId { level: :spark, number: 1 }
}

pub fn Progress.latest_in(self, level: Level) -> PuzzleId {
  @opened.first_where(id => id.level == level) else PuzzleId { level, number: 1 }
}

pub fn Progress.open(edit self, id: PuzzleId) {
  claim @wins == old @wins and @latest() == id and @latest_in(id.level) == id

  @opened.retain(other => other.level != id.level)
  @opened.push(id)
}

pub fn Progress.record(edit self, win: Win) {
  // A puzzle's win is counted once.
  spec is_first = every earlier in old @wins { earlier.id != win.id }
  claim if is_first { @wins == old @wins + [win] } else { @wins.size == old @wins.size }
  claim @opened == old @opened

  // No star or crown is ever lost, and only this puzzle gains any.
  claim every at, earlier in old @wins {
    @wins[at].id == earlier.id
      and @wins[at].stars
        == if earlier.id == win.id { max(earlier.stars, win.stars) } else { earlier.stars }
      and @wins[at].has_crown == (earlier.has_crown or (earlier.id == win.id and win.has_crown))
  }

  if not @wins.any(other => other.id == win.id) { @wins.push(win) }
  for edit other in @wins {
    if other.id == win.id and other.stars < win.stars { other.stars = win.stars }
    if other.id == win.id and win.has_crown { other.has_crown = true }
  }
}

pub fn Progress.win_of(self, id: PuzzleId) -> Win? { @wins.first_where(win => win.id == id) }

pub fn Progress.wins_in(self, level: Level) -> Int { @wins.count(win => win.id.level == level) }

pub fn Progress.crowns_in(self, level: Level) -> Int {
  @wins.count(win => win.id.level == level and win.has_crown)
}

pub fn Progress.best_in(self, level: Level) -> Stars {
  @wins.filter(win => win.id.level == level).map(win => win.stars).max() else 0
}
