// The kinds of puzzle, and the names that pick out one triangle of a kind.
import json { Json }
import ./cells { Cell, Width }
import ./sums { Sum }
import ./wheel { Wheel }

// They go from the easiest to the hardest. `stone_rows` says how many whole rows are stone.
pub table Level | title: Str | wheel: Wheel | width: Width | stone_rows: Int {
  spark         | "Spark"    | :two         | 4            | 0
  sprig         | "Sprig"    | :three       | 5            | 0
  prism         | "Prism"    | :five        | 5            | 0
  ember         | "Ember"    | :two         | 7            | 2
  clover        | "Clover"   | :three       | 7            | 2
  mosaic        | "Mosaic"   | :five        | 8            | 2
  beacon        | "Beacon"   | :two         | 11           | 5
  thicket       | "Thicket"  | :three       | 10           | 4
  rose          | "Rose"     | :five        | 10           | 4
}

pub fn Level.next(self) -> Level? { Level.all.get(Int(self) + 1) }

// The sums that a level teaches. Leaps are left out until there are stones to leap over.
pub fn Level.sums_making(self, cell: Cell) -> List<Sum> {
  sums.making(cell, @wheel).filter(sum => @stone_rows > 0 or not sum.is_leap())
}

const last_number = 999_999

pub type Number = Int where 1 <= it <= last_number

// The same id gives everyone the same puzzle.
pub data PuzzleId { level: Level, number: Number }
pub PuzzleId is Json
pub Level is Json

pub fn PuzzleId.previous(self) -> PuzzleId? {
  PuzzleId { level: @level, number: try Number.of(@number - 1) }
}

pub fn PuzzleId.next(self) -> PuzzleId {
  PuzzleId { level: @level, number: @number % last_number + 1 }
}

pub fn PuzzleId.text(self) -> Text { "{@level.name}-{@number}" }

pub fn PuzzleId.parse(text: Str) -> PuzzleId? {
  (name, some(number)) = text.cut('-') else return none
  PuzzleId { level: try Level.from_name(name), number: try Number.of(try number.to_int()) }
}

test "an id reads back" (id: PuzzleId) { expect PuzzleId.parse(id.text()) == id }

expect ["", "rose", "rose-0", "rose--1", "rose-x", "lily-1"].all(
  text => PuzzleId.parse(text) is none
)
