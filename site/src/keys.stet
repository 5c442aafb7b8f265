// The keyboard's commands.
import widgets/shortcuts { Command }
import ./focus
import ./rules/cells { Cell, Width }
import ./rules/wheel { Color, Wheel }
import ./session { session }

pub type Direction = left | right | up | down
pub type Action = move(Direction) | pencil(Color) | erase | undo | buy | hint | name_top_row

pub fn commands(wheel: Wheel) -> List<Command<Action>> {
  pencils = List.filled_by(wheel.size, color => {
    Command { id: Action.pencil(color), label: "Pencil in {color}", keys: "{color}" }
  })

  moves = Direction.all.map(way => Command {
    id: Action.move(way),
    label: "Move {way.name}",
    keys: way.name,
  })

  pencils
    + [
      Command { id: Action.erase, label: "Erase", keys: "backspace" },
      Command { id: Action.undo, label: "Undo", keys: "mod+z" },
      Command { id: Action.buy, label: "Uncover", keys: "u" },
      Command { id: Action.hint, label: "Hint", keys: "h" },
      Command { id: Action.name_top_row, label: "Name the top row", keys: "n" },
    ]
    + moves
}

pub fn run(action: Action, play: session) {
  match action {
    :move(way) => {
      play.select(neighbor(play.selected, way, play.game.width()))
      focus.after_arrow_key(play.selected)
    }
    :pencil(color) => play.pencil(color)
    :erase => play.pencil(none)
    :undo => play.undo_mark()
    :buy => play.buy()
    :hint => {
      play.ask_for_hint()
      focus.after_hint_key(play.selected)
    }
    :name_top_row => play.name_top_row()
  }
}

// Each row is offset by half a cell, so going up or down zigzags to stay in a straight line.
fn neighbor(cell: Cell, way: Direction, width: Width) -> Cell {
  (row, column) = match way {
    :left => (cell.row, cell.column - 1)
    :right => (cell.row, cell.column + 1)
    :up => (cell.row - 1, cell.column + 1 - cell.row % 2)
    :down => (cell.row + 1, cell.column - cell.row % 2)
  }

  if row < 0 or row >= width { return cell }
  Cell(row, column.clamp(0, width - 1 - row))
}
