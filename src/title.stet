// The words that go over a game's first screen.
import extra/tui { Color, Frame, Style }
import ./picture { sky }

const text_color = Color.numbered(250)

pub const lines: List<Text> = [
  " T H E   C R O W D E D   E N D L E S S   S T A I R ",
  "",
  " The top leads back to the bottom, and every lap leaves a ghost. ",
  " The lamps get higher, and only the ghosts' heads will get you there. ",
  " So jump on the spot now and then: a later you will ride that jump. ",
]

// Draws nothing unless all of the words fit, and cover none of the cells in `kept_clear`.
pub fn draw(edit frame: Frame, heading_color: Color, kept_clear: [(Int, Int)]) {
  if not has_room(frame, kept_clear) { return }
  for index, line in lines {
    style = Style {
      color: if index == 0 { heading_color } else { text_color },
      background: sky,
      bold: index == 0,
    }

    (left, row) = corner(frame, index)
    frame.put(left, row, line, style)
  }
}

fn has_room(frame: Frame, kept_clear: [(Int, Int)]) -> Bool {
  for index, line in lines {
    (left, row) = corner(frame, index)
    if row >= frame.rows or line.trim().size > frame.columns { return false }
    if kept_clear.any(((x, y)) => y == row and left <= x < left + line.size) { return false }
  }

  true
}

// The cell in which one line begins.
fn corner(frame: Frame, index: Size) -> (Int, Int) {
  ((frame.columns - lines[index].size) / 2, 1 + index)
}
