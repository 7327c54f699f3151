// Draws on a terminal with square pixels, two to a cell, against a night sky.
//
// Positions are the world's, in pixels with y upward. Whatever is out of view is left out.
import extra/tui { Color, Frame, Style }

pub const sky = Color.numbered(233)

pub type Picture {
  columns: Size,
  rows: Size,
  // The pixel at the lower left corner.
  pub readonly left: Int,
  pub readonly bottom: Int,
  pixels: Map<(Int, Int), Color> = Map(),
  marks: Map<(Int, Int), (Text, Color)> = Map(),
}

pub fn Picture.new(columns: Size, rows: Size, left: Int, bottom: Int) -> Picture {
  Picture { columns, rows, left, bottom }
}

// The first pixels that are out of view.
pub fn Picture.right(self) -> Int { @left + @columns }
pub fn Picture.top(self) -> Int { @bottom + 2 * @rows }

// The column and the row of the frame's cell that holds this pixel. Row 0 is at the top.
pub fn Picture.cell_of(self, x: Int, y: Int) -> (Int, Int) {
  (x - @left, (@top() - 1 - y).floor_div(2))
}

pub fn Picture.dot(edit self, x: Int, y: Int, color: Color) { @pixels[(x, y)] = color }

// Draws each # in `shape`, whose last line goes at y.
pub fn Picture.sprite(edit self, x: Int, y: Int, shape: [Text], color: Color) {
  for down, line in shape {
    for across, byte in line.bytes {
      if byte == '#' { @dot(x + across, y + shape.size - 1 - down, color) }
    }
  }
}

// Puts one character in the cell that holds this pixel. It shows only against open sky.
pub fn Picture.mark(edit self, x: Int, y: Int, symbol: Str, color: Color) {
  @marks[(x, (y - @bottom).floor_div(2))] = (symbol, color)
}

// Like `mark`, but it also covers any pixels that are already in its cell.
pub fn Picture.badge(edit self, x: Int, y: Int, symbol: Str, color: Color) {
  lower = y - (y - @bottom).floor_mod(2)
  _ = @pixels.swap_remove((x, lower))
  _ = @pixels.swap_remove((x, lower + 1))
  @mark(x, y, symbol, color)
}

pub fn Picture.show(self, edit frame: Frame) {
  for up in 0..@rows {
    for column in 0..@columns {
      (symbol, style) = @cell(@left + column, up)
      frame.put(column, @rows - 1 - up, symbol, style)
    }
  }
}

// The sky is always a cell's background, so that shapes survive on a terminal with no colors.
fn Picture.cell(self, x: Int, up: Int) -> (Text, Style) {
  y = @bottom + 2 * up
  match (@pixels.get((x, y + 1)), @pixels.get((x, y))) {
    (some(upper), some(lower)) if upper == lower => ("█", Style { color: upper, background: lower })
    (some(upper), some(lower)) => ("▀", Style { color: upper, background: lower })
    (some(upper), none) => ("▀", Style { color: upper, background: sky })
    (none, some(lower)) => ("▄", Style { color: lower, background: sky })
    (none, none) => {
      (symbol, color) = @marks.get((x, up)) else return (" ", Style { background: sky })
      (symbol, Style { color, background: sky })
    }
  }
}

test "two pixels share a cell, and a mark shows only where there are none" {
  var picture = Picture.new(4, 2, 10, -2), frame = Frame.new((4, 2))
  picture.sprite(9, -2, ["#.#", "###", "##.#"], :red)
  picture.mark(10, -1, "!", :red)
  picture.mark(13, 1, "?", :red)
  picture.show(edit frame)
  expect frame.text().lines().map(line => line.trim_end()) == [" ▄ ?", "█▀▄"]
}
