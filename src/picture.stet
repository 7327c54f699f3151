// Draws on a terminal with square pixels, two to a cell, against a night sky.
//
// Positions are the world's, in pixels with y upward. Whatever is out of view is left out.
import extra/tui { Color, Frame, Style }

pub const sky = Color.numbered(233)

// Text that runs to the right from the pixel at x, one character to a cell.
data Mark { x: Int, text: Text, color: Color }

pub type Picture {
  columns: Size,
  rows: Size,
  // The pixel at the lower left corner.
  pub readonly left: Int,
  pub readonly bottom: Int,
  pixels: Map<(Int, Int), Color> = Map(),
  // The latest mark that was put over each cell.
  marks: Map<(Int, Int), Mark> = Map(),
}

pub fn Picture.new(columns: Size, rows: Size, left: Int, bottom: Int) -> Picture {
  Picture { columns, rows, left, bottom }
}

// The first pixels that are out of view.
pub fn Picture.right(self) -> Int { @left + @columns }
pub fn Picture.top(self) -> Int { @bottom + 2 * @rows }

// The column and the row of the frame's cell that holds this pixel. Row 0 is at the top.
pub fn Picture.cell_of(self, x: Int, y: Int) -> (Int, Int) {
  (x - @left, (@top() - 1 - y).floor_div(2))
}

pub fn Picture.dot(edit self, x: Int, y: Int, color: Color) { @pixels[(x, y)] = color }

// Draws each # in `shape`, whose last line goes at y.
pub fn Picture.sprite(edit self, x: Int, y: Int, shape: [Text], color: Color) {
  for down, line in shape {
    for across, byte in line.bytes {
      if byte == '#' { @dot(x + across, y + shape.size - 1 - down, color) }
    }
  }
}

// Writes from the cell that holds this pixel. The text shows whole, against open sky, or not at
// all.
pub fn Picture.mark(edit self, x: Int, y: Int, text: Str, color: Color) {
  for across in 0..text.char_count() {
    @marks[(x + across, (y - @bottom).floor_div(2))] = Mark { x, text, color }
  }
}

// Like `mark` for one character, but it also covers any pixels that are already in its cell.
pub fn Picture.badge(edit self, x: Int, y: Int, symbol: Str, color: Color) {
  lower = y - (y - @bottom).floor_mod(2)
  _ = @pixels.swap_remove((x, lower))
  _ = @pixels.swap_remove((x, lower + 1))
  @mark(x, y, symbol, color)
}

pub fn Picture.show(self, edit frame: Frame) {
  for up in 0..@rows {
    for column in 0..@columns {
      (symbol, style) = @cell(@left + column, up)
      frame.put(column, @rows - 1 - up, symbol, style)
    }
  }
}

// The sky is always a cell's background, so that shapes survive on a terminal with no colors.
fn Picture.cell(self, x: Int, up: Int) -> (Text, Style) {
  y = @bottom + 2 * up
  match (@pixels.get((x, y + 1)), @pixels.get((x, y))) {
    (some(upper), some(lower)) if upper == lower => ("█", Style { color: upper, background: lower })
    (some(upper), some(lower)) => ("▀", Style { color: upper, background: lower })
    (some(upper), none) => ("▀", Style { color: upper, background: sky })
    (none, some(lower)) => ("▄", Style { color: lower, background: sky })
    (none, none) => if @marks.get((x, up)) is some(mark) and @is_whole(mark, up) {
      ("{mark.text.char_list()[x - mark.x]}", Style { color: mark.color, background: sky })
    } else {
      (" ", Style { background: sky })
    }
  }
}

// Whether all of a mark is in view, with no pixel or later mark in any of its cells.
fn Picture.is_whole(self, mark: Mark, up: Int) -> Bool {
  y = @bottom + 2 * up
  for x in mark.x..mark.x + mark.text.char_count() {
    is_covered = @pixels.has((x, y)) or @pixels.has((x, y + 1)) or @marks.get((x, up)) != mark
    if is_covered or not (@left <= x < @right()) { return false }
  }

  true
}

test "two pixels share a cell, and a mark shows only where there are none" {
  var picture = Picture.new(4, 2, 10, -2), frame = Frame.new((4, 2))
  picture.sprite(9, -2, ["#.#", "###", "##.#"], :red)
  picture.mark(10, -1, "!", :red)
  picture.mark(13, 1, "?", :red)
  picture.show(edit frame)
  expect frame.text().lines().map(line => line.trim_end()) == [" ▄ ?", "█▀▄"]
}

test "a mark shows whole, or not at all if an edge, a pixel or a later mark cuts it" {
  x = each(-1..=7)
  var picture = Picture.new(8, 1, 0, 0), frame = Frame.new((8, 1))
  picture.mark(x, 0, "10", :red)
  picture.dot(3, 0, :red)
  picture.mark(6, 0, "!", :red)
  picture.show(edit frame)
  expect frame.text().trim_end() == match x {
    0 => "10 ▄  !"
    1 => " 10▄  !"
    4 => "   ▄10!"
    else => "   ▄  !"
  }
}
