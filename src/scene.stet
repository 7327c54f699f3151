// What the stair and those on it look like.
import extra/tui { Color, Frame }
import ./game { Game }
import ./picture { Picture }
import ./stair { Spot, pixel }

const climber_color = Color.numbered(231)

const door_color = Color.numbered(78)
const ghost_colors: List<u8> = [74, 169, 72, 140, 173, 37, 167, 69, 107, 133]

const doorway: List<Text> = [".###.", "#...#", "#...#", "#...#", "#...#", "#...#", "#...#"]
const standing: List<Text> = [".#.", "###", ".#.", "#.#"]
const striding: List<Text> = [".#.", "###", ".#.", ".#."]

// How many pixels of stone show under the first step, and of sky over the body that's followed.
const ground_depth = 2
const headroom = 14

pub fn draw_lap(edit frame: Frame, game: Game) {
  spot = game.climber.spot
  var picture = backdrop(frame, spot)
  draw_doors(edit picture)
  for index, ghost in game.ghosts {
    draw_body(edit picture, ghost.at(game.tick()), ghost_color(index))
  }

  draw_body(edit picture, spot, climber_color)

  // This picks the climber out of the crowd, even without colors.
  picture.mark(to_pixels(spot.x) + 1, to_pixels(spot.head()) + 1, "▾", climber_color)
  picture.show(edit frame)
}

pub fn ghost_color(index: Size) -> Color { :numbered(ghost_colors[index % ghost_colors.size]) }

fn to_pixels(length: Int) -> Int { length.floor_div(pixel) }

// The sky and the stair, which scroll only if they must to keep `followed` in view.
fn backdrop(frame: Frame, followed: Spot) -> Picture {
  spare = frame.columns - to_pixels(stair.length)
  left = if spare >= 0 {
    -spare / 2
  } else {
    (to_pixels(followed.x) - frame.columns / 2).clamp(0, -spare)
  }

  head = to_pixels(followed.head())
  bottom = max(-ground_depth, head + min(headroom, frame.rows) - 2 * frame.rows)

  // Scrolling by whole cells keeps still things from shimmering.
  var picture = Picture.new(frame.columns, frame.rows, left, bottom - bottom.floor_mod(2))
  draw_stars(edit picture)
  draw_stair(edit picture)
  picture
}

fn draw_stars(edit picture: Picture) {
  for y in picture.bottom..picture.top() by 2 {
    for x in picture.left..picture.right() {
      if (x * x * 7 + y * y * 13 + x * y * 5 + x * 3).floor_mod(97) == 11 {
        picture.mark(x, y, "·", :numbered(239))
      }
    }
  }
}

// The stair goes on dimly past both ends, since it's endless.
fn draw_stair(edit picture: Picture) {
  for x in picture.left..picture.right() {
    surface = to_pixels(stair.height_at(x * pixel))
    is_odd = (x * pixel).floor_div(stair.step_width).floor_mod(2) == 1
    (tread, stone): (u8, u8) = if not (0 <= x * pixel < stair.length) {
      (236, 234)
    } else if is_odd {
      (103, 237)
    } else {
      (103, 238)
    }

    for y in picture.bottom..min(surface, picture.top()) {
      picture.dot(x, y, :numbered(if y == surface - 1 { tread } else { stone }))
    }
  }
}

// The two doorways look alike, because they're the two sides of one door.
fn draw_doors(edit picture: Picture) {
  top = to_pixels(stair.floor_under(stair.last_x))
  picture.sprite(-1, 0, doorway, door_color)
  picture.sprite(to_pixels(stair.last_x) - 1, top, doorway, door_color)
}

fn draw_body(edit picture: Picture, spot: Spot, color: Color) {
  shape = if to_pixels(spot.x).floor_mod(4) == 1 { striding } else { standing }
  picture.sprite(to_pixels(spot.x), to_pixels(spot.y), shape, color)
}
