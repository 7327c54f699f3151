// What the stair and those on it look like.
import extra/tui { Color, Frame }
import ./game { Game }
import ./picture { Picture }
import ./stair { Spot, pixel }
import ./title

const climber_color = Color.numbered(231)
const ghost_colors: List<u8> = [74, 169, 72, 140, 173, 37, 167, 69, 107, 133]
const shadow_color = Color.numbered(238)

const lamp_color = Color.numbered(220)
const glow_color = Color.numbered(136)
const unlit_color = Color.numbered(240)
const chain_color = Color.numbered(240)

const open_color = Color.numbered(84)
const shut_color = Color.numbered(95)
const first_doorway_color = Color.numbered(60)

const star_color = Color.numbered(239)
const tread_color = Color.numbered(103)
const even_stone_color = Color.numbered(238)
const odd_stone_color = Color.numbered(237)
const dim_tread_color = Color.numbered(236)
const dim_stone_color = Color.numbered(234)

const doorway: List<Text> = [".###.", "#...#", "#...#", "#...#", "#...#", "#...#", "#...#"]
const shut_door: List<Text> = [".###.", "#.#.#", "#.#.#", "#####", "#.#.#", "#.#.#", "#.#.#"]
const lantern: List<Text> = [".#.", "###"]
const standing: List<Text> = [".#.", "###", ".#.", "#.#"]
const striding: List<Text> = [".#.", "###", ".#.", ".##"]

// How many pixels of stone show under the first step.
const ground_depth = 2

// How many pixels of sky the screen keeps over the head that it follows. A lap has room for two
// jumps and a lamp, so that the player sees what to aim for. The procession has just one row, which
// leaves the most for the walkers below.
const lap_headroom = 14
const procession_headroom = 2

// A lit lamp's glow is narrow for this many ticks, and then wide for as many.
const glow_ticks = 6

// `looked_at` is the tick that the hourglass shows, if it's open.
pub fn draw(edit frame: Frame, game: Game, looked_at: Size? = none) {
  if game.phase is :over and looked_at is none {
    draw_procession(edit frame, game)
  } else {
    draw_lap(edit frame, game, looked_at)
  }
}

fn draw_lap(edit frame: Frame, game: Game, looked_at: Size?) {
  // Every ghost is drawn where it was on this tick of its lap, however many there are.
  claim every ghost in game.ghosts {
    any draw_body(_, at, _) returned _ {
      at == ghost.path[(looked_at else (game.history.size - 1)) % ghost.path.size]
    }
  }

  claim before draw_lamp(_, at, _) { at == game.lamp.spot }

  // Only the ghosts go on into the future.
  tick = looked_at else game.tick()
  lived_tick = min(tick, game.tick())
  spot = game.spot_on(lived_tick)

  // Each thing covers those that were drawn before it.
  var picture = backdrop(frame, followed_on(game, tick), lap_headroom)
  if game.has_lamp_on(lived_tick) {
    draw_doors(edit picture, is_open: true)
    draw_ghosts(edit picture, game, tick)

    // The climber shines with the lamp, once it's taken.
    draw_climber(edit picture, spot, lamp_color)
  } else {
    // A shadow mustn't hide a real ghost, and no ghost may hide the lamp or its arrow.
    draw_doors(edit picture, is_open: false)
    draw_shadow_and_number(edit picture, game, tick)
    draw_ghosts(edit picture, game, tick)
    draw_lamp(edit picture, game.lamp.spot, lived_tick)

    // The climber covers an arrow that's in the lamp's own column, but nothing covers one that's
    // held at the screen's side.
    is_aside = is_off_to_side(picture, game.lamp.spot)
    if not is_aside { draw_arrow(edit picture, game.lamp.spot, lamp_color) }
    draw_climber(edit picture, spot, climber_color)
    if is_aside { draw_arrow(edit picture, game.lamp.spot, lamp_color) }
  }

  picture.show(edit frame)
  is_first_screen = game.phase is :ready and game.ghosts.is_empty() and looked_at is none
  if is_first_screen {
    title.draw(edit frame, lamp_color, kept_clear: cells_to_see(picture, game))
  }
}

// The screen follows the climber, except that in the future it follows an untaken lamp's ghost.
fn followed_on(game: Game, tick: Size) -> Spot {
  if tick <= game.tick() { return game.spot_on(tick) }
  match (game.taken_at, game.lamp.perch) {
    (none, :head(index, _)) => game.ghosts[index].at(tick)
    else => game.climber.spot
  }
}

fn draw_ghosts(edit picture: Picture, game: Game, tick: Size) {
  for index, ghost in game.ghosts { draw_body(edit picture, ghost.at(tick), ghost_color(index)) }
}

// The ▾ picks the climber out of the crowd, even without colors.
fn draw_climber(edit picture: Picture, spot: Spot, color: Color) {
  draw_body(edit picture, spot, color)
  (x, y) = over_head(spot)
  picture.badge(x, y, "▾", climber_color)
}

// Draws a shadow where the lamp's ghost will be under it, and numbers that ghost where it is now.
fn draw_shadow_and_number(edit picture: Picture, game: Game, tick: Size) {
  :head(index, perch_tick) = game.lamp.perch else return
  ghost = game.ghosts[index]
  draw_body(edit picture, ghost.at(perch_tick), shadow_color)

  (x, y) = over_head(ghost.at(tick))
  picture.mark(x, y, "{index + 1}", ghost_color(index))
}

// The pixel that a body's ▾ or number goes on.
fn over_head(body: Spot) -> (Int, Int) { (to_pixels(body.x) + 1, to_pixels(body.head()) + 1) }

// The cells of the lamp, the climber and the climber's ▾.
fn cells_to_see(picture: Picture, game: Game) -> List<(Int, Int)> {
  (x, y) = over_head(game.climber.spot)
  cells_of(picture, game.lamp.spot, lantern)
    + cells_of(picture, game.climber.spot, standing)
    + [picture.cell_of(x, y)]
}

// The cells under the box around a shape.
fn cells_of(picture: Picture, spot: Spot, shape: [Text]) -> List<(Int, Int)> {
  var cells = List<(Int, Int)>()
  for up, line in shape {
    for across in 0..line.size {
      cells.push(picture.cell_of(to_pixels(spot.x) + across, to_pixels(spot.y) + up))
    }
  }

  cells
}

// Each lamp lights up again as its own lap reaches it.
fn draw_procession(edit frame: Frame, game: Game) {
  claim every ghost in game.ghosts {
    any draw_body(_, at, _) returned _ { at == ghost.path[game.replay_tick % ghost.path.size] }
  }

  claim any draw_body(_, at, _) returned _ { at == game.history[game.replay_tick].spot }

  walkers = game.procession()
  highest = walkers.max_by(spot => spot.y) else panic("there's always one lap")
  var picture = backdrop(frame, highest, procession_headroom)
  draw_doors(edit picture, is_open: true)
  draw_replayed_lamps(edit picture, game)
  for index, spot in walkers {
    color = if index < game.ghosts.size { ghost_color(index) } else { climber_color }
    draw_body(edit picture, spot, color)
  }

  picture.show(edit frame)
}

fn draw_replayed_lamps(edit picture: Picture, game: Game) {
  tick = game.replay_tick
  lamps = game.trophies.map(trophy => (trophy.spot, trophy.taken_at <= tick))
    + [(game.lamp.spot, game.has_lamp_on(tick))]

  for (spot, is_lit) in lamps {
    if is_lit {
      draw_lamp(edit picture, spot, tick)
    } else {
      picture.sprite(to_pixels(spot.x), to_pixels(spot.y), lantern, unlit_color)
    }
  }

  // The arrows go over every lamp and chain, and a lit one over an unlit one. Nobody is looking for
  // these lamps, so those that are off to a side get none.
  for (spot, is_lit) in lamps.sorted_by(((_, is_lit)) => is_lit) {
    if is_off_to_side(picture, spot) { continue }
    draw_arrow(edit picture, spot, if is_lit { lamp_color } else { unlit_color })
  }
}

pub fn ghost_color(index: Size) -> Color { :numbered(ghost_colors[index % ghost_colors.size]) }

fn to_pixels(length: Int) -> Int { length.floor_div(pixel) }

// The sky and the stair, which scroll only if they must to keep `followed` in view, with
// `headroom` pixels of sky over it.
fn backdrop(frame: Frame, followed: Spot, headroom: Int) -> Picture {
  spare = frame.columns - to_pixels(stair.length)
  left = if spare >= 0 {
    -spare / 2
  } else {
    (to_pixels(followed.x) - frame.columns / 2).clamp(0, -spare)
  }

  head = to_pixels(followed.head())
  bottom = max(-ground_depth, head + min(headroom, frame.rows) - 2 * frame.rows)

  // Scrolling by whole cells keeps still things from shimmering.
  var picture = Picture.new(frame.columns, frame.rows, left, bottom - bottom.floor_mod(2))
  draw_stars(edit picture)
  draw_stair(edit picture)
  picture
}

fn draw_stars(edit picture: Picture) {
  for y in picture.bottom..picture.top() by 2 {
    for x in picture.left..picture.right() {
      if has_star(x, y) { picture.mark(x, y, "·", star_color) }
    }
  }
}

// About one place in 97 has a star. The other numbers only scatter them. It goes by the place
// alone, so that the stars scroll with the stair, and use none of the game's random numbers.
fn has_star(x: Int, y: Int) -> Bool {
  (x * x * 7 + y * y * 13 + x * y * 5 + x * 3).floor_mod(97) == 11
}

// The stair goes on dimly past both ends, since it's endless.
fn draw_stair(edit picture: Picture) {
  for x in picture.left..picture.right() {
    surface = to_pixels(stair.height_at(x * pixel))
    is_odd = (x * pixel).floor_div(stair.step_width).floor_mod(2) == 1
    (tread, stone) = if not (0 <= x * pixel < stair.length) {
      (dim_tread_color, dim_stone_color)
    } else if is_odd {
      (tread_color, odd_stone_color)
    } else {
      (tread_color, even_stone_color)
    }

    for y in picture.bottom..min(surface, picture.top()) {
      picture.dot(x, y, if y == surface - 1 { tread } else { stone })
    }
  }
}

// The doorway on the first step is the far side of the door at the top.
fn draw_doors(edit picture: Picture, is_open: Bool) {
  top = to_pixels(stair.floor_under(stair.last_x))
  picture.sprite(-1, 0, doorway, first_doorway_color)
  (shape, color) = if is_open { (doorway, open_color) } else { (shut_door, shut_color) }
  picture.sprite(to_pixels(stair.last_x) - 1, top, shape, color)
}

fn draw_lamp(edit picture: Picture, spot: Spot, tick: Size) {
  (x, y) = (to_pixels(spot.x), to_pixels(spot.y))
  for chain in y + 3..picture.top() { picture.mark(x + 1, chain, "┊", chain_color) }
  picture.sprite(x, y, lantern, lamp_color)
  is_glow_wide = tick / glow_ticks % 2 == 1
  spread = if is_glow_wide { 3 } else { 2 }
  picture.mark(x + 1 - spread, y, "(", glow_color)
  picture.mark(x + 1 + spread, y, ")", glow_color)
}

// Whether the middle of the lamp at this spot is to the left or the right of the screen.
fn is_off_to_side(picture: Picture, spot: Spot) -> Bool {
  not (picture.left <= to_pixels(spot.x) + 1 < picture.right())
}

// Points to a lamp that's wholly off to one side, or else above the screen, from the cell in view
// that's nearest to the middle of its foot.
fn draw_arrow(edit picture: Picture, spot: Spot, color: Color) {
  (middle, foot) = (to_pixels(spot.x) + 1, to_pixels(spot.y))
  x = max(picture.left, min(middle, picture.right() - 1))
  y = max(picture.bottom, min(foot, picture.top() - 1))
  if middle + 1 < x {
    picture.badge(x, y, "◀", color)
  } else if middle - 1 > x {
    picture.badge(x, y, "▶", color)
  } else if foot > y {
    picture.badge(x, y, "▲", color)
  }
}

fn draw_body(edit picture: Picture, spot: Spot, color: Color) {
  shape = if to_pixels(spot.x).floor_mod(4) == 1 { striding } else { standing }
  picture.sprite(to_pixels(spot.x), to_pixels(spot.y), shape, color)
}
