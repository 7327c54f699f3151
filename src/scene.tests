// These tests read the pixels back from a frame, and set them beside what the game has recorded.
// They have their own shapes, colors and numbers.
import extra/tui { Style }
import ./bot { game_after }
import ./climber { Move }
import ./lamp { Lamp }
import ./picture { sky }

type Place = (Int, Int)

// What a frame shows, by column and by pixels above the frame's lower edge.
type Shot {
  pixels: Map<Place, Color> = Map(),
  marks: Map<Place, Char> = Map(),
  mark_colors: Map<Place, Color> = Map(),
}

// The frame is tall enough that nothing scrolls, unless `size` is given.
fn Shot.of(game: Game, size: (Int, Int) = (80, 40)) -> Shot { Shot.of_frame(frame_of(game, size)) }

fn frame_of(game: Game, size: (Int, Int), looked_at: Size? = none) -> Frame {
  var frame = Frame.new(size)
  draw(edit frame, game, looked_at)
  frame
}

fn Shot.of_frame(frame: Frame) -> Shot {
  var shot = Shot {}
  for row, runs in frame.runs() {
    var x = 0
    y = 2 * (frame.rows - 1 - row)
    for run in runs {
      for symbol in run.text.chars {
        (ink, paper) = (run.style.color, run.style.background)
        shot.pixels[(x, y + 1)] = if symbol is '█' | '▀' { ink } else { paper }
        shot.pixels[(x, y)] = if symbol is '█' | '▄' { ink } else { paper }
        if symbol is not '█' | '▀' | '▄' | ' ' {
          shot.marks[(x, y)] = symbol
          shot.mark_colors[(x, y)] = ink
        }

        x += 1
      }
    }
  }

  shot
}

fn Shot.places_of(self, symbol: Char) -> List<Place> {
  @marks.filter_map((place, mark) => if mark == symbol { place } else { none })
}

const white = Color.numbered(231)
const gold = Color.numbered(220)
const gray = Color.numbered(240)
const palette: List<u8> = [74, 169, 72, 140, 173, 37, 167, 69, 107, 133]

// The pixels of the bodies and the lamps.
fn Shot.figures(self) -> Map<Place, Color> {
  var figures = Map<Place, Color>()
  for place, color in @pixels {
    if [white, gold, gray].has(color) or (color is :numbered(n) and palette.has(n)) {
      figures[place] = color
    }
  }

  figures
}

// Where a spot is in a frame of 80 columns, which has 4 to the left of the stair, and 2 pixels
// below.
fn place_of(spot: Spot) -> Place { (4 + spot.x / 8, 2 + spot.y / 8) }

// The cell that's just over the middle of a body's head.
fn cell_over(spot: Spot) -> Place {
  (x, y) = place_of(spot)
  (x + 1, (y + 5) / 2 * 2)
}

fn paint_body(edit figures: Map<Place, Color>, spot: Spot, color: Color) {
  (x, y) = place_of(spot)
  back_foot = if spot.x / 8 % 4 == 1 { 1 } else { 0 }
  for (right, up) in [(back_foot, 0), (2, 0), (1, 1), (0, 2), (1, 2), (2, 2), (1, 3)] {
    figures[(x + right, y + up)] = color
  }
}

fn paint_lamp(edit figures: Map<Place, Color>, spot: Spot, color: Color) {
  (x, y) = place_of(spot)
  for (right, up) in [(0, 0), (1, 0), (2, 0), (1, 1)] { figures[(x + right, y + up)] = color }
}

fn paint_ghosts(edit figures: Map<Place, Color>, game: Game, tick: Size) {
  for lap, ghost in game.ghosts {
    paint_body(edit figures, ghost.path[tick % ghost.path.size], :numbered(palette[lap % 10]))
  }
}

// The bodies and the lamp that should show when `tick` ticks of this lap have passed.
fn lap_figures(game: Game, tick: Size) -> Map<Place, Color> {
  var figures = Map<Place, Color>()
  paint_ghosts(edit figures, game, tick)
  has_lamp = game.trail().any(spot => game.lamp.is_touched_from(spot))
  if not has_lamp { paint_lamp(edit figures, game.lamp.spot, gold) }
  paint_body(edit figures, game.history[tick].spot, if has_lamp { gold } else { white })

  // The arrow over the climber hides whatever is in its cell.
  (x, y) = cell_over(game.history[tick].spot)
  figures.retain((place, _) => place != (x, y) and place != (x, y + 1))
  figures
}

test "on each tick of a lap, every ghost, the lamp and the climber are drawn where they are" {
  var game = game_after(each(0, 1, 4, 12))
  for tick, moves in bot.plan_lap(game) {
    // The first move takes the title away.
    bot.play(edit game, moves, ticks: 0)
    shot = Shot.of(game)
    expect shot.figures() == lap_figures(game, tick)
    expect shot.places_of('▾') == [cell_over(game.history[tick].spot)]
    game.advance()
  }
}

test "ghosts that have gone round are still drawn where they are, until the timer wins" {
  var game = game_after(2)
  game.steer(:stop)
  for tick in 0..400 {
    expect Shot.of(game).figures() == lap_figures(game, tick)
    game.advance()
  }
}

test "the steps are drawn where they're solid" {
  shot = Shot.of(game_after(1))
  for x in 0..72 {
    treads =
      List.filled_by(80, y => y).filter(y => shot.pixels.get((4 + x, y)) == Color.numbered(103))
    expect treads == [x / 9 * 2 + 1]
  }
}

test "the door is drawn at the top, and opens when the lamp is taken" {
  var game = Game.new(1)
  game.steer(:right)
  while game.climber.spot.x < 500 {
    (x, y) = place_of(Spot { x: 552, y: 160 })
    lintel = Shot.of(game).pixels.get((x, y))
    expect lintel == Color.numbered(if game.taken_at is none { 95 } else { 84 })
    game.steer(:jump)
    game.advance()
  }

  expect game.taken_at is not none
}

test "the lamp's ghost has its number over it, and a shadow where it will be under the lamp" {
  var game = game_after(3)
  :head(lap, perch_tick) = game.lamp.perch else panic("only the first lamp is over a step")
  path = copy game.ghosts[lap].path
  var shadow = Map<Place, Color>(), times_numbered = 0
  paint_body(edit shadow, path[perch_tick], :numbered(238))
  expect path[perch_tick].x == game.lamp.spot.x

  game.steer(:stop)
  for tick in 0..path.size {
    shot = Shot.of(game)
    figures = shot.figures()
    arrow = cell_over(game.climber.spot)
    expect shadow.all(((x, y), color) => {
      shot.pixels.get((x, y)) == color or figures.has((x, y)) or (x, y / 2 * 2) == arrow
    })

    // Another body can hide the number.
    numbered = shot.marks.filter((_, mark) => mark.is_digit())
    for place, mark in numbered {
      expect place == cell_over(path[tick]) and "{mark}" == "{lap + 1}"
      times_numbered += 1
    }

    game.advance()
  }

  expect times_numbered > path.size / 2
}

// The digits that show, from left to right.
fn Shot.digits(self) -> List<(Place, Char)> {
  @marks.filter((_, mark) => mark.is_digit()).map((place, mark) => (place, mark))
}

fn Shot.is_open_sky(self, x: Int, y: Int) -> Bool {
  not @marks.has((x, y)) and @pixels.get((x, y)) == sky and @pixels.get((x, y + 1)) == sky
}

test "a number of two digits shows whole or not at all, whatever passes or cuts across it" {
  var game = game_after(10), times_numbered = 0
  expect game.lamp.perch is :head(9, _)
  for tick in 0..400 {
    whole = Shot.of(game)
    (x, y) = cell_over(game.ghosts[9].at(tick))
    if whole.digits().is_empty() {
      expect game.taken_at is not none
        or not whole.is_open_sky(x, y)
        or not whole.is_open_sky(x + 1, y)
    } else {
      expect whole.digits() == [((x, y), '1'), ((x + 1, y), '0')]
      times_numbered += 1
    }

    for size in [(80, 12), (31, 21), (12, 21)] {
      digits = Shot.of(game, size).digits()
      if digits.first() is some(((left, up), _)) {
        expect digits == [((left, up), '1'), ((left + 1, up), '0')]
      }
    }

    // The climber waits, and then follows the ghosts almost to the door, so that the narrow screens
    // scroll.
    game.steer(if tick < 160 or game.climber.spot.x >= 500 { :stop } else { :right })
    if 160 <= tick < 250 { game.steer(:jump) }
    game.advance()
  }

  expect times_numbered > 100 and game.ghosts.size == 10
}

test "a small screen shows a part of the same scene, with the climber and room for a jump" {
  var game = game_after(7)
  for moves in bot.plan_lap(game) {
    shot = Shot.of(game, (30, 10))
    [(x, y)] = shot.places_of('▾') else panic("the climber is out of view")
    (whole_x, whole_y) = cell_over(game.climber.spot)
    var in_view = Map<Place, Color>()
    for (across, up), color in lap_figures(game, game.tick()) {
      place = (across - whole_x + x, up - whole_y + y)
      if 0 <= place.0 < 30 and 0 <= place.1 < 20 { in_view[place] = color }
    }

    expect shot.figures() == in_view and y + 6 < 20
    bot.play(edit game, moves)
  }
}

// The procession on this tick. Each lamp is lit from the first tick on which its lap touched it.
fn procession_figures(game: Game, lamps: [Lamp], tick: Size) -> Map<Place, Color> {
  var figures = Map<Place, Color>()
  for lap, path in game.ghosts.map(ghost => ghost.path) + [game.trail()] {
    is_lit = path.first_items(tick + 1).any(spot => lamps[lap].is_touched_from(spot))
    paint_lamp(edit figures, lamps[lap].spot, if is_lit { gold } else { gray })
  }

  paint_ghosts(edit figures, game, tick)
  paint_body(edit figures, game.history[tick].spot, white)
  figures
}

test "the procession shows every lap and every lamp on each tick, and then begins again" {
  (laps, takes_last_lamp) = each((0, true), (1, false), (12, false))
  var game = Game.new(1)
  var lamps: List<Lamp> = [game.lamp]
  for _ in 0..laps {
    bot.win_laps(edit game, 1)
    lamps.push(game.lamp)
  }

  // The last lap hops part of the way up, and stays there.
  last_x = if takes_last_lamp { 480 } else { 60 }
  game.steer(:right)
  while game.phase is :climbing {
    game.steer(if game.climber.spot.x < last_x { :jump } else { :stop })
    game.advance()
  }

  expect game.ghosts.size == laps and (game.taken_at is not none) == takes_last_lamp
  for tick in 0..420 {
    expect Shot.of(game).figures() == procession_figures(game, lamps, tick % 401)
    game.advance()
  }
}

test "a lamp is in view or has an arrow, on a screen of any height and whatever passes by" {
  var game = game_after(7)
  (x, y) = place_of(game.lamp.spot)
  game.steer(:stop)
  for _ in 0..100 {
    // The climber stays on the first step, so none of these screens scrolls.
    for rows in 6..=21 {
      shot = Shot.of(game, (80, rows))
      if y < 2 * rows {
        expect shot.pixels.get((x + 1, y)) == gold and shot.places_of('▲').is_empty()
      } else {
        expect shot.places_of('▲') == [(x + 1, 2 * rows - 2)]
      }
    }

    game.advance()
  }

  expect Shot.of(game).places_of('▲').is_empty()
}

// The arrow that a screen of this size should have. Where it has scrolled to is read from the
// climber's own arrow.
fn arrows_due(game: Game, shot: Shot, columns: Int, rows: Int) -> Map<Place, Char> {
  if game.taken_at is not none { return Map() }
  [(climber_x, climber_y)] = shot.places_of('▾') else panic("the climber is out of view")
  (whole_x, whole_y) = cell_over(game.climber.spot)
  (lamp_x, lamp_y) = place_of(game.lamp.spot)
  (x, y) = (lamp_x - whole_x + climber_x, lamp_y - whole_y + climber_y)
  row = y.floor_div(2).clamp(0, rows - 1)
  if x + 2 < 0 { return Map.of_pairs([((0, 2 * row), '◀')]) }
  if x >= columns { return Map.of_pairs([((columns - 1, 2 * row), '▶')]) }
  if y >= 2 * rows {
    return Map.of_pairs([(((x + 1).clamp(0, columns - 1), 2 * row), '▲')])
  }

  Map()
}

fn Shot.arrows(self) -> Map<Place, Char> {
  var arrows = @marks
  arrows.retain((_, mark) => mark is '◀' | '▶' | '▲')
  arrows
}

test "a lamp that's off to a side or above has an arrow, wherever the screen has scrolled to" {
  var seen = Set<Char>()
  for (laps, start) in [(0, 0), (3, 0), (7, 0), (3, 40), (7, 40)] {
    // The climber hops to the door and back. Setting off with the ghosts means riding them up to
    // the lamp, and setting off later means passing below it.
    var game = game_after(laps)
    for tick in 0..300 {
      for (columns, rows) in [(7, 5), (20, 5), (36, 21), (55, 9)] {
        shot = Shot.of(game, (columns, rows))
        expect shot.arrows() == arrows_due(game, shot, columns, rows)
        seen.extend(shot.arrows().values())
      }

      game.steer(if tick < start { :stop } else if tick < start + 130 { :right } else { :left })
      if tick >= start { game.steer(:jump) }
      game.advance()
    }
  }

  expect seen == Set.of(['◀', '▶', '▲'])
}

test "a lamp that's off to one side and below the screen has its arrow in the bottom row" {
  // The climber jumps only at each step's foot and lands just past it, and so walks under the lamp.
  var game = Game.new(1)
  for _ in 1..8 {
    for (move, ticks) in [(Move.right, 18), (:jump, 3), (:stop, 16)] {
      bot.play(edit game, [move], ticks)
    }
  }

  expect game.climber.spot.y == 112 and game.taken_at is none
  expect Shot.of(game, (20, 2)).arrows() == Map.of_pairs([((0, 0), '◀')])
}

test "the title shows exactly when all of it fits, and it covers neither the lamp nor the climber" {
  var lamp_places = Set<Int>()
  for seed in 1..=20 {
    game = Game.new(seed)
    if lamp_places.has(game.lamp.spot.x) { continue }
    lamp_places.add(game.lamp.spot.x)

    // The first move takes the title away, and changes nothing else until the next tick.
    var begun = copy game
    begun.steer(:stop)
    for columns in [0, 36, 60, 67, 68, 69, 70, 71, 72, 80, 121] {
      for rows in 0..=18 {
        bare = frame_of(begun, (columns, rows))
        var titled = copy bare
        for row, line in title.lines {
          titled.put((columns - line.size) / 2, 1 + row, line, Style {})
        }

        (before, after) = (Shot.of_frame(bare), Shot.of_frame(titled))
        has_room = title.lines.all(line => titled.text().contains(line.trim()))
          and after.figures() == before.figures()
          and after.places_of('▾') == before.places_of('▾')
        expect frame_of(game, (columns, rows)).text()
          == if has_room { titled.text() } else { bare.text() }
      }
    }
  }

  expect lamp_places.size == 4
}

test "the shadow doesn't hide the arrow to the eleventh lamp, on a terminal of 80 by 24" {
  game = game_after(10)
  expect Shot.of(game, (80, 21)).places_of('▲') == [(place_of(game.lamp.spot).0 + 1, 40)]
}

test "on a small screen, the procession keeps its highest walker in view" {
  var game = game_after(1)
  bot.lose_lap(edit game)

  // The lost lap stays by the first step, and the ghost is at the door.
  for _ in 1..game.ghosts[0].path.size { game.advance() }
  colors = Shot.of(game, (30, 6)).figures().values()
  expect colors.count(color => color == Color.numbered(palette[0])) == 7 and not colors.has(white)
}

const procession_sizes: List<(Int, Int)> = [(80, 2), (80, 7), (30, 13), (80, 21)]

type Light = lit | unlit

// For each cell that should have an arrow on this tick of the procession, the lamps that it points
// to, oldest first.
fn lamps_above(game: Game, tick: Size, columns: Int, rows: Int) -> Map<Place, List<Light>> {
  paths = game.ghosts.map(ghost => ghost.path) + [game.trail()]
  walkers = paths.map(path => path[tick % path.size])
  highest = walkers.max_by(spot => spot.y) else panic("there's always one lap")

  // These are in the pixels of a frame that doesn't scroll.
  left = if columns == 80 { 0 } else { 4 + (highest.x / 8 - columns / 2).clamp(0, 72 - columns) }
  top = 2 * rows + max(0, highest.y / 8 + 8 - 2 * rows) / 2 * 2
  var bodies = Map<Place, Color>()
  for walker in walkers { paint_body(edit bodies, walker, white) }

  var lamps = Map<Place, List<Light>>()
  for lap, spot in game.trophies.map(trophy => trophy.spot) + [game.lamp.spot] {
    (x, y) = place_of(spot)
    is_hidden = bodies.has((x + 1, top - 1)) or bodies.has((x + 1, top - 2))
    if y < top or is_hidden or not (left <= x + 1 < left + columns) { continue }

    lamp = Lamp { spot, perch: :step }
    is_lit = paths[lap].first_items(tick + 1).any(body => lamp.is_touched_from(body))
    lamps.get_or_insert((x + 1 - left, 2 * rows - 2), []).push(if is_lit { :lit } else { :unlit })
  }

  lamps
}

// Compares the arrows with the lamps, on each tick of a procession and on screens of several sizes.
fn check_procession_arrows(take game: Game) {
  for tick in 0..=400 {
    for (columns, rows) in procession_sizes {
      var due = Map<Place, Color>()
      for cell, lights in lamps_above(game, tick, columns, rows) {
        due[cell] = if lights.has(:lit) { gold } else { gray }
      }

      shot = Shot.of(game, (columns, rows))
      expect Map.of(shot.arrows().keys(), place => (place, shot.mark_colors[place])) == due
      expect shot.arrows().all((_, mark) => mark == '▲')
    }

    game.advance()
  }
}

// Whether `check_procession_arrows` would meet an arrow that points to just these lamps.
fn has_shared_arrow(game: Game, lights: List<Light>) -> Bool {
  for tick in 0..=400 {
    for (columns, rows) in procession_sizes {
      if lamps_above(game, tick, columns, rows).values().has(lights) { return true }
    }
  }

  false
}

test "on each tick of a procession, every lamp above the screen has an arrow in its own color" {
  var game = game_after(each(0, 4, 12))
  bot.lose_lap(edit game)
  check_procession_arrows(game)
}

test "a lit arrow shows over the unlit one of a later lamp in the same column" {
  // The third lamp is in the first one's column, and is never taken.
  var game = game_after(2, seed: 9)
  bot.lose_lap(edit game)
  expect has_shared_arrow(game, [:lit, :unlit])
  check_procession_arrows(game)
}

test "a lit arrow shows over the unlit one of an earlier lamp in the same column" {
  // The first lap takes its lamp late. The third lamp is in the same column, and is taken early.
  var game = Game.new(222)
  bot.play(edit game, [:stop], 240)
  while game.phase is :climbing { bot.play(edit game, [:right, :jump]) }
  bot.win_laps(edit game, 2)
  bot.lose_lap(edit game)
  expect has_shared_arrow(game, [:unlit, :lit])
  check_procession_arrows(game)
}

test "the procession has no arrows to the side" {
  var game = game_after(1)
  bot.lose_lap(edit game)
  for _ in 0..game.ghosts[0].path.size {
    expect Shot.of(game, (10, 21)).arrows().is_empty()
    game.advance()
  }
}

test "each tick of a lost lap looks as it did then, on a screen that scrolls and one that doesn't" {
  size = each((80, 21), (30, 8))
  var game = game_after(1), frames = List<Frame>()
  while game.phase is not :over {
    frames.push(frame_of(game, size))
    expect frame_of(game, size, game.tick()).runs() == frames[game.tick()].runs()
    game.steer(if game.climber.spot.x < 500 { :right } else { :left })
    if game.tick() % 3 == 0 { game.steer(:jump) }
    game.advance()
  }

  expect frames.size == 400 and game.taken_at is not none
  for tick, frame in frames { expect frame_of(game, size, tick).runs() == frame.runs() }
  expect Shot.of_frame(frame_of(game, (80, 40), 400)).figures() == lap_figures(game, 400)
}

// Follows the bot for some ticks of this lap, or until it has the lamp.
fn set_off(edit game: Game, ticks: Size) {
  plan = bot.plan_lap(game)
  for moves in plan.first_items(ticks) {
    if game.taken_at is none { bot.play(edit game, moves) }
  }
}

test "on a future tick the ghosts have moved on, and the climber, the lamp and the door haven't" {
  (ticks, has_lamp) = each((0, false), (20, false), (400, true))
  var game = game_after(4)
  set_off(edit game, ticks)
  expect game.ghosts.size == 4 and (game.taken_at is not none) == has_lamp

  (x, y) = cell_over(game.climber.spot)
  for tick in game.tick() + 1..=400 {
    var figures = Map<Place, Color>()
    paint_ghosts(edit figures, game, tick)
    if not has_lamp { paint_lamp(edit figures, game.lamp.spot, gold) }
    paint_body(edit figures, game.climber.spot, if has_lamp { gold } else { white })
    figures.retain((place, _) => place != (x, y) and place != (x, y + 1))

    shot = Shot.of_frame(frame_of(game, (80, 40), tick))
    expect shot.figures() == figures and shot.places_of('▾') == [(x, y)]
    lintel = place_of(Spot { x: 552, y: 160 })
    expect figures.has(lintel)
      or shot.pixels.get(lintel) == Color.numbered(if has_lamp { 84 } else { 95 })
  }
}

test "with no ghosts, every future tick looks just like the present, down to the lamp's glow" {
  size = each((80, 21), (30, 8))
  var game = Game.new(1)
  set_off(edit game, 20)
  now = frame_of(game, size).runs()
  for tick in game.tick()..=400 { expect frame_of(game, size, tick).runs() == now }
}

test "in the future a small screen follows the lamp's ghost, and the climber once the lamp is taken" {
  var game = game_after(1)
  for tick in 1..=400 {
    // The screen is the one that a climber in the ghost's place would have.
    ghost = game.ghosts[0].at(tick)
    left = (ghost.x / 8 - 15).clamp(0, 42)
    bottom = max(-2, ghost.y / 8 + 4 - 8).floor_div(2) * 2
    whole = Shot.of_frame(frame_of(game, (80, 40), tick)).figures()
    shot = Shot.of_frame(frame_of(game, (30, 8), tick))
    expect shot.figures().all(((x, y), color) => whole.get((x + left + 4, y + bottom + 2)) == color)
    expect shot.figures().values().has(:numbered(palette[0])) or ghost.x < 24
  }

  set_off(edit game, 400)
  for tick in game.tick()..=400 {
    expect Shot.of_frame(frame_of(game, (30, 8), tick)).places_of('▾')
      == Shot.of(game, (30, 8)).places_of('▾')
  }
}

test "the hourglass leaves out the title" {
  expect frame_of(Game.new(7), (80, 21)).text().contains("C R O W D E D")
  expect not frame_of(Game.new(7), (80, 21), each(0, 1)).text().contains("C R O W D E D")
}
