// The keys, the status lines, and the scene's place on the screen. The countdown and the hourglass
// have files of their own.
import ./bot
import ./player { Cell, KeyPress, Player, down_key, enter_key, left_key, right_key, up_key }
import ./stair { Spot }

fn Player.colors_of_line(edit self, row: Size) -> Set<Color> {
  Set.of(@cells().filter(cell => cell.row == row).map(cell => cell.color))
}

// The cells of the scene that have any of these symbols, on a screen of 24 rows.
fn Player.find(edit self, symbols: Str) -> List<Cell> {
  @cells().filter(cell => 2 <= cell.row < 23 and symbols.char_list().has(cell.symbol))
}

fn Player.columns_of(edit self, symbols: Str) -> Set<Int> {
  Set.of(@find(symbols).map(cell => cell.column))
}

test "the arrows and the letters both steer" {
  (left, right, stop) = each((left_key, right_key, down_key), ("a", "d", "s"))
  var player = Player.new()
  player.press(right, 5)
  player.press(left, 2)
  player.press(stop, 2)
  expect player.app.game.climber.spot == Spot { x: 12, y: 0 }
  player.press(each(" ", "w", up_key), 1)
  expect player.app.game.climber.spot == Spot { x: 12, y: 9 }
}

test "the keys in README.md win a first lap, at a newcomer's pace" {
  (delay, ticks_between_taps) = (each(0, 7), each(15, 20, 30))
  var player = Player.new(seed: 7)
  player.press(right_key, delay)
  while player.app.game.phase is :climbing { player.press(" ", ticks_between_taps) }
  expect player.line(0) == "Lap 2  20.0s  Rewinds 3  {"━".repeat(40)}"
  expect player.line(1).starts_with("Ghost 1 will be under the lamp in")
}

test "keys that spill over from one lap don't start the next" {
  var player = Player.new()
  player.rush_until_lap_ends()
  for _ in 0..15 { player.press("d ", 1) }
  expect player.screen().contains("Lap 2  20.0s") and player.app.game.phase is :ready
  player.press("d", 2)
  expect player.screen().contains("Lap 2  19.9s")
}

test "the timer counts down from the first key" {
  var player = Player.new()
  player.press("", 10)
  expect player.screen().contains("Lap 1  20.0s")
  player.press("s", 30)
  expect player.screen().contains("Lap 1  18.5s  Rewinds 3  {"━".repeat(37)}···")
}

test "the timer's bar empties with the last tick, and its line is red for the last five seconds" {
  (tick, time, filled, color) = each(
    (9, "19.6s", 40, Color.usual),
    (10, "19.5s", 39, Color.usual),
    (299, " 5.1s", 11, Color.usual),
    (300, " 5.0s", 10, Color.red),
    (399, " 0.1s", 1, Color.red),
    (400, " 0.0s", 0, Color.red),
  )

  var player = Player.new(seed: 7)
  player.look_ahead(tick)
  expect player.line(0) == "Lap 1  {time}  Rewinds 3  {"━".repeat(filled)}{"·".repeat(40 - filled)}"
  expect player.colors_of_line(0) == Set.of([color])
}

test "the timer wins after exactly 20 seconds, whatever keys are pressed meanwhile" (
  keys: List<KeyPress>,
) {
  var player = Player.new((60, 4))  // Each run draws 800 frames, so they're small.
  player.press("s", 0)
  for tick in 0..400 {
    expect player.app.game.phase is :climbing and player.app.game.tick() == tick
    player.press(keys.get(tick)?.bytes else "", 1)
  }

  expect player.screen().contains("The timer wins. You finished 0 laps")
}

test "the advice has its ghost's color while it counts down, and otherwise the usual one" {
  (usual, blue) = (Color.usual, Color.numbered(74))
  var player = Player.new(seed: 7)
  expect player.colors_of_line(1) == Set.of([usual])

  player = Player.on_lap_two()
  expect player.colors_of_line(1) == Set.of([blue])
  player.press("z" + up_key, 0)
  expect player.line(1).starts_with("1.00s ahead") and player.colors_of_line(1) == Set.of([blue])
  expect player.find("1").map(cell => cell.color) == [blue]

  player.press("z", 0)
  for moves in bot.plan_lap(player.app.game) {
    if player.app.game.taken_at is none { player.play(moves) }
  }

  expect player.line(1) == "The door is open! Leave a jump for later, and get to the top."
  expect player.colors_of_line(1) == Set.of([usual])
}

test "the bottom line names the keys that work, and says when the clock is waiting" {
  running = "← → run   ↓ stop   Space jump   z hourglass   q quit"
  waiting = "{running}   (The clock is waiting.)"
  var player = Player.new(seed: 7)
  player.hop_until(140)
  for (keys, ticks, help) in [
    ("", 14, "q quit   (The clock is waiting.)"),
    ("", 1, waiting),
    ("z", 0, "→ one tick   ↑ one second   z close   q quit"),
    ("zs", 30, running),
    ("z", 0, "← → one tick   ↓ ↑ one second   z close   q quit"),
    ("d", 0, "← → one tick   ↓ ↑ one second   z close   q quit"),
    ("s", 0, "← → one tick   ↓ ↑ one second   Enter rewind   z close   q quit"),
    ("s", 0, "→ one tick   ↑ one second   Enter rewind   z close   q quit"),
    ("z", 5, waiting),
    ("s", 0, running),
    ("za{enter_key}", 5, waiting),
    ("s", 371, "r play again   z hourglass   q quit"),
    ("z", 0, "← one tick   ↓ one second   z close   q quit"),
    ("a", 0, "← → one tick   ↓ ↑ one second   Enter rewind   z close   q quit"),
  ] {
    player.press(keys, ticks)
    expect player.line(23) == help
  }
}

test "the climber is drawn on the first step" {
  var player = Player.new()
  screen = player.screen()
  expect screen.contains("▄█▄") and screen.contains("▄▀▄")
}

test "the scene on the screen is that of the latest tick" {
  var player = Player.new()
  player.win_laps(1)
  for _ in 0..30 {
    player.press("d ", 1)
    var frame = tui.Frame.new((80, 21))
    scene.draw(edit frame, player.app.game)
    expect player.screen().lines()[2..23] == frame.text().lines()
  }
}

test "a game can be drawn to its end on a screen of any size" {
  var player = Player.new(each((0, 0), (1, 1), (2, 4), (40, 12), (71, 24), (300, 90)))
  player.press("", 1)
  player.win_laps(2)
  player.press("d ", 10)
  player.play([], 385)
  player.press("", 10)
  expect player.app.game.phase is :over
}

test "a wide screen has the stair in its middle" {
  (columns, left) = each((72, 0), (120, 24), (121, 24))
  var player = Player.new((columns, 24), seed: 7)
  treads = player.cells().filter(cell => cell.color == Color.numbered(103))
  expect treads.map(cell => cell.column).sorted() == List.filled_by(72, x => left + x)
  expect player.columns_of("▾") == Set.of([left + 1])
}

test "a small screen follows the climber, however high and far" {
  var player = Player.new((30, 12))
  player.win_laps(7)
  for moves in bot.plan_lap(player.app.game) {
    player.play(moves)
    expect player.screen().contains("▾")
  }
}

test "the title shows until the first move" {
  var player = Player.new()
  expect player.screen().contains("C R O W D E D")
  player.press("d", 0)
  expect not player.screen().contains("C R O W D E D")
}

test "at 80 by 24 the first screen has the title, the lamp and the whole stair" {
  var player = Player.new(seed: 7)
  expect player.screen().lines() == [
    "       Lap 1  20.0s  Rewinds 3  ━━━━━━━━━━━━━━━━━━━━━━━━━━━━━━━━━━━━━━━━",
    "            Jump for the lamp, and then get to the door at the top.",
    "                                            ┊",
    "               T H E   C R O W D E D   E N D L E S S   S T A I R               ·",
    "                                            ┊   ·           ·",
    "        The top leads back to the bottom, and every lap leaves a ghost.",
    "   ·  The lamps get higher, and only the ghosts' heads will get you there.",
    "       So jump on the spot now and then: a later you will ride that jump.",
    "                                            ┊",
    "                                            ┊            ·              ·",
    "                                            ┊",
    "                                            ┊         ·         ·        ▄▄▄",
    "                                            ┊                           █ █ █",
    "                                            ┊                           █▀█▀█",
    "                                            ▄                           █ █ █▀▀▀",
    "            ·                             (▀▀▀)                    ▀▀▀▀▀▀▀▀▀████",
    "                                             ·            ▀▀▀▀▀▀▀▀▀█████████████",
    "                                                 ▀▀▀▀▀▀▀▀▀██████████████████████",
    "    ▄▄▄                                 ▀▀▀▀▀▀▀▀▀███████████████████████████████",
    "   █ ▾ █                       ▀▀▀▀▀▀▀▀▀████████████████████████████████████████",
    "   █▄█▄█              ▀▀▀▀▀▀▀▀▀█████████████████████████████████████████████████",
    "   █▄▀▄█     ▀▀▀▀▀▀▀▀▀██████████████████████████████████████████████████████████",
    "    ▀▀▀▀▀▀▀▀▀███████████████████████████████████████████████████████████████████",
    " ← → run   ↓ stop   Space jump   z hourglass   q quit   (The clock is waiting.)",
  ]
}

test "the title is left out where it would cover the lamp, or be cut off" {
  var player = Player.new(each((80, 16), (60, 20), (36, 24)), seed: 7)
  screen = player.screen()
  expect ["C R O W D E D", "leads back", "get higher", "on the spot"].all(
    words => not screen.contains(words)
  )
}

test "the first lamp shows at 80 by 16 and at 60 by 20" {
  var player = Player.new(each((80, 16), (60, 20)), seed: 7)
  expect player.screen().contains("(▀▀▀)")
}

test "the lamp's glow widens and narrows every six ticks" {
  (tick, left, right) = each((0, 42, 46), (5, 42, 46), (6, 41, 47), (11, 41, 47), (12, 42, 46))
  var player = Player.new(seed: 7)
  player.press(down_key, 30)
  player.press("z" + left_key.repeat(30 - tick), 0)
  expect player.columns_of("(") == Set.of([left]) and player.columns_of(")") == Set.of([right])
}

test "at 36 columns an arrow on the lamp's row points to it, until any of it is in view" {
  var player = Player.new((36, 24), seed: 7)

  // The lamp begins 39 pixels along, and the screen ends 17 past the climber's left side.
  while player.app.game.climber.spot.x < 22 * 8 {
    expect player.screen().lines()[15].char_list().find('▶') == 35
    player.press("d ", 1)
  }

  expect not player.screen().contains("▶") and player.screen().lines()[15].ends_with("▀")
}

test "the procession has an open door and no markers, and only a lit lamp has a glow and a chain" {
  (open, shut) = (Color.numbered(84), Color.numbered(95))
  var player = Player.on_lap_two()
  player.press(down_key, 400)
  expect player.line(1) == "Here comes the whole procession."
  colors = player.cells().map(cell => cell.color)
  expect colors.has(open) and not colors.has(shut) and player.find("▾0123456789┊()").is_empty()

  player.press("", 90)
  expect player.app.game.replay_tick == 90 and player.columns_of("┊") == Set.of([44])
  expect player.find("()").map(cell => cell.column) == [41, 47]

  player.press("z", 0)
  lap_colors = player.cells().map(cell => cell.color)
  expect lap_colors.has(shut) and not lap_colors.has(open) and player.find("▾").size == 1
}

// The column and the color of each ▲ in the scene's top row.
fn Player.top_arrows(edit self) -> List<(Int, Color)> {
  @cells()
    .filter(cell => cell.row == 2 and cell.symbol == '▲')
    .map(cell => (cell.column, cell.color))
}

test "in the procession a lamp that's above the screen has an arrow, which lights when it does" {
  (lit, unlit) = (Color.numbered(220), Color.numbered(240))
  var player = Player.new((80, 10), seed: 7)
  expect player.top_arrows() == [(44, lit)]
  player.hop_until(140)
  player.rest()
  expect player.top_arrows() == [(31, lit)]

  player.press(down_key, 400)
  expect player.app.game.phase is :over and player.app.game.replay_tick == 0
  expect player.top_arrows() == [(31, unlit), (44, unlit)]
  player.press("", 145)
  expect player.top_arrows() == [(31, unlit), (44, lit)]
}
