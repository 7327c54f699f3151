import ./bot
import ./player { KeyPress, Player, down_key, enter_key, left_key, right_key, up_key }
import ./stair { Spot }

test "the arrows and the letters both steer" {
  (left, right, stop) = each((left_key, right_key, down_key), ("a", "d", "s"))
  var player = Player.new()
  player.press(right, 5)
  player.press(left, 2)
  player.press(stop, 2)
  expect player.app.game.climber.spot == Spot { x: 12, y: 0 }
  player.press(each(" ", "w", up_key), 1)
  expect player.app.game.climber.spot == Spot { x: 12, y: 9 }
}

test "the climber is drawn on the first step" {
  var player = Player.new()
  screen = player.screen()
  expect screen.contains("▄█▄") and screen.contains("▄▀▄")
}

test "the scene on the screen is that of the latest tick" {
  var player = Player.new()
  player.win_laps(1)
  for _ in 0..30 {
    player.press("d ", 1)
    var frame = tui.Frame.new((80, 21))
    scene.draw(edit frame, player.app.game)
    expect player.screen().lines()[2..23] == frame.text().lines()
  }
}

test "the timer counts down from the first key" {
  var player = Player.new()
  player.press("", 10)
  expect player.screen().contains("Lap 1  20.0s")
  player.press("s", 30)
  expect player.screen().contains("Lap 1  18.5s  Rewinds 3  {"━".repeat(37)}···")
}

test "the timer wins after exactly 20 seconds, whatever keys are pressed meanwhile" (
  keys: List<KeyPress>,
) {
  var player = Player.new((60, 4))  // Each run draws 800 frames, so they're small.
  player.press("s", 0)
  for tick in 0..400 {
    expect player.app.game.phase is :climbing and player.app.game.tick() == tick
    player.press(keys.get(tick)?.bytes else "", 1)
  }

  expect player.screen().contains("The timer wins. You finished 0 laps")
}

test "when the timer wins, the procession moves, and r starts afresh but keeps the best score" {
  var player = Player.new()
  player.win_laps(2)
  player.press("sr", 400)
  first_frame = player.screen()
  expect first_frame.contains("The timer wins. You finished 2 laps, and your best is 2.")
  player.press("", 20)
  expect player.screen() != first_frame

  player.press("r", 0)
  expect player.screen().contains("Lap 1  20.0s")
  player.press("s", 400)
  expect player.screen().contains("You finished 0 laps, and your best is 2.")
}

test "the title shows until the first move" {
  var player = Player.new()
  expect player.screen().contains("C R O W D E D")
  player.press("d", 0)
  expect not player.screen().contains("C R O W D E D")
}

test "at 80 by 24 the first screen has the title, the lamp and the whole stair" {
  var player = Player.new(seed: 7)
  expect player.screen().lines() == [
    "       Lap 1  20.0s  Rewinds 3  ━━━━━━━━━━━━━━━━━━━━━━━━━━━━━━━━━━━━━━━━",
    "            Jump for the lamp, and then get to the door at the top.",
    "                                            ┊",
    "               T H E   C R O W D E D   E N D L E S S   S T A I R               ·",
    "                                            ┊   ·           ·",
    "        The top leads back to the bottom, and every lap leaves a ghost.",
    "   ·  The lamps get higher, and only the ghosts' heads will get you there.",
    "       So jump on the spot now and then: a later you will ride that jump.",
    "                                            ┊",
    "                                            ┊            ·              ·",
    "                                            ┊",
    "                                            ┊         ·         ·        ▄▄▄",
    "                                            ┊                           █ █ █",
    "                                            ┊                           █▀█▀█",
    "                                            ▄                           █ █ █▀▀▀",
    "            ·                             (▀▀▀)                    ▀▀▀▀▀▀▀▀▀████",
    "                                             ·            ▀▀▀▀▀▀▀▀▀█████████████",
    "                                                 ▀▀▀▀▀▀▀▀▀██████████████████████",
    "    ▄▄▄                                 ▀▀▀▀▀▀▀▀▀███████████████████████████████",
    "   █ ▾ █                       ▀▀▀▀▀▀▀▀▀████████████████████████████████████████",
    "   █▄█▄█              ▀▀▀▀▀▀▀▀▀█████████████████████████████████████████████████",
    "   █▄▀▄█     ▀▀▀▀▀▀▀▀▀██████████████████████████████████████████████████████████",
    "    ▀▀▀▀▀▀▀▀▀███████████████████████████████████████████████████████████████████",
    " ← → run   ↓ stop   Space jump   z hourglass   q quit   (The clock is waiting.)",
  ]
}

test "the title is left out where it would cover the lamp, or be cut off" {
  var player = Player.new(each((80, 16), (60, 20), (36, 24)), seed: 7)
  screen = player.screen()
  expect ["C R O W D E D", "leads back", "get higher", "on the spot"].all(
    words => not screen.contains(words)
  )
}

test "the first lamp shows at 80 by 16 and at 60 by 20" {
  var player = Player.new(each((80, 16), (60, 20)), seed: 7)
  expect player.screen().contains("(▀▀▀)")
}

test "at 36 columns an arrow on the lamp's row points to it, until any of it is in view" {
  var player = Player.new((36, 24), seed: 7)

  // The lamp begins 39 pixels along, and the screen ends 17 past the climber's left side.
  while player.app.game.climber.spot.x < 22 * 8 {
    expect player.screen().lines()[15].char_list().find('▶') == 35
    player.press("d ", 1)
  }

  expect not player.screen().contains("▶") and player.screen().lines()[15].ends_with("▀")
}

test "a game can be drawn to its end on a screen of any size" {
  var player = Player.new(each((0, 0), (1, 1), (2, 4), (40, 12), (71, 24), (300, 90)))
  player.press("", 1)
  player.win_laps(2)
  player.press("d ", 10)
  player.play([], 385)
  player.press("", 10)
  expect player.app.game.phase is :over
}

test "a small screen follows the climber, however high and far" {
  var player = Player.new((30, 12))
  player.win_laps(7)
  for moves in bot.plan_lap(player.app.game) {
    player.play(moves)
    expect player.screen().contains("▾")
  }
}

test "keys that spill over from one lap don't start the next" {
  var player = Player.new()
  player.rush_until_lap_ends()
  for _ in 0..15 { player.press("d ", 1) }
  expect player.screen().contains("Lap 2  20.0s") and player.app.game.phase is :ready
  player.press("d", 2)
  expect player.screen().contains("Lap 2  19.9s")
}

test "the bottom line names the keys that work, and says when the clock is waiting" {
  running = "← → run   ↓ stop   Space jump   z hourglass   q quit"
  waiting = "{running}   (The clock is waiting.)"
  var player = Player.new(seed: 7)
  player.hop_until(140)
  for (keys, ticks, help) in [
    ("", 14, "q quit   (The clock is waiting.)"),
    ("", 1, waiting),
    ("z", 0, "→ one tick   ↑ one second   z close   q quit"),
    ("zs", 30, running),
    ("z", 0, "← → one tick   ↓ ↑ one second   z close   q quit"),
    ("d", 0, "← → one tick   ↓ ↑ one second   z close   q quit"),
    ("s", 0, "← → one tick   ↓ ↑ one second   Enter rewind   z close   q quit"),
    ("s", 0, "→ one tick   ↑ one second   Enter rewind   z close   q quit"),
    ("z", 5, waiting),
    ("s", 0, running),
    ("za{enter_key}", 5, waiting),
    ("s", 371, "r play again   z hourglass   q quit"),
    ("z", 0, "← one tick   ↓ one second   z close   q quit"),
    ("a", 0, "← → one tick   ↓ ↑ one second   Enter rewind   z close   q quit"),
  ] {
    player.press(keys, ticks)
    expect player.line(23) == help
  }
}

// The seeds whose first lamp is 39 pixels along, over the fifth step.
const fifth_step_seeds: List<Int> = [1, 3, 7, 14, 15, 17, 18, 20]

// Which step the lamp is over, counting from 1.
fn Player.lamp_step(self) -> Int { (@app.game.lamp.spot.x + 23) / 72 + 1 }

test "after the hopping lap the lamp has moved on, with its ghost, its shadow and its countdown" {
  var player = Player.on_lap_two()
  lamp = copy player.app.game.lamp
  expect player.lamp_step() is not 1 | 5 and lamp.spot.y == 16 * (player.lamp_step() - 1) + 8 * 8
  expect lamp == Player.on_lap_two().app.game.lamp

  // The shadow's head is in the lamp's middle column, and so is the chain.
  column = 4 + lamp.spot.x / 8 + 1
  rows = player.screen().lines().map(line => line.char_list())
  expect rows[2][column] == '┊' and rows[16][column] == '█'

  player.press(down_key, 0)
  for _ in 0..140 {
    if not player.line(1).ends_with(" 0.0s.") { player.press("", 1) }
  }

  ghost = player.app.game.ghosts[0].at(player.app.game.tick())
  expect player.line(1) == "Ghost 1 will be under the lamp in  0.0s."
  expect ghost.x == lamp.spot.x and 0 <= lamp.spot.y - ghost.y - 32 <= 45
}

test "the hopping lap sends the lamp from the fifth step to others, which the seed chooses" {
  var steps = Set<Int>()
  for seed in fifth_step_seeds {
    var player = Player.new((20, 4), seed)
    expect player.app.game.lamp.spot == Spot { x: 39 * 8, y: 64 + 5 * 8 }
    player.hop_until(140)
    expect player.app.game.ghosts.size == 1
    steps.add(player.lamp_step())
  }

  expect not steps.has(5) and steps.size > 1
}

test "a short pause on another step gets the lamp, and a long one on the same step doesn't" {
  var player = Player.new((20, 4), seed: fifth_step_seeds[each(0..8)])
  player.finish_hopping_lap(pauses: [(20, 1), (40, 5)])
  expect player.app.game.lamp.spot.x == 20 * 8
}

test "with a pause only on the lamp's own step, the next goes over a place that the ghost passes" {
  var player = Player.new((20, 4), seed: 7)
  player.finish_hopping_lap(pauses: [(40, 5)])
  game = player.app.game
  expect player.lamp_step() != 5 and game.ghosts[0].path.any(spot => spot.x == game.lamp.spot.x)
}

test "a pause at 33 pixels is on the fourth step, and one at 33½ is on the fifth" {
  (stop, x, floor, door) = each((66, 264, 48, 180), (67, 268, 64, 171))
  var player = Player.new((20, 4), seed: 7)
  player.hop_until(stop)
  player.press(down_key, 100 - stop)
  expect player.app.game.climber.spot == Spot { x, y: floor }
  player.finish_hopping_lap()
  expect player.app.game.ghosts[0].path.size - 1 == door
  expect if stop == 66 { player.app.game.lamp.spot.x == 264 } else { player.lamp_step() != 5 }
}

test "a lamp may go back to the step of the one before last" {
  var player = Player.new((20, 4), seed: 7)
  player.finish_hopping_lap(pauses: [(20, 1)])
  expect player.app.game.lamp.spot.x == 20 * 8
  player.rest()
  player.press(down_key, 60)
  for end in [100, 160] {
    player.hop_until(end)
    player.press(down_key + " ", 20)
  }

  player.finish_hopping_lap()
  expect player.app.game.ghosts[1].path.size - 1 == 240
  expect player.app.game.lamp.spot == Spot { x: 40 * 8, y: 64 + 11 * 8 }
}

test "a pause that's rewound doesn't get the lamp" {
  var player = Player.new((20, 4), seed: 7)
  player.hop_until(40)
  player.press(down_key, 100)
  player.rewind_to(40)
  player.finish_hopping_lap(pauses: [(40, 5), (60, 1)])
  expect player.app.game.lamp.spot.x == 60 * 8
}

test "a new game's first lamp may be over the step where the last game ended" {
  var player = Player.new((20, 4), seed: 14)
  expect player.app.game.lamp.spot.x == 39 * 8
  player.press(down_key, 400)
  expect player.app.game.phase is :over
  player.press("r", 0)
  expect player.app.game.phase is :ready and player.app.game.lamp.spot.x == 39 * 8
}

test "with --seed 7 the fourth game is the first again, and the best score outlasts it" {
  var player = Player.new(seed: 7, keeps_seed: true)
  for _ in 0..3 {
    player.press(down_key, 400)
    player.press("r", 0)
    expect player.app.game.phase is :ready and player.app.game.lamp.spot.x == 39 * 8
  }

  player.hop_until(140)
  expect player.app.game.lamp.spot.x == 212
  player.rest()
  player.press(down_key, 400)
  player.press("r" + down_key, 400)
  expect player.line(0) == "The timer wins. You finished 0 laps, and your best is 1."
}

test "a lap that ends on the timer's last tick counts, and the next lamp isn't hung for that tick" {
  var player = Player.new((60, 4), seed: each(149, 281, 344, 410, 469))
  first_step = player.lamp_step()
  player.press(down_key, 260)
  player.finish_hopping_lap()
  expect player.app.game.ghosts[0].path.size - 1 == 400

  x = player.app.game.lamp.spot.x
  expect x >= 9 * 8 and player.lamp_step() != first_step and x != 69 * 8
  expect player.line(1).starts_with("Ghost 1 will be under the lamp in")
}

// The column and the color of each ▲ in the scene's top row.
fn Player.top_arrows(edit self) -> List<(Int, Color)> {
  frame = @frame()
  var arrows = List<(Int, Color)>(), column = 0
  for run in frame.runs()[2] {
    for symbol in run.text.chars {
      if symbol == '▲' { arrows.push((column, run.style.color)) }
      column += 1
    }
  }

  arrows
}

test "in the procession a lamp that's above the screen has an arrow, which lights when it does" {
  (lit, unlit) = (Color.numbered(220), Color.numbered(240))
  var player = Player.new((80, 10), seed: 7)
  expect player.top_arrows() == [(44, lit)]
  player.hop_until(140)
  player.rest()
  expect player.top_arrows() == [(31, lit)]

  player.press(down_key, 400)
  expect player.app.game.phase is :over and player.app.game.replay_tick == 0
  expect player.top_arrows() == [(31, unlit), (44, unlit)]
  player.press("", 145)
  expect player.top_arrows() == [(31, unlit), (44, lit)]
}
