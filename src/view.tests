// The keys, the status lines, and the scene's place on the screen. The countdown and the hourglass
// have files of their own.
import ./bot
import ./player { KeyPress, Player, down_key, enter_key, left_key, right_key, up_key }
import ./stair { Spot }

test "the arrows and the letters both steer" {
  (left, right, stop) = each((left_key, right_key, down_key), ("a", "d", "s"))
  var player = Player.new()
  player.press(right, 5)
  player.press(left, 2)
  player.press(stop, 2)
  expect player.app.game.climber.spot == Spot { x: 12, y: 0 }
  player.press(each(" ", "w", up_key), 1)
  expect player.app.game.climber.spot == Spot { x: 12, y: 9 }
}

test "keys that spill over from one lap don't start the next" {
  var player = Player.new()
  player.rush_until_lap_ends()
  for _ in 0..15 { player.press("d ", 1) }
  expect player.screen().contains("Lap 2  20.0s") and player.app.game.phase is :ready
  player.press("d", 2)
  expect player.screen().contains("Lap 2  19.9s")
}

test "the timer counts down from the first key" {
  var player = Player.new()
  player.press("", 10)
  expect player.screen().contains("Lap 1  20.0s")
  player.press("s", 30)
  expect player.screen().contains("Lap 1  18.5s  Rewinds 3  {"━".repeat(37)}···")
}

test "the timer wins after exactly 20 seconds, whatever keys are pressed meanwhile" (
  keys: List<KeyPress>,
) {
  var player = Player.new((60, 4))  // Each run draws 800 frames, so they're small.
  player.press("s", 0)
  for tick in 0..400 {
    expect player.app.game.phase is :climbing and player.app.game.tick() == tick
    player.press(keys.get(tick)?.bytes else "", 1)
  }

  expect player.screen().contains("The timer wins. You finished 0 laps")
}

test "the bottom line names the keys that work, and says when the clock is waiting" {
  running = "← → run   ↓ stop   Space jump   z hourglass   q quit"
  waiting = "{running}   (The clock is waiting.)"
  var player = Player.new(seed: 7)
  player.hop_until(140)
  for (keys, ticks, help) in [
    ("", 14, "q quit   (The clock is waiting.)"),
    ("", 1, waiting),
    ("z", 0, "→ one tick   ↑ one second   z close   q quit"),
    ("zs", 30, running),
    ("z", 0, "← → one tick   ↓ ↑ one second   z close   q quit"),
    ("d", 0, "← → one tick   ↓ ↑ one second   z close   q quit"),
    ("s", 0, "← → one tick   ↓ ↑ one second   Enter rewind   z close   q quit"),
    ("s", 0, "→ one tick   ↑ one second   Enter rewind   z close   q quit"),
    ("z", 5, waiting),
    ("s", 0, running),
    ("za{enter_key}", 5, waiting),
    ("s", 371, "r play again   z hourglass   q quit"),
    ("z", 0, "← one tick   ↓ one second   z close   q quit"),
    ("a", 0, "← → one tick   ↓ ↑ one second   Enter rewind   z close   q quit"),
  ] {
    player.press(keys, ticks)
    expect player.line(23) == help
  }
}

test "the climber is drawn on the first step" {
  var player = Player.new()
  screen = player.screen()
  expect screen.contains("▄█▄") and screen.contains("▄▀▄")
}

test "the scene on the screen is that of the latest tick" {
  var player = Player.new()
  player.win_laps(1)
  for _ in 0..30 {
    player.press("d ", 1)
    var frame = tui.Frame.new((80, 21))
    scene.draw(edit frame, player.app.game)
    expect player.screen().lines()[2..23] == frame.text().lines()
  }
}

test "a game can be drawn to its end on a screen of any size" {
  var player = Player.new(each((0, 0), (1, 1), (2, 4), (40, 12), (71, 24), (300, 90)))
  player.press("", 1)
  player.win_laps(2)
  player.press("d ", 10)
  player.play([], 385)
  player.press("", 10)
  expect player.app.game.phase is :over
}

test "a small screen follows the climber, however high and far" {
  var player = Player.new((30, 12))
  player.win_laps(7)
  for moves in bot.plan_lap(player.app.game) {
    player.play(moves)
    expect player.screen().contains("▾")
  }
}

test "the title shows until the first move" {
  var player = Player.new()
  expect player.screen().contains("C R O W D E D")
  player.press("d", 0)
  expect not player.screen().contains("C R O W D E D")
}

test "at 80 by 24 the first screen has the title, the lamp and the whole stair" {
  var player = Player.new(seed: 7)
  expect player.screen().lines() == [
    "       Lap 1  20.0s  Rewinds 3  ━━━━━━━━━━━━━━━━━━━━━━━━━━━━━━━━━━━━━━━━",
    "            Jump for the lamp, and then get to the door at the top.",
    "                                            ┊",
    "               T H E   C R O W D E D   E N D L E S S   S T A I R               ·",
    "                                            ┊   ·           ·",
    "        The top leads back to the bottom, and every lap leaves a ghost.",
    "   ·  The lamps get higher, and only the ghosts' heads will get you there.",
    "       So jump on the spot now and then: a later you will ride that jump.",
    "                                            ┊",
    "                                            ┊            ·              ·",
    "                                            ┊",
    "                                            ┊         ·         ·        ▄▄▄",
    "                                            ┊                           █ █ █",
    "                                            ┊                           █▀█▀█",
    "                                            ▄                           █ █ █▀▀▀",
    "            ·                             (▀▀▀)                    ▀▀▀▀▀▀▀▀▀████",
    "                                             ·            ▀▀▀▀▀▀▀▀▀█████████████",
    "                                                 ▀▀▀▀▀▀▀▀▀██████████████████████",
    "    ▄▄▄                                 ▀▀▀▀▀▀▀▀▀███████████████████████████████",
    "   █ ▾ █                       ▀▀▀▀▀▀▀▀▀████████████████████████████████████████",
    "   █▄█▄█              ▀▀▀▀▀▀▀▀▀█████████████████████████████████████████████████",
    "   █▄▀▄█     ▀▀▀▀▀▀▀▀▀██████████████████████████████████████████████████████████",
    "    ▀▀▀▀▀▀▀▀▀███████████████████████████████████████████████████████████████████",
    " ← → run   ↓ stop   Space jump   z hourglass   q quit   (The clock is waiting.)",
  ]
}

test "the title is left out where it would cover the lamp, or be cut off" {
  var player = Player.new(each((80, 16), (60, 20), (36, 24)), seed: 7)
  screen = player.screen()
  expect ["C R O W D E D", "leads back", "get higher", "on the spot"].all(
    words => not screen.contains(words)
  )
}

test "the first lamp shows at 80 by 16 and at 60 by 20" {
  var player = Player.new(each((80, 16), (60, 20)), seed: 7)
  expect player.screen().contains("(▀▀▀)")
}

test "at 36 columns an arrow on the lamp's row points to it, until any of it is in view" {
  var player = Player.new((36, 24), seed: 7)

  // The lamp begins 39 pixels along, and the screen ends 17 past the climber's left side.
  while player.app.game.climber.spot.x < 22 * 8 {
    expect player.screen().lines()[15].char_list().find('▶') == 35
    player.press("d ", 1)
  }

  expect not player.screen().contains("▶") and player.screen().lines()[15].ends_with("▀")
}

// The column and the color of each ▲ in the scene's top row.
fn Player.top_arrows(edit self) -> List<(Int, Color)> {
  frame = @frame()
  var arrows = List<(Int, Color)>(), column = 0
  for run in frame.runs()[2] {
    for symbol in run.text.chars {
      if symbol == '▲' { arrows.push((column, run.style.color)) }
      column += 1
    }
  }

  arrows
}

test "in the procession a lamp that's above the screen has an arrow, which lights when it does" {
  (lit, unlit) = (Color.numbered(220), Color.numbered(240))
  var player = Player.new((80, 10), seed: 7)
  expect player.top_arrows() == [(44, lit)]
  player.hop_until(140)
  player.rest()
  expect player.top_arrows() == [(31, lit)]

  player.press(down_key, 400)
  expect player.app.game.phase is :over and player.app.game.replay_tick == 0
  expect player.top_arrows() == [(31, unlit), (44, unlit)]
  player.press("", 145)
  expect player.top_arrows() == [(31, unlit), (44, lit)]
}
