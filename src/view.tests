import ./bot
import ./player { KeyPress, Player, down_key, enter_key, key_for, left_key, right_key, up_key }
import ./stair { Spot }

test "the arrows and the letters both steer" {
  (left, right, stop) = each((left_key, right_key, down_key), ("a", "d", "s"))
  var player = Player.new()
  player.press(right, 5)
  player.press(left, 2)
  player.press(stop, 2)
  expect player.app.game.climber.spot == Spot { x: 12, y: 0 }
  player.press(each(" ", "w", up_key), 1)
  expect player.app.game.climber.spot == Spot { x: 12, y: 9 }
}

test "the climber is drawn on the first step" {
  var player = Player.new()
  screen = player.screen()
  expect screen.contains("▄█▄") and screen.contains("▄▀▄")
}

test "the scene on the screen is that of the latest tick" {
  var player = Player.new()
  player.win_laps(1)
  for _ in 0..30 {
    player.press("d ", 1)
    var frame = tui.Frame.new((80, 21))
    scene.draw(edit frame, player.app.game)
    expect player.screen().lines()[2..23] == frame.text().lines()
  }
}

test "the timer counts down from the first key" {
  var player = Player.new()
  player.press("", 10)
  expect player.screen().contains("Lap 1  20.0s")
  player.press("s", 30)
  expect player.screen().contains("Lap 1  18.5s  Rewinds 3  {"━".repeat(37)}···")
}

test "the timer wins after exactly 20 seconds, whatever keys are pressed meanwhile" (
  keys: List<KeyPress>,
) {
  var player = Player.new((60, 4))  // Each run draws 800 frames, so they're small.
  player.press("s", 0)
  for tick in 0..400 {
    expect player.app.game.phase is :climbing and player.app.game.tick() == tick
    player.press(keys.get(tick)?.bytes else "", 1)
  }

  expect player.screen().contains("The timer wins. You finished 0 laps")
}

test "when the timer wins, the procession moves, and r starts afresh but keeps the best score" {
  var player = Player.new()
  player.win_laps(2)
  player.press("sr", 400)
  first_frame = player.screen()
  expect first_frame.contains("The timer wins. You finished 2 laps, and your best is 2.")
  player.press("", 20)
  expect player.screen() != first_frame

  player.press("r", 0)
  expect player.screen().contains("Lap 1  20.0s")
  player.press("s", 400)
  expect player.screen().contains("You finished 0 laps, and your best is 2.")
}

test "the title shows until the first move" {
  var player = Player.new()
  expect player.screen().contains("C R O W D E D")
  player.press("d", 0)
  expect not player.screen().contains("C R O W D E D")
}

test "at 80 by 24 the first screen has the title, the lamp and the whole stair" {
  var player = Player.new(seed: 7)
  expect player.screen().lines() == [
    "       Lap 1  20.0s  Rewinds 3  ━━━━━━━━━━━━━━━━━━━━━━━━━━━━━━━━━━━━━━━━",
    "            Jump for the lamp, and then get to the door at the top.",
    "                                            ┊",
    "               T H E   C R O W D E D   E N D L E S S   S T A I R               ·",
    "                                            ┊   ·           ·",
    "        The top leads back to the bottom, and every lap leaves a ghost.",
    "   ·  The lamps get higher, and only the ghosts' heads will get you there.",
    "       So jump on the spot now and then: a later you will ride that jump.",
    "                                            ┊",
    "                                            ┊            ·              ·",
    "                                            ┊",
    "                                            ┊         ·         ·        ▄▄▄",
    "                                            ┊                           █ █ █",
    "                                            ┊                           █▀█▀█",
    "                                            ▄                           █ █ █▀▀▀",
    "            ·                             (▀▀▀)                    ▀▀▀▀▀▀▀▀▀████",
    "                                             ·            ▀▀▀▀▀▀▀▀▀█████████████",
    "                                                 ▀▀▀▀▀▀▀▀▀██████████████████████",
    "    ▄▄▄                                 ▀▀▀▀▀▀▀▀▀███████████████████████████████",
    "   █ ▾ █                       ▀▀▀▀▀▀▀▀▀████████████████████████████████████████",
    "   █▄█▄█              ▀▀▀▀▀▀▀▀▀█████████████████████████████████████████████████",
    "   █▄▀▄█     ▀▀▀▀▀▀▀▀▀██████████████████████████████████████████████████████████",
    "    ▀▀▀▀▀▀▀▀▀███████████████████████████████████████████████████████████████████",
    " ← → run   ↓ stop   Space jump   z hourglass   q quit   (The clock is waiting.)",
  ]
}

test "the title is left out where it would cover the lamp, or be cut off" {
  var player = Player.new(each((80, 16), (60, 20), (36, 24)), seed: 7)
  screen = player.screen()
  expect ["C R O W D E D", "leads back", "get higher", "on the spot"].all(
    words => not screen.contains(words)
  )
}

test "the first lamp shows at 80 by 16 and at 60 by 20" {
  var player = Player.new(each((80, 16), (60, 20)), seed: 7)
  expect player.screen().contains("(▀▀▀)")
}

test "at 36 columns an arrow on the lamp's row points to it, until any of it is in view" {
  var player = Player.new((36, 24), seed: 7)

  // The lamp begins 39 pixels along, and the screen ends 17 past the climber's left side.
  while player.app.game.climber.spot.x < 22 * 8 {
    expect player.screen().lines()[15].char_list().find('▶') == 35
    player.press("d ", 1)
  }

  expect not player.screen().contains("▶") and player.screen().lines()[15].ends_with("▀")
}

test "the hint counts down to the moment when its ghost is under the lamp" {
  var player = Player.new()
  player.win_laps(1)
  :head(0, tick) = player.app.game.lamp.perch else panic("there's only one ghost")
  player.press("s", tick - 2)
  expect player.screen().contains("Ghost 1 will be under the lamp in  0.1s.")
  player.press("", 2)
  expect player.screen().contains("Ghost 1 will be under the lamp in  0.0s.")
  expect player.app.game.ghosts[0].at(player.app.game.tick()).x == player.app.game.lamp.spot.x
}

test "the countdown stays at zero while its ghost stands under the lamp" {
  var player = Player.new()
  player.rush_to(120)
  player.press("s", 160)
  player.rush_until_lap_ends()
  player.rest()
  player.press("s", each(60, 140))
  expect player.app.game.ghosts[0].at(player.app.game.tick()) == Spot { x: 120, y: 16 }
  expect player.app.game.lamp.spot == Spot { x: 120, y: 80 }
  expect player.screen().contains("Ghost 1 will be under the lamp in  0.0s.")
}

test "the hint doesn't promise a ghost that the timer will beat" {
  var player = Player.new()
  player.press("s", 200)
  player.rush_until_lap_ends()
  player.rest()
  player.press("s", 360)
  expect player.screen().lines()[1].trim() == "Ghost 1 won't be under the lamp again in time."
}

const too_late = "Ghost 1 won't be under the lamp again in time."

// Looks ahead to each of these ticks before the lap's first move, and then stands still through
// them.
fn Player.expect_hints(edit self, hints: [(Size, Str)]) {
  for (tick, hint) in hints {
    @press("z" + up_key.repeat(tick / 20) + right_key.repeat(tick % 20), 0)
    expect @line(1).ends_with("s ahead  {hint}")
    @press("z", 0)
  }

  for (tick, hint) in hints {
    @press(down_key, tick - @app.game.tick())
    expect @line(1) == hint
  }
}

test "the countdown leaves out a ghost that comes round too late for a run to the door" {
  var player = Player.on_lap_two()
  expect player.app.game.lamp.spot.x == 212
  expect [53, 194, 335].all(tick => player.app.game.ghosts[0].at(tick).x == 212)
  player.expect_hints([
    (54, "Ghost 1 will be under the lamp in  7.0s."),
    (194, "Ghost 1 will be under the lamp in  0.0s."),
    (195, too_late),
    (200, too_late),
    (335, too_late),
    (399, too_late),
  ])
}

test "a ghost that stands under the lamp counts only while a run would still reach the door" {
  var player = Player.new(seed: 7)
  player.finish_hopping_lap(pauses: [(20, 5)])
  player.rest()
  expect player.app.game.lamp.spot.x == 160
  expect [281, 381].all(tick => player.app.game.ghosts[0].at(tick).x == 160)
  player.expect_hints([
    (281, "Ghost 1 will be under the lamp in  0.0s."),
    (302, "Ghost 1 will be under the lamp in  0.0s."),
    (303, too_late),
    (381, too_late),
  ])
}

// Lap 1 stands under its lamp for nine seconds, and lap 2 jumps on the spot on its head. Lap 2's
// lamp is over another step, so lap 3's can come back here.
fn Player.jump_on_a_ghost(edit self) {
  x = @app.game.lamp.spot.x
  head = Spot { x, y: stair.floor_under(x) + 32 }
  @rush_to(x)
  @press("s", 180)
  @rush_until_lap_ends()
  @rest()
  @press("s", 20)
  while @app.game.climber.spot != head and @app.game.phase is :climbing {
    @press(if @app.game.climber.spot.x < x { "d " } else { "s" }, 1)
  }

  for _ in 0..5 { @press("s ", 20) }
  while @app.game.phase is :climbing { @type_moves(bot.rush_by_way_of_lamp(@app.game)) }
  expect @app.game.ghosts.size == 2
}

test "a ghost that jumps past the lamp isn't under it while its head is over the lamp's foot" {
  var player = Player.new((60, 4), seed: each(1..=24))
  player.jump_on_a_ghost()
  player.rest()
  game = copy player.app.game
  lamp = copy game.lamp.spot
  :head(index, tick) = game.lamp.perch else panic("only the first lamp is over a step")
  expect game.lamp.height() == 11 * 8 and game.ghosts[index].at(tick).y + 32 <= lamp.y

  var ticks_over = 0
  player.play([:stop], 0)
  while player.app.game.phase is :climbing {
    ghost = player.app.game.ghosts[1].at(player.app.game.tick())
    if ghost.x == lamp.x and ghost.y + 32 > lamp.y {
      expect not player.screen().lines()[1].contains(" 0.0s")
      ticks_over += 1
    }

    player.play([])
  }

  expect ticks_over > 0
}

// Stands still for a whole lap, and then sets each tick's hint beside what really came next,
// in time for a run to the door.
fn Player.check_hints(edit self) {
  :head(index, _) = @app.game.lamp.perch else panic("only the first lamp is over a step")
  lamp = copy @app.game.lamp.spot
  var hints = List<Text>(), sightings = List<Bool>()
  @play([:stop], 0)
  while @app.game.phase is :climbing and @app.game.taken_at is none {
    ghost = @app.game.ghosts[index].at(@app.game.tick())
    can_reach_door = lamp.x + 4 * (400 - @app.game.tick()) >= 552
    sightings.push(ghost.x == lamp.x and 0 <= lamp.y - ghost.y - 32 <= 45 and can_reach_door)
    hints.push(@screen().lines()[1].trim())
    @play([])
  }

  expect hints.size == 400
  for tick, hint in hints {
    expect hint
      == if sightings[tick..].find(true) is some(ticks) {
        tenths = (ticks + 1) / 2
        wait = "{tenths / 10}.{tenths % 10}s"
        "Ghost {index + 1} will be under the lamp in {wait.pad_start(5)}."
      } else {
        "Ghost {index + 1} won't be under the lamp again in time."
      }
  }
}

test "the hint says when its ghost is next under the lamp, however that lap dawdled" (
  place: u8,
  dawdles: List<(KeyPress, u8)>,
) {
  var player = Player.new((60, 4))
  player.rush_to(Int(place) * 2)
  player.press("s", 0)
  for (key, ticks) in dawdles.first_items(6) { player.press(key.bytes, ticks % 32) }
  player.rush_until_lap_ends()
  player.rest()
  player.check_hints()
}

test "the hint is right about a lamp that only a jumping ghost gets near" {
  var player = Player.new((60, 4))
  player.win_laps(each(3, 6))
  player.check_hints()
}

test "the hint names the ghost that the lamp was hung for" {
  var player = Player.new(), named = Set<Size>()
  for _ in 0..6 {
    player.win_laps(1)
    :head(index, _) = player.app.game.lamp.perch else panic("only the first lamp is over a step")
    expect player.screen().contains("Ghost {index + 1} will be under the lamp")
    named.add(index)
  }

  expect named.size > 1
}

test "ghost 10 isn't called 0 while lap 11 waits, nor 1 on a status line that's cut short" {
  var player = Player.new()
  player.win_laps(10)
  expect player.screen().contains("Ghost 10 will") and not player.screen().contains("▾0")

  for columns in 0..=12 {
    advice = player.advice_at(columns)
    expect advice.contains("1") == (columns > 8) and advice.contains("10") == (columns > 8)
  }
}

test "a game can be drawn to its end on a screen of any size" {
  var player = Player.new(each((0, 0), (1, 1), (2, 4), (40, 12), (71, 24), (300, 90)))
  player.press("", 1)
  player.win_laps(2)
  player.press("d ", 10)
  player.play([], 385)
  player.press("", 10)
  expect player.app.game.phase is :over
}

test "a small screen follows the climber, however high and far" {
  var player = Player.new((30, 12))
  player.win_laps(7)
  for moves in bot.plan_lap(player.app.game) {
    player.play(moves)
    expect player.screen().contains("▾")
  }
}

test "keys that spill over from one lap don't start the next" {
  var player = Player.new()
  player.rush_until_lap_ends()
  for _ in 0..15 { player.press("d ", 1) }
  expect player.screen().contains("Lap 2  20.0s") and player.app.game.phase is :ready
  player.press("d", 2)
  expect player.screen().contains("Lap 2  19.9s")
}

// How many whole pixels along the climber is shown, on a screen of 80 columns.
fn Player.pixels_along(edit self) -> Int {
  column = @screen().lines().filter_map(line => line.char_list().find('▾')).first()
  (column else panic("the climber is out of view")) - 5
}

test "the hourglass stops the clock and looks back, and then the clock waits for a move" {
  var player = Player.new(seed: 7)
  player.press(right_key, 10)
  player.press("z", 500)
  expect player.pixels_along() == 5 and player.line(0).contains("19.5s")
  expect player.line(1) == "Now  Jump for the lamp, and then get to the door at the top."

  player.press(left_key.repeat(4), 3)
  expect player.pixels_along() == 3 and player.line(0).contains("19.7s")
  expect player.line(1).starts_with("0.20s back  Jump")

  player.press(down_key, 3)
  expect player.pixels_along() == 0 and player.line(0).contains("20.0s")
  expect player.line(1).starts_with("0.50s back  Jump")
  at_start = player.screen()
  player.press(left_key, 3)
  expect player.screen() == at_start

  player.press("z", 500)
  expect player.pixels_along() == 5 and player.line(0).contains("19.5s  Rewinds 3")
  expect player.line(1).starts_with("Jump")
  player.press(right_key, 1)
  expect player.app.game.tick() == 11 and player.app.game.climber.spot.x == 44
}

test "the arrows and the letters both look along the lap, and other keys do nothing" {
  (left, right, up, down) = each((left_key, right_key, up_key, down_key), ("a", "d", "w", "s"))
  var player = Player.new()
  player.press("s", 30)
  player.press("z", 0)
  for (keys, time) in [
    (left, "0.05s back"),
    (down, "1.05s back"),
    (" rx", "1.05s back"),
    (up, "0.05s back"),
    (right, "Now"),
    (right, "0.05s ahead"),
    (up.repeat(19), "18.50s ahead"),
    (right, "18.50s ahead"),
    (left, "18.45s ahead"),
  ] {
    player.press(keys, 1)
    expect player.line(1).starts_with("{time}  Jump")
  }

  // The Space didn't leave a jump waiting.
  player.press("zs", 1)
  expect player.app.game.tick() == 31 and player.app.game.climber.spot == stair.start
}

test "looking keeps a move that was made since the last tick" {
  var player = Player.new()
  player.press("s", 5)
  player.press(" zaz", 9)
  player.press("d", 1)
  expect player.app.game.tick() == 6 and player.app.game.climber.spot == Spot { x: 4, y: 9 }
}

test "the hourglass shows where a ghost will be, with that tick's timer and countdown" {
  var player = Player.on_lap_two()
  waiting = player.screen()
  player.press("z" + up_key.repeat(2) + right_key.repeat(13), 1)
  expect player.line(0).contains("17.4s") and player.pixels_along() == 0
  player.press(enter_key, 1)
  expect player.line(1) == "2.65s ahead  Ghost 1 will be under the lamp in  0.0s."
  expect player.app.game.ghosts[0].at(53).x == player.app.game.lamp.spot.x
  expect player.screen().lines()[2..23] != waiting.lines()[2..23]

  // The ghost has gone round, so the scene is the one that the lap begins with.
  player.press(up_key.repeat(4) + right_key.repeat(8) + enter_key, 1)
  expect player.line(1).starts_with("7.05s ahead")
  expect player.screen().lines()[2..23] == waiting.lines()[2..23]

  player.press(up_key.repeat(14) + enter_key, 1)
  expect player.line(0).contains(" 0.0s") and player.line(1).starts_with("20.00s ahead")
  player.press("z", 30)
  expect player.screen() == waiting and waiting.contains("Lap 2  20.0s  Rewinds 3")
}

test "each past tick has the timer, the hint and the scene that it had then" {
  var player = Player.on_lap_two(), screens = List<Text>()
  while player.app.game.climber.spot.x < 500 {
    screens.push(player.screen())
    player.type_moves(bot.rush_by_way_of_lamp(player.app.game))
  }

  expect screens[0].contains("Ghost 1 will") and player.screen().contains("The door is open!")
  player.press("z", 0)
  for screen in screens.reversed() {
    player.press("a", 0)
    (now, then) = (player.screen(), screen.lines())
    expect now.lines()[0] == then[0] and now.lines()[2..23] == then[2..23]
    expect now.lines()[1].ends_with("s back  {then[1].trim()}")
  }
}

test "looking ahead brings a high lamp and its ghost into view" {
  var player = Player.new(seed: 7)
  player.win_laps(10)
  waiting = player.screen()
  expect waiting.contains("▲") and not waiting.contains("▀▀▀)")

  player.press("z", 0)
  for _ in 0..400 {
    if not player.line(1).ends_with(" 0.0s.") { player.press(right_key, 0) }
  }

  :head(index, _) = player.app.game.lamp.perch else panic("only the first lamp is over a step")
  frame = player.frame()
  scene_runs = frame.runs()[2..23].flat_map(runs => runs)
  for color in [Color.numbered(220), scene.ghost_color(index)] {
    expect scene_runs.any(run => run.style.color == color and run.text.contains("▀"))
  }

  expect player.line(1).ends_with(" 0.0s.") and not frame.text().contains("▲")
  player.press("z", 1)
  expect player.screen() == waiting
}

test "z is ignored in the rest after a lap" {
  var player = Player.new(seed: 7)
  player.hop_until(140)
  for _ in 0..15 {
    player.press("z", 1)
    expect player.line(1).starts_with("Ghost 1")
  }

  player.press("z", 0)
  expect player.line(1).starts_with("Now  Ghost 1")
}

test "the hourglass opens on a lost lap, and closes on the procession where it was" {
  var player = Player.on_lap_two()
  player.press(down_key, 400 + 33)
  procession = player.screen()
  expect procession.contains("The timer wins") and player.app.game.replay_tick == 33

  player.press("z", 10)
  lost_lap = player.screen()
  expect player.line(0).starts_with("Lap 2   0.0s") and player.line(1).starts_with("Now  Ghost 1")
  player.press(right_key + "r" + enter_key, 10)
  expect player.screen() == lost_lap

  player.press("sz", 0)
  expect player.screen() == procession
  player.press("", 1)
  expect player.app.game.replay_tick == 34
}

test "the time at the start of a short status line doesn't cut ghost 10 to 1" {
  var player = Player.new()
  player.win_laps(10)
  (keys, lead) = each(("z", "Now  "), ("zd", "0.05s ahead  "))
  player.press(keys, 0)
  for columns in 1..=30 {
    (advice, fits) = (player.advice_at(columns), columns > lead.size + 8)
    expect advice.contains("1") == fits and advice.contains("Ghost 10") == fits
  }
}

test "a countdown that doesn't fit has a short form, which keeps its time" {
  var player = Player.on_lap_two()
  expect player.advice_at(40) == "Ghost 1 will be under the lamp in  2.7s."
  for columns in [39, 36, 17] { expect player.advice_at(columns) == "Ghost 1 in  2.7s." }
  expect player.advice_at(14) == "Ghost 1 in …"

  player.press("z" + up_key, 0)
  expect player.advice_at(53) == "1.00s ahead  Ghost 1 will be under the lamp in  1.7s."
  for columns in [52, 50, 30] {
    expect player.advice_at(columns) == "1.00s ahead  Ghost 1 in  1.7s."
  }

  player.press(up_key.repeat(9), 0)
  expect player.advice_at(36) == "10.00s ahead  Ghost 1 is too late."
}

// Sets the countdown on a screen of each width beside the one on a wide screen.
fn Player.check_every_width(self) {
  whole = @advice_at(80)
  (lead, some(rest)) = whole.cut_text("Ghost ") else panic("there's no countdown")
  number = rest.cut(' ').0
  time = rest.cut_text("lamp in ").1?.trim_suffix(".")
  short = "{lead}Ghost {number} "
    + if time is some(padded) { "in {padded}." } else { "is too late." }

  for columns in 1..=70 {
    line = @advice_at(columns)
    if whole.size <= columns {
      expect line == whole
    } else if short.size <= columns {
      expect line == short
    } else {
      // It's cut short, and has no digit that isn't part of a whole number or a whole time.
      kept = line.strip_suffix("…") else panic("it isn't marked as cut short: {line}")
      expect short.starts_with(kept) and kept.size >= min(columns - 1, lead.size)
      figures = kept.trim_prefix(lead.first_bytes(kept.size)).words().filter(w => w[0].is_digit())
      expect figures.all(word => word == number or word == time?.trim())
      expect figures.has(number) == (columns > "{lead}Ghost {number}".size)
    }
  }
}

test "at any width the countdown says as much as fits, and shows no part of a number or a time" {
  var player = Player.new()
  laps = each(1, 10)
  if laps == 1 {
    // This ghost is slow, so its countdown begins at over ten seconds.
    player.press("s", 220)
    player.rush_until_lap_ends()
    expect not player.advice_at(80).contains("in  ")
  } else {
    player.win_laps(laps)
  }

  player.rest()
  expect player.advice_at(80).starts_with("Ghost {laps} will")
  player.check_every_width()
  player.press("s", 20)
  player.check_every_width()
  player.press("zs", 0)
  for _ in 0..=20 {
    player.check_every_width()
    player.press("w", 0)
  }

  expect player.advice_at(80).contains("won't")
  player.press("zs", 379)
  player.check_every_width()
}

test "a rewind hangs in the air until a move, and keeps a jump key that was waiting by then" {
  (tick, height_on_20) = each((18, 9), (17, 0))
  var player = Player.new(seed: 7)
  player.press(" ", 17)
  player.press(" ", 13)
  expect player.app.game.trail[19].y == 0 and player.app.game.trail[20].y == 9

  player.rewind_to(tick)
  player.press("", 50)
  expect player.app.game.tick() == tick and player.app.game.climber.spot.y > 0
  expect player.line(0).contains("Rewinds 2") and player.line(1).starts_with("Jump")

  player.press(down_key, 30 - tick)
  trail = player.app.game.trail
  expect trail[18].y > 0 and trail[19].y == 0 and trail[20].y == height_on_20
  expect trail[19..].all(spot => spot.y == 0) == (tick == 17)
}

test "a rewind gives the lamp back only if it was taken later" {
  (tick, x, has_lamp) = each((72, 288, false), (73, 292, true))
  var player = Player.new(seed: 7)
  player.hop_until(100)
  expect player.app.game.taken_at == 73
  player.rewind_to(tick)
  player.press(down_key, 30)
  expect player.app.game.climber.spot == Spot { x, y: 64 }
  expect player.line(1).starts_with("The door is open!") == has_lamp
  expect player.screen().contains("█▀█▀█") != has_lamp and player.screen().contains("┊") != has_lamp
}

test "what's rewound is in no ghost and hangs no lamp, and a lap with no rewind earns one" {
  plain = Player.on_lap_two()
  var player = Player.new(seed: 7)
  player.hop_until(50)
  for _ in 0..15 { player.press(down_key + " ", 10) }
  expect player.app.game.tick() == 200
  player.rewind_to(50)
  player.hop_until(140)
  expect player.app.game.ghosts == plain.app.game.ghosts
  expect player.app.game.ghosts[0].path.size == 141
  expect player.app.game.lamp == plain.app.game.lamp and player.app.game.lamp.spot.x == 212
  expect player.line(0).starts_with("Lap 2  20.0s  Rewinds 2")

  for lap in 3..=4 {
    player.rest()
    for moves in bot.plan_lap(player.app.game) {
      // After a look, the clock waits for a move.
      if not moves.is_empty() { player.press("zawz", 0) }
      player.type_moves(moves)
    }

    expect player.line(0).starts_with("Lap {lap}  20.0s  Rewinds 3")
  }
}

test "a rewind takes a lost lap up again, and the procession has just what was kept" {
  var player = Player.new(seed: 7)
  player.press(down_key, 400 + 25)
  player.press("z" + down_key + down_key + enter_key, 50)
  expect player.line(0).starts_with("Lap 1   2.0s  Rewinds 2")
  player.press(" ", 39)
  expect player.line(0).starts_with("Lap 1   0.1s")
  player.press("", 1)
  expect player.line(0).starts_with("The timer wins")

  for tick in 0..=400 {
    [walker] = player.app.game.procession() else panic("there's only one lap")
    expect walker.x == 0 and (walker.y > 0) == (360 < tick < 379)
    player.press("", 1)
  }
}

test "with no rewinds left the hourglass only looks, and a new game has three again" {
  var player = Player.new(seed: 7)
  player.press(down_key, 30)
  for tick in [25, 20, 10] { player.rewind_to(tick) }
  expect player.line(0).starts_with("Lap 1  19.5s  Rewinds 0")

  player.rewind_to(9)
  expect player.line(1).starts_with("0.05s back") and not player.line(23).contains("Enter")
  player.press(up_key + enter_key, 1)
  expect player.line(1).starts_with("0.95s ahead")

  player.press("z" + down_key, 390)
  player.rewind_to(380)
  expect player.line(0).contains("Rewinds 0") and player.line(1).starts_with("1.00s back")
  expect not player.line(23).contains("Enter")
  player.press("zr", 0)
  expect player.line(0).starts_with("Lap 1  20.0s  Rewinds 3")
}

test "Enter does nothing on the present, or with the hourglass closed" {
  var player = Player.new()
  player.press("d", 10)
  for keys in ["", "z", "az"] {
    player.press(keys, 0)
    screen = player.screen()
    player.press(enter_key, 0)
    expect player.screen() == screen and screen.contains("19.5s  Rewinds 3")
  }
}

test "a rewind to the lap's start forgets the first move, and still counts as spent" {
  var player = Player.new(seed: 7)
  first_screen = player.screen()
  player.press("d ", 10)
  player.rewind_to(0)
  player.press("", 5)
  expect player.screen() == first_screen.replace("Rewinds 3", "Rewinds 2")
  player.press("s", 1)
  expect player.app.game.climber.spot == stair.start

  player.rewind_to(0)
  player.hop_until(140)
  expect player.line(0).starts_with("Lap 2  20.0s  Rewinds 1")
}

test "the bottom line names the keys that work, and says when the clock is waiting" {
  running = "← → run   ↓ stop   Space jump   z hourglass   q quit"
  waiting = "{running}   (The clock is waiting.)"
  var player = Player.new(seed: 7)
  player.hop_until(140)
  for (keys, ticks, help) in [
    ("", 14, "q quit   (The clock is waiting.)"),
    ("", 1, waiting),
    ("z", 0, "→ one tick   ↑ one second   z close   q quit"),
    ("zs", 30, running),
    ("z", 0, "← → one tick   ↓ ↑ one second   z close   q quit"),
    ("d", 0, "← → one tick   ↓ ↑ one second   z close   q quit"),
    ("s", 0, "← → one tick   ↓ ↑ one second   Enter rewind   z close   q quit"),
    ("s", 0, "→ one tick   ↑ one second   Enter rewind   z close   q quit"),
    ("z", 5, waiting),
    ("s", 0, running),
    ("za{enter_key}", 5, waiting),
    ("s", 371, "r play again   z hourglass   q quit"),
    ("z", 0, "← one tick   ↓ one second   z close   q quit"),
    ("a", 0, "← → one tick   ↓ ↑ one second   Enter rewind   z close   q quit"),
  ] {
    player.press(keys, ticks)
    expect player.line(23) == help
  }
}

// A slow model of the hourglass. It writes down the moves and the ticks, rewinds by crossing the
// latest ones out, and then plays the rest on a new game, which never looks or rewinds.
type Diary {
  seed: Int,
  keeps_seed: Bool,
  game: Game,
  // Each entry is a move, or none for a tick.
  entries: List<Move?> = [],
  // How many entries there were just after each tick of this lap.
  tick_ends: List<Size> = [0],
  shown: Int? = none,
  is_waiting: Bool = false,
  rest: Int = 0,
  rewinds: Int = 3,
  spent_this_lap: Int = 0,
}

fn Diary.new(seed: Int, keeps_seed: Bool) -> Diary {
  Diary { seed, keeps_seed, game: Game.new(seed) }
}

table Button | bytes: Str | move: Move? | look: Int {
  left       | "a"        | :left       | -1
  right      | "d"        | :right      | 1
  down       | "s"        | :stop       | -20
  up         | "w"        | :jump       | 20
  space      | " "        | :jump       | 0
  z          | "z"        | none        | 0
  enter      | "\r"       | none        | 0
  r          | "r"        | none        | 0
}

fn button_for(move: Move) -> Button {
  Button.all.first_where(button => button.bytes == key_for(move)) else panic("it has no button")
}

fn Diary.press(edit self, button: Button) {
  present = @tick_ends.size - 1
  if @shown is some(shown) {
    @shown = (shown + button.look).clamp(0, 400)
    if button is :z { (@shown, @is_waiting) = (none, present < 400) }
    if button is :enter and shown < present and @rewinds > 0 { @rewind(shown) }
  } else if button is :r and present == 400 {
    self = Diary.new(if @keeps_seed { @seed } else { @seed + 1 }, @keeps_seed)
  } else if @rest == 0 and button is :z {
    @shown = present
  } else if @rest == 0 and button.move is some(move) {
    @entries.push(move)
    @game.steer(move)
    @is_waiting = false
  }
}

fn Diary.rewind(edit self, tick: Size) {
  @entries.truncate(@tick_ends[tick])
  @tick_ends.truncate(tick + 1)
  (@shown, @is_waiting) = (none, true)
  @rewinds -= 1
  @spent_this_lap += 1
  @game = Game.new(@seed)
  for entry in @entries {
    if entry is some(move) { @game.steer(move) } else { @game.advance() }
  }
}

fn Diary.advance(edit self) {
  if @shown is not none or @is_waiting { return }
  @rest = max(@rest - 1, 0)
  was_climbing = @game.phase is :climbing
  @entries.push(none)
  @game.advance()
  if not was_climbing { return }
  @tick_ends.push(@entries.size)
  if @game.phase is :ready {
    if @spent_this_lap == 0 and @rewinds < 3 { @rewinds += 1 }
    (@tick_ends, @rest, @spent_this_lap) = ([@entries.size], 15, 0)
  }
}

// The real game and the model, side by side.
type Twins { player: Player, diary: Diary }

fn Twins.press(edit self, button: Button) {
  @player.press(button.bytes, 0)
  @diary.press(button)
  @compare()
}

fn Twins.wait(edit self, ticks: Size) {
  @player.play([], ticks)
  for _ in 0..ticks { @diary.advance() }
  @compare()
}

fn Twins.compare(self) {
  (real, model) = (@player.app.game, @diary.game)
  expect real.phase == model.phase and real.replay_tick == model.replay_tick
  expect real.climber == model.climber and real.trail == model.trail
  expect real.lamp == model.lamp and real.taken_at == model.taken_at
  expect real.ghosts == model.ghosts and real.trophies == model.trophies
  expect @player.app.rewinds == @diary.rewinds and @player.app.looked_at() == @diary.shown
}

// Keys that are pressed at random seldom finish a lap or rewind one, so some steps do that whole.
type Step = press(Button) | wait(u8) | rush(u8) | rewind(u8) | lose

fn Twins.take_step(edit self, step: Step) {
  match step {
    :press(button) => @press(button)
    :wait(ticks) => @wait(ticks % 32)
    :rush(turns) => for _ in 0..=turns % 32 {
      for move in bot.rush_by_way_of_lamp(@diary.game) { @press(button_for(move)) }
      @wait(8)
    }
    :rewind(back) => {
      @press(:z)
      for _ in 0..back / 4 % 8 { @press(:down) }
      for _ in 0..=back % 4 { @press(:left) }
      @press(:enter)
    }
    :lose => {
      @press(:left)
      @wait(410)
    }
  }
}

fn Twins.new(seed: Int, keeps_seed: Bool = false) -> Twins {
  Twins { player: Player.new((20, 4), seed, keeps_seed), diary: Diary.new(seed, keeps_seed) }
}

test "however you look and rewind, the game is one with just the moves that you kept" (
  seed: u8,
  keeps_seed: Bool,
  steps: List<Step>,
) {
  var twins = Twins.new(seed, keeps_seed)
  for step in steps { twins.take_step(step) }
}

test "with a kept seed, the same moves get the same lamps, whatever the games before them were" (
  seed: u8,
  games: [List<Step>; 2],
) {
  var twins = Twins.new(seed, keeps_seed: true)
  for steps in games {
    for step in steps.first_items(8) { twins.take_step(step) }
    if twins.diary.shown is not none { twins.press(:z) }
    for step in [Step.wait(15), :lose, :press(:r), :rush(31)] { twins.take_step(step) }
    expect not twins.player.app.game.ghosts.is_empty()
  }
}

test "the model agrees over several laps, with rewinds among ghosts and out of a procession" {
  var twins = Twins.new(7)
  for laps in 1..=2 {
    for step in [Step.wait(15), :rush(8), :rewind(5)] { twins.take_step(step) }
    for _ in 0..50 {
      if twins.diary.game.ghosts.size < laps { twins.take_step(:rush(0)) }
    }

    expect twins.diary.game.ghosts.size == laps and twins.diary.rewinds == 3 - laps
  }

  for step in [Step.wait(15), :rush(5), :lose, :rewind(31), :lose] { twins.take_step(step) }
  expect twins.diary.game.phase is :over and twins.diary.rewinds == 0
}

// The seeds whose first lamp is 39 pixels along, over the fifth step.
const fifth_step_seeds: List<Int> = [1, 3, 7, 14, 15, 17, 18, 20]

// Which step the lamp is over, counting from 1.
fn Player.lamp_step(self) -> Int { (@app.game.lamp.spot.x + 23) / 72 + 1 }

test "after the hopping lap the lamp has moved on, with its ghost, its shadow and its countdown" {
  var player = Player.on_lap_two()
  lamp = copy player.app.game.lamp
  expect player.lamp_step() is not 1 | 5 and lamp.spot.y == 16 * (player.lamp_step() - 1) + 8 * 8
  expect lamp == Player.on_lap_two().app.game.lamp

  // The shadow's head is in the lamp's middle column, and so is the chain.
  column = 4 + lamp.spot.x / 8 + 1
  rows = player.screen().lines().map(line => line.char_list())
  expect rows[2][column] == '┊' and rows[16][column] == '█'

  player.press(down_key, 0)
  for _ in 0..140 {
    if not player.line(1).ends_with(" 0.0s.") { player.press("", 1) }
  }

  ghost = player.app.game.ghosts[0].at(player.app.game.tick())
  expect player.line(1) == "Ghost 1 will be under the lamp in  0.0s."
  expect ghost.x == lamp.spot.x and 0 <= lamp.spot.y - ghost.y - 32 <= 45
}

test "the hopping lap sends the lamp from the fifth step to others, which the seed chooses" {
  var steps = Set<Int>()
  for seed in fifth_step_seeds {
    var player = Player.new((20, 4), seed)
    expect player.app.game.lamp.spot == Spot { x: 39 * 8, y: 64 + 5 * 8 }
    player.hop_until(140)
    expect player.app.game.ghosts.size == 1
    steps.add(player.lamp_step())
  }

  expect not steps.has(5) and steps.size > 1
}

test "a short pause on another step gets the lamp, and a long one on the same step doesn't" {
  var player = Player.new((20, 4), seed: fifth_step_seeds[each(0..8)])
  player.finish_hopping_lap(pauses: [(20, 1), (40, 5)])
  expect player.app.game.lamp.spot.x == 20 * 8
}

test "with a pause only on the lamp's own step, the next goes over a place that the ghost passes" {
  var player = Player.new((20, 4), seed: 7)
  player.finish_hopping_lap(pauses: [(40, 5)])
  game = player.app.game
  expect player.lamp_step() != 5 and game.ghosts[0].path.any(spot => spot.x == game.lamp.spot.x)
}

test "a pause at 33 pixels is on the fourth step, and one at 33½ is on the fifth" {
  (stop, x, floor, door) = each((66, 264, 48, 180), (67, 268, 64, 171))
  var player = Player.new((20, 4), seed: 7)
  player.hop_until(stop)
  player.press(down_key, 100 - stop)
  expect player.app.game.climber.spot == Spot { x, y: floor }
  player.finish_hopping_lap()
  expect player.app.game.ghosts[0].path.size - 1 == door
  expect if stop == 66 { player.app.game.lamp.spot.x == 264 } else { player.lamp_step() != 5 }
}

test "a lamp may go back to the step of the one before last" {
  var player = Player.new((20, 4), seed: 7)
  player.finish_hopping_lap(pauses: [(20, 1)])
  expect player.app.game.lamp.spot.x == 20 * 8
  player.rest()
  player.press(down_key, 60)
  for end in [100, 160] {
    player.hop_until(end)
    player.press(down_key + " ", 20)
  }

  player.finish_hopping_lap()
  expect player.app.game.ghosts[1].path.size - 1 == 240
  expect player.app.game.lamp.spot == Spot { x: 40 * 8, y: 64 + 11 * 8 }
}

test "a pause that's rewound doesn't get the lamp" {
  var player = Player.new((20, 4), seed: 7)
  player.hop_until(40)
  player.press(down_key, 100)
  player.rewind_to(40)
  player.finish_hopping_lap(pauses: [(40, 5), (60, 1)])
  expect player.app.game.lamp.spot.x == 60 * 8
}

test "a new game's first lamp may be over the step where the last game ended" {
  var player = Player.new((20, 4), seed: 14)
  expect player.app.game.lamp.spot.x == 39 * 8
  player.press(down_key, 400)
  expect player.app.game.phase is :over
  player.press("r", 0)
  expect player.app.game.phase is :ready and player.app.game.lamp.spot.x == 39 * 8
}

test "with --seed 7 the fourth game is the first again, and the best score outlasts it" {
  var player = Player.new(seed: 7, keeps_seed: true)
  for _ in 0..3 {
    player.press(down_key, 400)
    player.press("r", 0)
    expect player.app.game.phase is :ready and player.app.game.lamp.spot.x == 39 * 8
  }

  player.hop_until(140)
  expect player.app.game.lamp.spot.x == 212
  player.rest()
  player.press(down_key, 400)
  player.press("r" + down_key, 400)
  expect player.line(0) == "The timer wins. You finished 0 laps, and your best is 1."
}

test "a lap that ends on the timer's last tick counts, and the next lamp isn't hung for that tick" {
  var player = Player.new((60, 4), seed: each(149, 281, 344, 410, 469))
  first_step = player.lamp_step()
  player.press(down_key, 260)
  player.finish_hopping_lap()
  expect player.app.game.ghosts[0].path.size - 1 == 400

  x = player.app.game.lamp.spot.x
  expect x >= 9 * 8 and player.lamp_step() != first_step and x != 69 * 8
  expect player.line(1).starts_with("Ghost 1 will be under the lamp in")
}

// The column and the color of each ▲ in the scene's top row.
fn Player.top_arrows(edit self) -> List<(Int, Color)> {
  frame = @frame()
  var arrows = List<(Int, Color)>(), column = 0
  for run in frame.runs()[2] {
    for symbol in run.text.chars {
      if symbol == '▲' { arrows.push((column, run.style.color)) }
      column += 1
    }
  }

  arrows
}

test "in the procession a lamp that's above the screen has an arrow, which lights when it does" {
  (lit, unlit) = (Color.numbered(220), Color.numbered(240))
  var player = Player.new((80, 10), seed: 7)
  expect player.top_arrows() == [(44, lit)]
  player.hop_until(140)
  player.rest()
  expect player.top_arrows() == [(31, lit)]

  player.press(down_key, 400)
  expect player.app.game.phase is :over and player.app.game.replay_tick == 0
  expect player.top_arrows() == [(31, unlit), (44, unlit)]
  player.press("", 145)
  expect player.top_arrows() == [(31, unlit), (44, lit)]
}
