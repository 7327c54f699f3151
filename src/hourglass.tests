// The hourglass, as a player sees it: first looking, and then rewinding. Its slow model is in
// diary.tests.
import extra/tui { Color }
import ./bot
import ./player { Player, down_key, enter_key, left_key, right_key, up_key }
import ./scene
import ./stair { Spot }

// How many whole pixels along the climber is shown, on a screen of 80 columns.
fn Player.pixels_along(edit self) -> Int {
  column = @screen().lines().filter_map(line => line.char_list().find('▾')).first()
  (column else panic("the climber is out of view")) - 5
}

test "the hourglass stops the clock and looks back, and then the clock waits for a move" {
  var player = Player.new(seed: 7)
  player.press(right_key, 10)
  player.press("z", 500)
  expect player.pixels_along() == 5 and player.line(0).contains("19.5s")
  expect player.line(1) == "Now  Jump for the lamp, and then get to the door at the top."

  player.press(left_key.repeat(4), 3)
  expect player.pixels_along() == 3 and player.line(0).contains("19.7s")
  expect player.line(1).starts_with("0.20s back  Jump")

  player.press(down_key, 3)
  expect player.pixels_along() == 0 and player.line(0).contains("20.0s")
  expect player.line(1).starts_with("0.50s back  Jump")
  at_start = player.screen()
  player.press(left_key, 3)
  expect player.screen() == at_start

  player.press("z", 500)
  expect player.pixels_along() == 5 and player.line(0).contains("19.5s  Rewinds 3")
  expect player.line(1).starts_with("Jump")
  player.press(right_key, 1)
  expect player.app.game.tick() == 11 and player.app.game.climber.spot.x == 44
}

test "the arrows and the letters both look along the lap, and other keys do nothing" {
  (left, right, up, down) = each((left_key, right_key, up_key, down_key), ("a", "d", "w", "s"))
  var player = Player.new()
  player.press("s", 30)
  player.press("z", 0)
  for (keys, time) in [
    (left, "0.05s back"),
    (down, "1.05s back"),
    (" rx", "1.05s back"),
    (up, "0.05s back"),
    (right, "Now"),
    (right, "0.05s ahead"),
    (up.repeat(19), "18.50s ahead"),
    (right, "18.50s ahead"),
    (left, "18.45s ahead"),
  ] {
    player.press(keys, 1)
    expect player.line(1).starts_with("{time}  Jump")
  }

  // The Space didn't leave a jump waiting.
  player.press("zs", 1)
  expect player.app.game.tick() == 31 and player.app.game.climber.spot == stair.start
}

test "looking keeps a move that was made since the last tick" {
  var player = Player.new()
  player.press("s", 5)
  player.press(" zaz", 9)
  player.press("d", 1)
  expect player.app.game.tick() == 6 and player.app.game.climber.spot == Spot { x: 4, y: 9 }
}

test "the hourglass shows where a ghost will be, with that tick's timer and countdown" {
  var player = Player.on_lap_two()
  waiting = player.screen()
  player.press("z" + up_key.repeat(2) + right_key.repeat(13), 1)
  expect player.line(0).contains("17.4s") and player.pixels_along() == 0
  player.press(enter_key, 1)
  expect player.line(1) == "2.65s ahead  Ghost 1 will be under the lamp in  0.0s."
  expect player.app.game.ghosts[0].at(53).x == player.app.game.lamp.spot.x
  expect player.screen().lines()[2..23] != waiting.lines()[2..23]

  // The ghost has gone round, so the scene is the one that the lap begins with.
  player.press(up_key.repeat(4) + right_key.repeat(8) + enter_key, 1)
  expect player.line(1).starts_with("7.05s ahead")
  expect player.screen().lines()[2..23] == waiting.lines()[2..23]

  player.press(up_key.repeat(14) + enter_key, 1)
  expect player.line(0).contains(" 0.0s") and player.line(1).starts_with("20.00s ahead")
  player.press("z", 30)
  expect player.screen() == waiting and waiting.contains("Lap 2  20.0s  Rewinds 3")
}

test "each past tick has the timer, the advice and the scene that it had then" {
  var player = Player.on_lap_two(), screens = List<Text>()
  while player.app.game.climber.spot.x < 500 {
    screens.push(player.screen())
    player.type_moves(bot.rush_by_way_of_lamp(player.app.game))
  }

  expect screens[0].contains("Ghost 1 will") and player.screen().contains("The door is open!")
  player.press("z", 0)
  for screen in screens.reversed() {
    player.press("a", 0)
    (now, then) = (player.screen(), screen.lines())
    expect now.lines()[0] == then[0] and now.lines()[2..23] == then[2..23]
    expect now.lines()[1].ends_with("s back  {then[1].trim()}")
  }
}

test "looking ahead brings a high lamp and its ghost into view" {
  var player = Player.new(seed: 7)
  player.win_laps(10)
  waiting = player.screen()
  expect waiting.contains("▲") and not waiting.contains("▀▀▀)")

  player.press("z", 0)
  for _ in 0..400 {
    if not player.line(1).ends_with(" 0.0s.") { player.press(right_key, 0) }
  }

  :head(index, _) = player.app.game.lamp.perch else panic("only the first lamp is over a step")
  frame = player.frame()
  scene_runs = frame.runs()[2..23].flat_map(runs => runs)
  for color in [Color.numbered(220), scene.ghost_color(index)] {
    expect scene_runs.any(run => run.style.color == color and run.text.contains("▀"))
  }

  expect player.line(1).ends_with(" 0.0s.") and not frame.text().contains("▲")
  player.press("z", 1)
  expect player.screen() == waiting
}

test "z is ignored in the rest after a lap" {
  var player = Player.new(seed: 7)
  player.hop_until(140)
  for _ in 0..15 {
    player.press("z", 1)
    expect player.line(1).starts_with("Ghost 1")
  }

  player.press("z", 0)
  expect player.line(1).starts_with("Now  Ghost 1")
}

test "the hourglass opens on a lost lap, and closes on the procession where it was" {
  var player = Player.on_lap_two()
  player.press(down_key, 400 + 33)
  procession = player.screen()
  expect procession.contains("The timer wins") and player.app.game.replay_tick == 33

  player.press("z", 10)
  lost_lap = player.screen()
  expect player.line(0).starts_with("Lap 2   0.0s") and player.line(1).starts_with("Now  Ghost 1")
  player.press(right_key + "r" + enter_key, 10)
  expect player.screen() == lost_lap

  player.press("sz", 0)
  expect player.screen() == procession
  player.press("", 1)
  expect player.app.game.replay_tick == 34
}

test "a rewind hangs in the air until a move, and keeps a jump key that was waiting by then" {
  (tick, height_on_20) = each((18, 9), (17, 0))
  var player = Player.new(seed: 7)
  player.press(" ", 17)
  player.press(" ", 13)
  expect player.app.game.spot_on(19).y == 0 and player.app.game.spot_on(20).y == 9

  player.rewind_to(tick)
  player.press("", 50)
  expect player.app.game.tick() == tick and player.app.game.climber.spot.y > 0
  expect player.line(0).contains("Rewinds 2") and player.line(1).starts_with("Jump")

  player.press(down_key, 30 - tick)
  trail = player.app.game.trail()
  expect trail[18].y > 0 and trail[19].y == 0 and trail[20].y == height_on_20
  expect trail[19..].all(spot => spot.y == 0) == (tick == 17)
}

test "a rewind gives the lamp back only if it was taken later" {
  (tick, x, has_lamp) = each((72, 288, false), (73, 292, true))
  var player = Player.new(seed: 7)
  player.hop_until(100)
  expect player.app.game.taken_at == 73
  player.rewind_to(tick)
  player.press(down_key, 30)
  expect player.app.game.climber.spot == Spot { x, y: 64 }
  expect player.line(1).starts_with("The door is open!") == has_lamp
  expect player.screen().contains("█▀█▀█") != has_lamp and player.screen().contains("┊") != has_lamp
}

test "what's rewound is in no ghost and hangs no lamp, and a lap with no rewind earns one" {
  plain = Player.on_lap_two()
  var player = Player.new(seed: 7)
  player.hop_until(50)
  for _ in 0..15 { player.press(down_key + " ", 10) }
  expect player.app.game.tick() == 200
  player.rewind_to(50)
  player.hop_until(140)
  expect player.app.game.ghosts == plain.app.game.ghosts
  expect player.app.game.ghosts[0].path.size == 141
  expect player.app.game.lamp == plain.app.game.lamp and player.app.game.lamp.spot.x == 212
  expect player.line(0).starts_with("Lap 2  20.0s  Rewinds 2")

  for lap in 3..=4 {
    player.rest()
    for moves in bot.plan_lap(player.app.game) {
      // After a look, the clock waits for a move.
      if not moves.is_empty() { player.press("zawz", 0) }
      player.type_moves(moves)
    }

    expect player.line(0).starts_with("Lap {lap}  20.0s  Rewinds 3")
  }
}

test "a rewind takes a lost lap up again, and the procession has just what was kept" {
  var player = Player.new(seed: 7)
  player.press(down_key, 400 + 25)
  player.press("z" + down_key + down_key + enter_key, 50)
  expect player.line(0).starts_with("Lap 1   2.0s  Rewinds 2")
  player.press(" ", 39)
  expect player.line(0).starts_with("Lap 1   0.1s")
  player.press("", 1)
  expect player.line(0).starts_with("The timer wins")

  for tick in 0..=400 {
    [walker] = player.app.game.procession() else panic("there's only one lap")
    expect walker.x == 0 and (walker.y > 0) == (360 < tick < 379)
    player.press("", 1)
  }
}

test "with no rewinds left the hourglass only looks, and a new game has three again" {
  var player = Player.new(seed: 7)
  player.press(down_key, 30)
  for tick in [25, 20, 10] { player.rewind_to(tick) }
  expect player.line(0).starts_with("Lap 1  19.5s  Rewinds 0")

  player.rewind_to(9)
  expect player.line(1).starts_with("0.05s back") and not player.line(23).contains("Enter")
  player.press(up_key + enter_key, 1)
  expect player.line(1).starts_with("0.95s ahead")

  player.press("z" + down_key, 390)
  player.rewind_to(380)
  expect player.line(0).contains("Rewinds 0") and player.line(1).starts_with("1.00s back")
  expect not player.line(23).contains("Enter")
  player.press("zr", 0)
  expect player.line(0).starts_with("Lap 1  20.0s  Rewinds 3")
}

test "Enter does nothing on the present, or with the hourglass closed" {
  var player = Player.new()
  player.press("d", 10)
  for keys in ["", "z", "az"] {
    player.press(keys, 0)
    screen = player.screen()
    player.press(enter_key, 0)
    expect player.screen() == screen and screen.contains("19.5s  Rewinds 3")
  }
}

test "a rewind to the lap's start forgets the first move, and still counts as spent" {
  var player = Player.new(seed: 7)
  first_screen = player.screen()
  player.press("d ", 10)
  player.rewind_to(0)
  player.press("", 5)
  expect player.screen() == first_screen.replace("Rewinds 3", "Rewinds 2")
  player.press("s", 1)
  expect player.app.game.climber.spot == stair.start

  player.rewind_to(0)
  player.hop_until(140)
  expect player.line(0).starts_with("Lap 2  20.0s  Rewinds 1")
}
