import ./bot
import ./player { Player, down_key, enter_key }

// Finishes some laps, and then lets the timer win.
fn App.play_game(edit self, laps: Size) {
  bot.win_laps(edit @game, laps)
  @game.steer(:stop)
  while @game.phase is :climbing { @advance() }
}

test "the best score is that of the best single game" {
  var app = App.new(1)
  for (laps, best) in [(2, 2), (1, 2), (3, 3), (0, 3)] {
    app.play_game(laps)
    expect app.best() == best
    app.restart()
  }
}

test "unless the seed is kept, each game has the lamps of the next seed, and the seeds differ" {
  var app = App.new(1), places = Set<Int>()
  for seed in 1..=20 {
    expect app.game.lamp == Game.new(seed).lamp
    places.add(app.game.lamp.spot.x)
    app.play_game(0)
    app.restart()
  }

  expect places == Set.of([168, 240, 312, 384])
}

test "a new game's first lamp may be over the step where the last game ended" {
  var player = Player.new((20, 4), seed: 14)
  expect player.app.game.lamp.spot.x == 39 * 8
  player.press(down_key, 400)
  expect player.app.game.phase is :over
  player.press("r", 0)
  expect player.app.game.phase is :ready and player.app.game.lamp.spot.x == 39 * 8
}

test "with --seed 7 the fourth game is the first again, and the best score outlasts it" {
  var player = Player.new(seed: 7, keeps_seed: true)
  for _ in 0..3 {
    player.press(down_key, 400)
    player.press("r", 0)
    expect player.app.game.phase is :ready and player.app.game.lamp.spot.x == 39 * 8
  }

  player.hop_until(140)
  expect player.app.game.lamp.spot.x == 212
  player.rest()
  player.press(down_key, 400)
  player.press("r" + down_key, 400)
  expect player.line(0) == "The timer wins. You finished 0 laps, and your best is 1."
}

test "when the timer wins, the procession moves, and r starts afresh but keeps the best score" {
  var player = Player.new()
  player.win_laps(2)
  player.press("sr", 400)
  first_frame = player.screen()
  expect first_frame.contains("The timer wins. You finished 2 laps, and your best is 2.")
  player.press("", 20)
  expect player.screen() != first_frame

  player.press("r", 0)
  expect player.screen().contains("Lap 1  20.0s")
  player.press("s", 400)
  expect player.screen().contains("You finished 0 laps, and your best is 2.")
}

test "a lost game that's rewound to its start goes on, and its later laps count for the best score" {
  var player = Player.new(seed: 7)
  player.press(down_key, 400)
  expect player.line(0).ends_with("You finished 0 laps, and your best is 0.")

  player.press("z" + down_key.repeat(20) + enter_key, 0)
  player.finish_hopping_lap()
  expect player.line(0).starts_with("Lap 2  20.0s  Rewinds 2")

  player.rest()
  player.press(down_key, 400)
  expect player.line(0).ends_with("You finished 1 lap, and your best is 1.")
}
