import ./bot

// Finishes some laps, and then lets the timer win.
fn App.play_game(edit self, laps: Size) {
  bot.win_laps(edit @game, laps)
  @game.steer(:stop)
  while @game.phase is :climbing { @advance() }
}

test "the best score is that of the best single game" {
  var app = App.new(1)
  for (laps, best) in [(2, 2), (1, 2), (3, 3), (0, 3)] {
    app.play_game(laps)
    expect app.best() == best
    app.restart()
  }
}

test "unless the seed is kept, each game has the lamps of the next seed, and the seeds differ" {
  var app = App.new(1), places = Set<Int>()
  for seed in 1..=20 {
    expect app.game.lamp == Game.new(seed).lamp
    places.add(app.game.lamp.spot.x)
    app.play_game(0)
    app.restart()
  }

  expect places == Set.of([168, 240, 312, 384])
}
