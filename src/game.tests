import ./bot

test "the clock waits for the first key of a lap" {
  var game = Game.new(1)
  game.advance()
  expect game.tick() == 0
  game.steer(:stop)
  game.advance()
  expect game.tick() == 1
}

test "the top puts the climber back on the first step, beside a ghost of each lap" {
  var game = Game.new(1)
  for lap in 1..=2 {
    bot.rush_to_top(edit game)
    expect game.phase is :ready and game.climber.spot == stair.start and game.tick() == 0
    expect game.ghosts.size == lap
    expect game.ghosts.all(ghost => ghost.path[ghost.path.size - 1].is_at_door())
  }
}

test "the timer wins after 20 seconds, and then keys do nothing" {
  var game = Game.new(1)
  game.steer(:stop)
  for _ in 0..399 { game.advance() }
  expect game.phase is :climbing
  game.advance()
  game.steer(:right)
  game.advance()
  expect game.phase is :over and game.trail().size == 401 and game.ghosts.is_empty()
}

test "reaching the top on the very last tick counts" {
  var quickest = Game.new(1)
  bot.rush_to_top(edit quickest)
  spare_ticks = lap_ticks - (quickest.ghosts[0].path.size - 1)

  (lateness, phase) = each((0, Phase.ready), (1, Phase.over))
  var game = Game.new(1)
  bot.rush_to_top(edit game, spare_ticks + lateness)
  expect game.phase == phase
}

test "the climber can stand on the ghost of an earlier lap" {
  var game = Game.new(1)
  bot.rush_to_top(edit game, waiting_ticks: 60)
  game.steer(:jump)
  for _ in 0..60 { game.advance() }
  expect game.climber.spot == Spot { x: 0, y: stair.body_height }

  // The ghost jumps on its next tick, and the climber rises with it at once.
  game.advance()
  expect game.climber.spot.y == stair.body_height + 9
}

test "a lap with the same moves as a ghost's leaves the first step with it, and isn't held back" {
  var game = Game.new(1)
  bot.rush_to_top(edit game)
  expect game.ghosts[0].path[1].x == 4
  for spot in copy game.ghosts[0].path[1..game.ghosts[0].path.size - 1] {
    game.steer(:right)
    game.steer(:jump)
    game.advance()
    expect game.climber.spot == spot
  }
}

test "a jump from a head is a whole jump, even if the ghost takes off on the same tick" {
  (run, x) = each((Move.stop, 0), (Move.right, 36))
  var game = Game.new(1)
  bot.rush_to_top(edit game, waiting_ticks: 60)
  game.steer(:jump)
  for _ in 0..60 { game.advance() }

  // The climber is on the ghost, which hops away to the right on its next tick.
  game.steer(run)
  game.steer(:jump)
  for _ in 0..9 { game.advance() }
  expect game.climber.spot == Spot { x, y: 32 + 45 }
}

test "any one of forty ghosts blocks the way, and can be stood upon" {
  var game = Game.new(1)
  game.ghosts = List.filled(40, Ghost.new([Spot { x: 552, y: 112 }]))
  game.ghosts[each(0..40)] = Ghost.new([Spot { x: 32, y: 0 }])
  game.steer(:right)
  for _ in 0..10 { game.advance() }
  expect game.climber.spot == Spot { x: 8, y: 0 }

  game.steer(:jump)
  for _ in 0..30 { game.advance() }
  expect game.climber.spot == Spot { x: 48, y: 32 }
}

test "a run from one head goes over a gap and the next head without stopping" {
  var game = Game.new(7)
  game.ghosts = [Ghost.new([Spot { x: 0, y: 0 }]), Ghost.new([Spot { x: 6 * 8, y: 0 }])]
  bot.play(edit game, [:jump], 30)
  expect game.climber.spot == Spot { x: 0, y: 32 }

  bot.play(edit game, [:right], 7)
  expect game.climber.spot == Spot { x: 28, y: 32 }
  bot.play(edit game, [], 60)
  expect game.climber.spot == Spot { x: 15 * 8, y: 16 }
}

test "a climber can land on a ghost in the very tick when it's back on the first step" {
  var game = Game.new(1)
  bot.rush_to_top(edit game)

  // A jump is 35 high after 14 ticks, and 30 after 15.
  game.steer(:stop)
  while game.tick() < game.ghosts[0].path.size - 15 { game.advance() }
  game.steer(:jump)
  for _ in 0..14 { game.advance() }
  expect game.climber.spot == Spot { x: 0, y: 35 } and game.ghosts[0].at(game.tick()).is_at_door()
  game.advance()
  expect game.climber.spot == Spot { x: 0, y: 32 } and game.ghosts[0].at(game.tick()) == stair.start
}

test "the door stays shut without the lamp" {
  var game = Game.new(1)
  game.lamp = Lamp { spot: Spot { x: 0, y: 40 }, perch: :step }
  game.steer(:right)
  for _ in 0..12 { game.advance() }
  while game.phase is :climbing {
    game.steer(:jump)
    game.advance()
  }

  expect game.trail().any(spot => spot.is_at_door())
  expect game.phase is :over and game.ghosts.is_empty()
}

test "a lap doesn't end in the sky above the door, but on dropping into it" {
  var game = Game.new(1)
  game.steer(:right)
  while game.phase is :climbing and game.climber.spot.x < 504 {
    game.steer(:jump)
    game.advance()
  }

  // Two ghosts make a tower on the top step, and the climber leaps at the door from its top.
  game.steer(:stop)
  for _ in 0..40 { game.advance() }
  game.ghosts = [Ghost.new([Spot { x: 504, y: 112 }]), Ghost.new([Spot { x: 504, y: 144 }])]
  for _ in 0..2 {
    game.steer(:jump)
    for _ in 0..20 { game.advance() }
  }

  expect game.taken_at is not none and game.climber.spot == Spot { x: 504, y: 176 }
  game.steer(:right)
  game.steer(:jump)
  for _ in 0..20 { game.advance() }
  expect game.phase is :climbing and game.climber.spot == Spot { x: 552, y: 166 }
  game.advance()
  expect game.phase is :ready and game.ghosts[2].path.last() == Spot { x: 552, y: 155 }
}

test "the fifth lamp is out of reach without the ghosts" {
  var game = bot.game_after(4)
  game.ghosts = []
  expect bot.find_plan(game) is none
}

test "the procession replays every lap together, the lost one too, and then begins again" {
  var game = bot.game_after(3)
  game.steer(:right)
  var lost_lap: List<Spot> = [game.climber.spot]
  while game.phase is :climbing {
    game.advance()
    lost_lap.push(game.climber.spot)
  }

  laps = game.ghosts.map(ghost => ghost.path) + [lost_lap]
  for _ in 0..2 {
    for tick in 0..=400 {
      expect game.procession() == laps.map(lap => lap[tick % lap.size])
      game.steer(:jump)
      game.advance()
    }
  }
}

fn Game.expect_same_as(self, other: Game) {
  expect @phase == other.phase and @replay_tick == other.replay_tick
  expect @climber == other.climber and @history == other.history
  expect @lamp == other.lamp and @taken_at == other.taken_at
  expect @ghosts == other.ghosts and @trophies == other.trophies
  var rng = copy @rng, other_rng = copy other.rng
  expect rng.below(1_000_000) == other_rng.below(1_000_000)
}

test "a rewind to any tick of a lost lap gives back the whole game as it was just after that tick" {
  var game = Game.new(1)
  for _ in 0..each(0, 1) { bot.rush_to_top(edit game) }

  // The climber hops up the stair, by way of the lamp, and turns back short of the door.
  var games = List<Game>()
  while game.phase is not :over {
    games.push(game)
    goal = if game.taken_at is none { game.lamp.spot.x } else { 500 }
    game.steer(if game.climber.spot.x < goal { :right } else { :left })
    if game.tick() % 3 == 0 { game.steer(:jump) }
    game.advance()
  }

  for _ in 0..7 { game.advance() }
  expect games.size == 400 and game.taken_at is not none and game.replay_tick == 7
  for tick, earlier in games {
    var rewound = copy game
    rewound.rewind(tick)
    rewound.expect_same_as(earlier)
  }
}
