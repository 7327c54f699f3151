// Waits, and then hops up the stair until the lap ends one way or the other.
fn Game.hop_to_top(edit self, waiting_ticks: Size = 0) {
  @steer(:stop)
  for _ in 0..waiting_ticks { @advance() }
  while @phase is :climbing {
    @steer(:right)
    @steer(:jump)
    @advance()
  }
}

test "the clock waits for the first key of a lap" {
  var game = Game.new()
  game.advance()
  expect game.tick() == 0
  game.steer(:stop)
  game.advance()
  expect game.tick() == 1
}

test "the top puts the climber back on the first step, beside a ghost of each lap" {
  var game = Game.new()
  for lap in 1..=3 {
    game.hop_to_top()
    expect game.phase is :ready and game.climber.spot == stair.start and game.tick() == 0
    expect game.ghosts.size == lap
    expect game.ghosts.all(ghost => ghost.path[ghost.path.size - 1].is_at_door())
  }
}

test "the timer wins after 20 seconds, and then keys do nothing" {
  var game = Game.new()
  game.steer(:stop)
  for _ in 0..399 { game.advance() }
  expect game.phase is :climbing
  game.advance()
  game.steer(:right)
  game.advance()
  expect game.phase is :over and game.trail.size == 401 and game.ghosts.is_empty()
}

test "reaching the top on the very last tick counts" {
  var quickest = Game.new()
  quickest.hop_to_top()
  spare_ticks = lap_ticks - (quickest.ghosts[0].path.size - 1)

  (lateness, phase) = each((0, Phase.ready), (1, Phase.over))
  var game = Game.new()
  game.hop_to_top(spare_ticks + lateness)
  expect game.phase == phase
}

test "the climber can stand on the ghost of an earlier lap" {
  var game = Game.new()
  game.hop_to_top(waiting_ticks: 60)
  game.steer(:jump)
  for _ in 0..60 { game.advance() }
  expect game.climber.spot == Spot { x: 0, y: stair.body_height }

  // The ghost jumps on its next tick, and the climber rises with it at once.
  game.advance()
  expect game.climber.spot.y == stair.body_height + 9
}
