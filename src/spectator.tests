// Watches whole games with a slow model of the ghosts and the lamps.
import random
import ./bot
import ./climber { Move }
import ./countdown
import ./game { Game }
import ./lamp { Lamp }
import ./stair { Spot }

// What a spectator has seen of a game. It judges the spec's rules with numbers of its own.
type Spectator { laps: List<List<Spot>> = [], lap: List<Spot> = [Spot { x: 0, y: 0 }] }

// Makes the moves, plays one tick, and checks that each ghost is where the climber was seen on that
// tick.
fn Spectator.watch_tick(edit self, edit game: Game, moves: [Move] = []) {
  for move in moves { game.steer(move) }
  if game.phase is not :climbing { return }
  lamp_before = copy game.lamp
  game.advance()
  if game.phase is :ready {
    // The climber is gone from the door before anyone sees it there.
    door = game.ghosts[@laps.size].at(@lap.size)
    expect door.x == 552 and door.y < 160 and door.x - @lap[@lap.size - 1].x <= 4
    @laps.push(@lap + [door])
    @lap = [Spot { x: 0, y: 0 }]
    @check_new_lamp(lamp_before.spot, game.lamp.spot)
    @check_choice(lamp_before, game)
  } else {
    @lap.push(game.climber.spot)
  }

  tick = @lap.size - 1
  expect game.ghosts.map(ghost => ghost.at(game.tick())) == @laps.map(lap => lap[tick % lap.size])
  expect game.climber.spot.y >= (game.climber.spot.x + 23) / 72 * 16
}

fn Spectator.check_new_lamp(self, last: Spot, new: Spot) {
  expect new.y - (new.x + 23) / 72 * 16 > last.y - (last.x + 23) / 72 * 16
  expect @laps.any(lap => lap.any(body => body.x == new.x and 0 <= new.y - body.y - 32 <= 45))
}

// A slow model of where the lamp after `last` may go, as the ghost and the tick that it's hung for.
fn Spectator.allowed_perches(self, last: Spot) -> List<(Int, Int)> {
  last_step = (last.x + 23) / 72
  height = last.y - 16 * last_step + 24
  var under = List<(Int, Int)>()
  for ghost, lap in @laps {
    for tick, body in lap.first_items(400) {
      if 0 <= 16 * ((body.x + 23) / 72) + height - body.y - 32 <= 45 { under.push((ghost, tick)) }
    }
  }

  elsewhere = under.filter(((ghost, tick)) => (@laps[ghost][tick].x + 23) / 72 != last_step)
  on_best_steps = if elsewhere.is_empty() { under } else { elsewhere }
  past_first = on_best_steps.filter(((ghost, tick)) => @laps[ghost][tick].x >= 72)
  passing = if past_first.is_empty() { on_best_steps } else { past_first }
  still = passing.filter(((ghost, tick)) => {
    tick >= 8 and Set.of(@laps[ghost][tick - 8..tick + 1].map(body => body.x)).size == 1
  })

  if still.is_empty() { passing } else { still }
}

// The lamp is at one of the model's places, and each draw is a fair one among just those.
fn Spectator.check_choice(self, last: Lamp, game: Game) {
  allowed = @allowed_perches(last.spot)
  expect game.lamp.perch is :head(ghost, tick) and allowed.has((ghost, tick))

  var rng = random.new(1), model_rng = random.new(1)
  for _ in 0..20 {
    :head(ghost, tick) = last.next(game.ghosts, edit rng).perch else panic("it's over a step")
    expect model_rng.choice(allowed) == (ghost, tick)
  }
}

fn Spectator.watch_bot(edit self, edit game: Game) {
  for moves in bot.plan_lap(game) { @watch_tick(edit game, moves) }
}

test "ten laps can be won, and the ghosts and lamps follow the rules throughout" {
  var game = Game.new(each(1, 2, 3)), spectator = Spectator {}
  for lap in 1..=10 {
    spectator.watch_bot(edit game)
    expect game.ghosts.size == lap
  }
}

test "no keys can disturb a ghost" (keys: List<(Move, u8)>) {
  var game = Game.new(1)
  bot.rush_to_top(edit game, waiting_ticks: 10)
  bot.rush_to_top(edit game, waiting_ticks: 30)
  var spectator = Spectator { laps: game.ghosts.map(ghost => ghost.path) }
  expect spectator.laps.size == 2
  for (move, ticks) in keys {
    game.steer(move)
    for _ in 0..ticks % 32 { spectator.watch_tick(edit game) }
  }
}

test "each lamp goes where the model allows, wherever the laps pause and jump on the spot" (
  seed: u8,
  laps: [List<(u8, u8, Bool)>; 3],
) {
  var game = Game.new(seed), spectator = Spectator {}
  for pauses in laps {
    game.steer(:stop)
    for (rushing, waiting, jumps) in pauses.first_items(3) {
      for _ in 0..rushing % 48 {
        spectator.watch_tick(edit game, bot.rush_by_way_of_lamp(game))
      }

      game.steer(:stop)
      if jumps { game.steer(:jump) }
      for _ in 0..waiting % 32 { spectator.watch_tick(edit game) }
    }

    while game.phase is :climbing {
      spectator.watch_tick(edit game, bot.rush_by_way_of_lamp(game))
    }
  }

  expect not game.ghosts.is_empty()
}

// Waits, rushes to the top step and runs along it, so that the head is low enough for the next
// lamp.
fn watch_late_lap(seed: Int, waiting_ticks: Size) -> Game {
  var game = Game.new(seed), spectator = Spectator {}
  game.steer(:stop)
  for _ in 0..waiting_ticks { spectator.watch_tick(edit game) }
  while game.phase is :climbing {
    moves = if game.climber.spot.x <= 480 { bot.rush_by_way_of_lamp(game) } else { [] }
    spectator.watch_tick(edit game, moves)
  }

  game
}

test "after a lap with a tick or none to spare, the lamp goes where the model allows" (seed: u8) {
  quickest = watch_late_lap(seed, 0).ghosts[0].path.size - 1
  last_tick = each(399, 400)
  game = watch_late_lap(seed, last_tick - quickest)
  expect game.ghosts[0].path.size - 1 == last_tick
  expect countdown.ticks_until_under(game.lamp, game.ghosts[0], 0) is not none
}

test "a real game can leave a lamp no other step, and it still rises and can be won" {
  // In its first three laps, the bot is high enough for the fourth lamp only over the top step.
  var game = Game.new(14), spectator = Spectator {}, steps = List<Int>()
  for _ in 0..4 {
    steps.push((game.lamp.spot.x + 23) / 72 + 1)
    spectator.watch_bot(edit game)
  }

  expect steps == [5, 6, 8, 8] and game.ghosts.size == 4
}
