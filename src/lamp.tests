// Where lamps hang: first among ghosts that are made by hand, and then in games that are played.
// The slow model is in spectator.tests.
import ./bot
import ./climber { Climber }
import ./game { Game }
import ./player { Player, down_key }

fn lamp_at(x: Int, y: Int) -> Lamp { Lamp { spot: Spot { x, y }, perch: :step } }

test "the first lamp can't be walked into, but a hop takes it" (seed: Int) {
  var rng = random.new(seed)
  lamp = first(edit rng)
  floor = stair.floor_under(lamp.spot.x)
  expect not lamp.is_touched_from(Spot { x: lamp.spot.x, y: floor })
  expect lamp.is_touched_from(Spot { x: lamp.spot.x, y: floor + jump_height })
}

test "a lamp is touched by any part of a body, and by nothing further off" {
  lamp = lamp_at(100, 100)
  for (x, y) in [(77, 100), (123, 100), (100, 68), (100, 116)] {
    expect lamp.is_touched_from(Spot { x, y })
  }

  for (x, y) in [(76, 100), (124, 100), (100, 67), (100, 117)] {
    expect not lamp.is_touched_from(Spot { x, y })
  }
}

test "a real jump touches a lamp that's as high as the rule allows" {
  var jumper = Climber.new(), highest = 0
  jumper.steer(:jump)
  for _ in 0..20 {
    jumper.advance([])
    highest = max(highest, jumper.spot.y)
  }

  expect lamp_at(0, jump_height).is_touched_from(Spot { x: 0, y: highest })
}

// A ghost that stays at each spot for this many ticks.
fn lingering(ticks: Size, spots: [(Int, Int)]) -> Ghost {
  Ghost.new(spots.flat_map(((x, y)) => List.filled(ticks, Spot { x, y })))
}

// Every lamp that comes after this one, in a few hundred draws.
fn Lamp.followers(self, ghosts: [Ghost]) -> Set<Lamp> {
  var seen = Set<Lamp>(), rng = random.new(1)
  for _ in 0..300 { seen.add(@next(ghosts, edit rng)) }
  seen
}

fn Lamp.next_places(self, ghosts: [Ghost]) -> Set<(Int, Int)> {
  Set.of(@followers(ghosts).keys().map(lamp => (lamp.spot.x, lamp.spot.y)))
}

test "the next lamp goes over any steady head that's under it on another step, and over no other" {
  // The next lamp is 124 above the stairs, so feet have to be from 47 to 92 above them.
  ghosts = [
    lingering(9, [(384, 80 + 92), (456, 96 + 93)]),
    lingering(9, [(0, 47), (80, 16 + 46), (160, 32 + 47)]),
    lingering(8, [(300, 64 + 47), (304, 64 + 47)]),
    lingering(9, [(240, 48 + 70)]),
  ]

  expect lamp_at(240, 48 + 100).next_places(ghosts) == Set.of([(160, 32 + 124), (384, 80 + 124)])
}

test "a lamp that's astride two steps is over the higher one" {
  (last_x, last_floor, next_place) = each((264, 48, (268, 64 + 124)), (268, 64, (264, 48 + 124)))
  ghosts = [lingering(9, [(264, 48 + 70), (268, 64 + 70)])]
  expect lamp_at(last_x, last_floor + 100).next_places(ghosts) == Set.of([next_place])
}

test "a steady head counts only once it's past the first step" {
  (x, place) = each((68, (160, 32 + 124)), (72, (72, 16 + 124)))
  ghosts = [lingering(9, [(x, 16 + 70)]), lingering(2, [(160, 32 + 70), (240, 48 + 70)])]
  expect lamp_at(240, 48 + 100).next_places(ghosts) == Set.of([place])
}

test "with no steady head on another step, any tick of any passing ghost will do" {
  ghosts = [
    lingering(2, [(68, 16 + 70), (72, 16 + 70), (160, 32 + 46)]),
    lingering(9, [(240, 48 + 70)]),
    lingering(1, [(240, 48 + 70), (384, 80 + 92), (456, 96 + 93)]),
  ]

  expect lamp_at(240, 48 + 100).followers(ghosts) == Set.of([
    Lamp { spot: Spot { x: 72, y: 16 + 124 }, perch: :head(0, 2) },
    Lamp { spot: Spot { x: 72, y: 16 + 124 }, perch: :head(0, 3) },
    Lamp { spot: Spot { x: 384, y: 80 + 124 }, perch: :head(2, 1) },
  ])
}

test "a head that isn't past the first step is better than the same step again" {
  (x, floor) = each((8, 0), (68, 16))
  ghosts = [lingering(1, [(x, floor + 70)]), lingering(9, [(240, 48 + 70)])]
  expect lamp_at(240, 48 + 100).next_places(ghosts) == Set.of([(x, floor + 124)])
}

test "with no head under it on any other step, the lamp stays over its own, and still rises" {
  (ticks, places) = each((8, Set.of([(236, 172), (240, 172)])), (9, Set.of([(236, 172)])))
  ghosts = [lingering(ticks, [(236, 48 + 70)]), lingering(1, [(0, 0), (240, 48 + 70), (312, 64)])]
  expect lamp_at(240, 48 + 100).next_places(ghosts) == places
}

test "a ghost's tick 399 can get the lamp, but its tick 400 can't, even as the only other step" {
  (tick, place) = each((399, (552, 112 + 124)), (400, (240, 48 + 124)))
  ghost = Ghost.new(lingering(tick, [(240, 48 + 70)]).path + [Spot { x: 552, y: 112 + 47 }])
  expect lamp_at(240, 48 + 100).next_places([ghost]) == Set.of([place])
}

test "a ghost that took its lamp only on tick 400 is under the next a tick earlier" {
  // It rises as fast as anyone can, and its head just meets the lamp's foot.
  leap = lingering(1, [(548, 112 + 59), (552, 112 + 68)])
  ghost = Ghost.new(lingering(399, [(544, 112)]).path + leap.path)
  expect lamp_at(552, 112 + 100).followers([ghost])
    == Set.of([Lamp { spot: Spot { x: 548, y: 112 + 124 }, perch: :head(0, 399) }])
}

test "a ghost that took its lamp from the side is under the next only earlier in its rise" {
  // The ghost is still rising when it meets a lamp of 11 pixels from the side.
  // Its head is then 122 above the stairs, and was 112 two ticks before, as high as the next lamp.
  climb = List.filled_by(17, tick => (4 * tick, 5 * tick))
  leap = [(64, 87), (68, 96), (72, 102), (76, 106), (80, 100), (84, 92)]
  ghosts = [lingering(1, [(0, 0)]), lingering(1, climb + leap)]

  // Of those ticks, only these are over another step.
  expect lamp_at(96, 16 + 88).next_places(ghosts)
    == Set.of(List.filled_by(6, tick => (28 + 4 * tick, 112)))
}

test "each lap lights a new lamp, three pixels higher" (seed: Int) {
  var game = Game.new(seed)
  expect game.lamp.height() == 40
  bot.rush_to_top(edit game)
  expect game.lamp.height() == 64 and game.taken_at is none and game.lamp.perch is :head(0, _)
}

test "a seed's lamps stay where players know them, if no lap ends on the timer's last tick" {
  var game = Game.new(7), places = List<Int>()
  for _ in 0..8 {
    bot.win_laps(edit game, 1)
    places.push(game.lamp.spot.x)
  }

  expect game.ghosts.all(ghost => ghost.path.size <= 400)
  expect places == [184, 424, 536, 468, 516, 476, 500, 412]
}

// The seeds whose first lamp is 39 pixels along, over the fifth step.
const fifth_step_seeds: List<Int> = [1, 3, 7, 14, 15, 17, 18, 20]

// Which step the lamp is over, counting from 1.
fn Player.lamp_step(self) -> Int { (@app.game.lamp.spot.x + 23) / 72 + 1 }

test "after the hopping lap the lamp has moved on, with its ghost, its shadow and its countdown" {
  var player = Player.on_lap_two()
  lamp = copy player.app.game.lamp
  expect player.lamp_step() is not 1 | 5 and lamp.spot.y == 16 * (player.lamp_step() - 1) + 8 * 8
  expect lamp == Player.on_lap_two().app.game.lamp

  // The shadow's head is in the lamp's middle column, and so is the chain.
  column = 4 + lamp.spot.x / 8 + 1
  rows = player.screen().lines().map(line => line.char_list())
  expect rows[2][column] == '┊' and rows[16][column] == '█'

  player.press(down_key, 0)
  for _ in 0..140 {
    if not player.line(1).ends_with(" 0.0s.") { player.press("", 1) }
  }

  ghost = player.app.game.ghosts[0].at(player.app.game.tick())
  expect player.line(1) == "Ghost 1 will be under the lamp in  0.0s."
  expect ghost.x == lamp.spot.x and 0 <= lamp.spot.y - ghost.y - 32 <= 45
}

test "the hopping lap sends the lamp from the fifth step to others, which the seed chooses" {
  var steps = Set<Int>()
  for seed in fifth_step_seeds {
    var player = Player.new((20, 4), seed)
    expect player.app.game.lamp.spot == Spot { x: 39 * 8, y: 64 + 5 * 8 }
    player.hop_until(140)
    expect player.app.game.ghosts.size == 1
    steps.add(player.lamp_step())
  }

  expect not steps.has(5) and steps.size > 1
}

test "a short pause on another step gets the lamp, and a long one on the same step doesn't" {
  var player = Player.new((20, 4), seed: fifth_step_seeds[each(0..8)])
  player.finish_hopping_lap(pauses: [(20, 1), (40, 5)])
  expect player.app.game.lamp.spot.x == 20 * 8
}

test "with a pause only on the lamp's own step, the next goes over a place that the ghost passes" {
  var player = Player.new((20, 4), seed: 7)
  player.finish_hopping_lap(pauses: [(40, 5)])
  game = player.app.game
  expect player.lamp_step() != 5 and game.ghosts[0].path.any(spot => spot.x == game.lamp.spot.x)
}

test "a pause at 33 pixels is on the fourth step, and one at 33½ is on the fifth" {
  (stop, x, floor, door) = each((66, 264, 48, 180), (67, 268, 64, 171))
  var player = Player.new((20, 4), seed: 7)
  player.hop_until(stop)
  player.press(down_key, 100 - stop)
  expect player.app.game.climber.spot == Spot { x, y: floor }
  player.finish_hopping_lap()
  expect player.app.game.ghosts[0].path.size - 1 == door
  expect if stop == 66 { player.app.game.lamp.spot.x == 264 } else { player.lamp_step() != 5 }
}

test "a lamp may go back to the step of the one before last" {
  var player = Player.new((20, 4), seed: 7)
  player.finish_hopping_lap(pauses: [(20, 1)])
  expect player.app.game.lamp.spot.x == 20 * 8
  player.rest()
  player.press(down_key, 60)
  for end in [100, 160] {
    player.hop_until(end)
    player.press(down_key + " ", 20)
  }

  player.finish_hopping_lap()
  expect player.app.game.ghosts[1].path.size - 1 == 240
  expect player.app.game.lamp.spot == Spot { x: 40 * 8, y: 64 + 11 * 8 }
}

test "a pause that's rewound doesn't get the lamp" {
  var player = Player.new((20, 4), seed: 7)
  player.hop_until(40)
  player.press(down_key, 100)
  player.rewind_to(40)
  player.finish_hopping_lap(pauses: [(40, 5), (60, 1)])
  expect player.app.game.lamp.spot.x == 60 * 8
}

test "a lap that ends on the timer's last tick counts, and the next lamp isn't hung for that tick" {
  var player = Player.new((60, 4), seed: each(149, 281, 344, 410, 469))
  first_step = player.lamp_step()
  player.press(down_key, 260)
  player.finish_hopping_lap()
  expect player.app.game.ghosts[0].path.size - 1 == 400

  x = player.app.game.lamp.spot.x
  expect x >= 9 * 8 and player.lamp_step() != first_step and x != 69 * 8
  expect player.line(1).starts_with("Ghost 1 will be under the lamp in")
}
