import ./climber { Climber }

fn lamp_at(x: Int, y: Int) -> Lamp { Lamp { spot: Spot { x, y }, perch: :step } }

test "the first lamp can't be walked into, but a hop takes it" (seed: Int) {
  var rng = random.new(seed)
  lamp = first(edit rng)
  floor = stair.floor_under(lamp.spot.x)
  expect not lamp.is_touched_from(Spot { x: lamp.spot.x, y: floor })
  expect lamp.is_touched_from(Spot { x: lamp.spot.x, y: floor + jump_height })
}

test "a lamp is touched by any part of a body, and by nothing further off" {
  lamp = lamp_at(100, 100)
  for (x, y) in [(77, 100), (123, 100), (100, 68), (100, 116)] {
    expect lamp.is_touched_from(Spot { x, y })
  }

  for (x, y) in [(76, 100), (124, 100), (100, 67), (100, 117)] {
    expect not lamp.is_touched_from(Spot { x, y })
  }
}

test "a real jump touches a lamp that's as high as the rule allows" {
  var jumper = Climber.new(), highest = 0
  jumper.steer(:jump)
  for _ in 0..20 {
    jumper.advance([])
    highest = max(highest, jumper.spot.y)
  }

  expect lamp_at(0, jump_height).is_touched_from(Spot { x: 0, y: highest })
}

// A ghost that stays at each spot for this many ticks.
fn lingering(ticks: Size, spots: [(Int, Int)]) -> Ghost {
  Ghost.new(spots.flat_map(((x, y)) => List.filled(ticks, Spot { x, y })))
}

// Every lamp that comes after this one, in a few hundred draws.
fn Lamp.followers(self, ghosts: [Ghost]) -> Set<Lamp> {
  var seen = Set<Lamp>(), rng = random.new(1)
  for _ in 0..300 { seen.add(@next(ghosts, edit rng)) }
  seen
}

fn Lamp.next_places(self, ghosts: [Ghost]) -> Set<(Int, Int)> {
  Set.of(@followers(ghosts).keys().map(lamp => (lamp.spot.x, lamp.spot.y)))
}

test "the next lamp goes over any steady head that's under it on another step, and over no other" {
  // The next lamp is 124 above the stairs, so feet have to be from 47 to 92 above them.
  ghosts = [
    lingering(9, [(384, 80 + 92), (456, 96 + 93)]),
    lingering(9, [(0, 47), (80, 16 + 46), (160, 32 + 47)]),
    lingering(8, [(300, 64 + 47), (304, 64 + 47)]),
    lingering(9, [(240, 48 + 70)]),
  ]

  expect lamp_at(240, 48 + 100).next_places(ghosts) == Set.of([(160, 32 + 124), (384, 80 + 124)])
}

test "a lamp that's astride two steps is over the higher one" {
  (last_x, last_floor, next_place) = each((264, 48, (268, 64 + 124)), (268, 64, (264, 48 + 124)))
  ghosts = [lingering(9, [(264, 48 + 70), (268, 64 + 70)])]
  expect lamp_at(last_x, last_floor + 100).next_places(ghosts) == Set.of([next_place])
}

test "a steady head counts only once it's past the first step" {
  (x, place) = each((68, (160, 32 + 124)), (72, (72, 16 + 124)))
  ghosts = [lingering(9, [(x, 16 + 70)]), lingering(2, [(160, 32 + 70), (240, 48 + 70)])]
  expect lamp_at(240, 48 + 100).next_places(ghosts) == Set.of([place])
}

test "with no steady head on another step, any tick of any passing ghost will do" {
  ghosts = [
    lingering(2, [(68, 16 + 70), (72, 16 + 70), (160, 32 + 46)]),
    lingering(9, [(240, 48 + 70)]),
    lingering(1, [(240, 48 + 70), (384, 80 + 92), (456, 96 + 93)]),
  ]

  expect lamp_at(240, 48 + 100).followers(ghosts) == Set.of([
    Lamp { spot: Spot { x: 72, y: 16 + 124 }, perch: :head(0, 2) },
    Lamp { spot: Spot { x: 72, y: 16 + 124 }, perch: :head(0, 3) },
    Lamp { spot: Spot { x: 384, y: 80 + 124 }, perch: :head(2, 1) },
  ])
}

test "a head that isn't past the first step is better than the same step again" {
  (x, floor) = each((8, 0), (68, 16))
  ghosts = [lingering(1, [(x, floor + 70)]), lingering(9, [(240, 48 + 70)])]
  expect lamp_at(240, 48 + 100).next_places(ghosts) == Set.of([(x, floor + 124)])
}

test "with no head under it on any other step, the lamp stays over its own, and still rises" {
  (ticks, places) = each((8, Set.of([(236, 172), (240, 172)])), (9, Set.of([(236, 172)])))
  ghosts = [lingering(ticks, [(236, 48 + 70)]), lingering(1, [(0, 0), (240, 48 + 70), (312, 64)])]
  expect lamp_at(240, 48 + 100).next_places(ghosts) == places
}

test "a ghost's tick 399 can get the lamp, but its tick 400 can't, even as the only other step" {
  (tick, place) = each((399, (552, 112 + 124)), (400, (240, 48 + 124)))
  ghost = Ghost.new(lingering(tick, [(240, 48 + 70)]).path + [Spot { x: 552, y: 112 + 47 }])
  expect lamp_at(240, 48 + 100).next_places([ghost]) == Set.of([place])
}

test "a ghost that took its lamp only on tick 400 is under the next a tick earlier" {
  // It rises as fast as anyone can, and its head just meets the lamp's foot.
  leap = lingering(1, [(548, 112 + 59), (552, 112 + 68)])
  ghost = Ghost.new(lingering(399, [(544, 112)]).path + leap.path)
  expect lamp_at(552, 112 + 100).followers([ghost])
    == Set.of([Lamp { spot: Spot { x: 548, y: 112 + 124 }, perch: :head(0, 399) }])
}

test "a ghost that took its lamp from the side is under the next only earlier in its rise" {
  // The ghost is still rising when it meets a lamp of 11 pixels from the side.
  // Its head is then 122 above the stairs, and was 112 two ticks before, as high as the next lamp.
  climb = List.filled_by(17, tick => (4 * tick, 5 * tick))
  leap = [(64, 87), (68, 96), (72, 102), (76, 106), (80, 100), (84, 92)]
  ghosts = [lingering(1, [(0, 0)]), lingering(1, climb + leap)]

  // Of those ticks, only these are over another step.
  expect lamp_at(96, 16 + 88).next_places(ghosts)
    == Set.of(List.filled_by(6, tick => (28 + 4 * tick, 112)))
}
