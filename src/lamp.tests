import ./climber { Climber }

fn lamp_at(x: Int, y: Int) -> Lamp { Lamp { spot: Spot { x, y }, perch: :step } }

test "the first lamp can't be walked into, but a hop takes it" (seed: Int) {
  var rng = random.new(seed)
  lamp = first(edit rng)
  floor = stair.floor_under(lamp.spot.x)
  expect not lamp.is_touched_from(Spot { x: lamp.spot.x, y: floor })
  expect lamp.is_touched_from(Spot { x: lamp.spot.x, y: floor + jump_height })
}

test "a lamp is touched by any part of a body, and by nothing further off" {
  lamp = lamp_at(100, 100)
  for (x, y) in [(77, 100), (123, 100), (100, 68), (100, 116)] {
    expect lamp.is_touched_from(Spot { x, y })
  }

  for (x, y) in [(76, 100), (124, 100), (100, 67), (100, 117)] {
    expect not lamp.is_touched_from(Spot { x, y })
  }
}

test "a real jump touches a lamp that's as high as the rule allows" {
  var jumper = Climber.new(), highest = 0
  jumper.steer(:jump)
  for _ in 0..20 {
    jumper.advance([])
    highest = max(highest, jumper.spot.y)
  }

  expect lamp_at(0, jump_height).is_touched_from(Spot { x: 0, y: highest })
}

// A ghost that stays at each spot for this many ticks.
fn lingering(ticks: Size, spots: [(Int, Int)]) -> Ghost {
  Ghost.new(spots.flat_map(((x, y)) => List.filled(ticks, Spot { x, y })))
}

test "the next lamp goes over any steady head that's under it, and over no other" {
  // The next lamp is 124 above the stairs, so feet have to be from 47 to 92 above them.
  ghosts = [
    lingering(9, [(384, 80 + 92), (456, 96 + 93)]),
    lingering(9, [(0, 47), (80, 16 + 46), (160, 32 + 47)]),
    lingering(8, [(300, 64 + 47), (304, 64 + 47)]),
    lingering(9, [(240, 48 + 70)]),
  ]

  var seen = Set<(Int, Int)>(), rng = random.new(1)
  for _ in 0..50 {
    spot = lamp_at(240, 48 + 100).next(ghosts, 1, edit rng).spot
    seen.add((spot.x, spot.y))
  }

  expect seen == Set.of([(160, 32 + 124), (240, 48 + 124), (384, 80 + 124)])
}

test "a steady head counts only once it's past the first step" {
  (x, lamp_x) = each((68, 240), (72, 72))
  ghosts = [lingering(9, [(x, 16 + 70)]), lingering(2, [(240, 48 + 70)])]
  var rng = random.new(1)
  expect lamp_at(240, 48 + 100).next(ghosts, 1, edit rng).spot.x == lamp_x
}

test "if there's no such head, it goes over the place where the last lamp was taken" {
  ghosts = [lingering(1, [(0, 0), (8, 70), (80, 16)])]
  var rng = random.new(1)
  expect lamp_at(0, 100).next(ghosts, 1, edit rng)
    == Lamp { spot: Spot { x: 8, y: 124 }, perch: :head(0, 1) }
}

test "with no steady head, it goes over the newest ghost's last place that's under it" {
  // The ghost is still rising when it meets a lamp of 11 pixels from the side.
  // Its head is then 122 above the stairs, and was 112 two ticks before, as high as the next lamp.
  climb = List.filled_by(17, tick => (4 * tick, 5 * tick))
  leap = [(64, 87), (68, 96), (72, 102), (76, 106), (80, 100), (84, 92)]
  ghosts = [lingering(1, [(0, 0)]), lingering(1, climb + leap)]
  var rng = random.new(1)
  expect lamp_at(96, 16 + 88).next(ghosts, 20, edit rng)
    == Lamp { spot: Spot { x: 68, y: 16 + 112 }, perch: :head(1, 18) }
}
