import ./climber { Climber }

fn lamp_at(x: Int, y: Int) -> Lamp { Lamp { spot: Spot { x, y }, perch: :step } }

test "the first lamp can't be walked into, but a hop takes it" (seed: Int) {
  var rng = random.new(seed)
  lamp = first(edit rng)
  floor = stair.floor_under(lamp.spot.x)
  expect not lamp.is_touched_from(Spot { x: lamp.spot.x, y: floor })
  expect lamp.is_touched_from(Spot { x: lamp.spot.x, y: floor + jump_height })
}

test "a lamp is touched by any part of a body, and by nothing further off" {
  lamp = lamp_at(100, 100)
  for (x, y) in [(77, 100), (123, 100), (100, 68), (100, 116)] {
    expect lamp.is_touched_from(Spot { x, y })
  }

  for (x, y) in [(76, 100), (124, 100), (100, 67), (100, 117)] {
    expect not lamp.is_touched_from(Spot { x, y })
  }
}

test "a real jump touches a lamp that's as high as the rule allows" {
  var jumper = Climber.new(), highest = 0
  jumper.steer(:jump)
  for _ in 0..20 {
    jumper.advance([])
    highest = max(highest, jumper.spot.y)
  }

  expect lamp_at(0, jump_height).is_touched_from(Spot { x: 0, y: highest })
}

test "the next lamp goes over any head that's high enough, of any ghost, and over no other" {
  // The next lamp is 124 above the stairs, so feet have to be 47 above them.
  ghosts = [
    Ghost.new([Spot { x: 0, y: 47 }, Spot { x: 80, y: 16 + 46 }, Spot { x: 160, y: 32 + 47 }]),
    Ghost.new([stair.start, Spot { x: 240, y: 48 + 70 }]),
  ]

  var seen = Set<(Int, Int)>(), rng = random.new(1)
  for _ in 0..50 {
    spot = lamp_at(240, 48 + 100).next(ghosts, 1, edit rng).spot
    seen.add((spot.x, spot.y))
  }

  expect seen == Set.of([(160, 32 + 124), (240, 48 + 124)])
}

test "a lamp goes over the first step if no head is high enough anywhere else" {
  ghosts = [Ghost.new([stair.start, Spot { x: 8, y: 70 }, Spot { x: 80, y: 16 }])]
  var rng = random.new(1)
  expect lamp_at(0, 100).next(ghosts, 1, edit rng)
    == Lamp { spot: Spot { x: 8, y: 124 }, perch: :head(0, 1) }
}
