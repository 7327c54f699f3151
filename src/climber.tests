import ./ghost { Ghost }

// Makes a move, and returns where the climber is after each of the next ticks.
fn Climber.play(edit self, move: Move, ticks: Size, crowd: [Motion] = []) -> List<Spot> {
  @steer(move)
  var spots = List<Spot>()
  for _ in 0..ticks {
    @advance(crowd)
    spots.push(@spot)
  }

  spots
}

test "a jump rises by exactly jump_height, and comes back down" {
  var climber = Climber.new()
  expect climber.play(:jump, 30).map(spot => spot.y).max() == jump_height
  expect climber.spot == stair.start
}

test "a run goes on until it's stopped" {
  var climber = Climber.new()
  expect climber.play(:right, 3).map(spot => spot.x) == [4, 8, 12]
  expect climber.play(:stop, 2).map(spot => spot.x) == [12, 12]
  expect climber.play(:left, 4).map(spot => spot.x) == [8, 4, 0, 0]
}

test "a step has to be jumped" {
  var climber = Climber.new()
  _ = climber.play(:right, 40)
  expect climber.spot == Spot { x: stair.step_width - stair.body_width, y: 0 }
  _ = climber.play(:jump, 30)
  expect climber.spot == Spot { x: 2 * stair.step_width - stair.body_width, y: stair.step_rise }
}

test "there's no second jump in the air" (delay: u8) {
  var climber = Climber.new()
  spots = climber.play(:jump, 1 + Int(delay % 30)) + climber.play(:jump, 30)
  expect spots.all(spot => spot.y <= jump_height)
}

test "a jump that's asked for just before landing is made, and an earlier one is forgotten" {
  (ticks, jumps_again) = each((16, true), (15, false))
  var climber = Climber.new()
  _ = climber.play(:jump, ticks)
  _ = climber.play(:jump, 8)
  expect (climber.spot.y > 0) == jumps_again
}

test "a jump works just after running off an edge, and not later" {
  (ticks, jumps) = each((3, true), (4, false))
  var climber = Climber { spot: Spot { x: stair.step_width - stair.body_width + stride, y: 16 } }
  _ = climber.play(:left, ticks)
  _ = climber.play(:jump, 1)
  expect (climber.spot.y > 16) == jumps
}

fn standing_at(x: Int, y: Int) -> Motion { Motion { from: Spot { x, y }, to: Spot { x, y } } }

fn walking(from_x: Int, to_x: Int) -> Motion {
  Motion { from: Spot { x: from_x, y: 0 }, to: Spot { x: to_x, y: 0 } }
}

test "a ghost blocks the way from either side" {
  var climber = Climber.new()
  _ = climber.play(:right, 20, [standing_at(40, 0)])
  expect climber.spot == Spot { x: 16, y: 0 }

  climber = Climber { spot: Spot { x: 48, y: 0 } }
  _ = climber.play(:left, 20, [standing_at(8, 0)])
  expect climber.spot == Spot { x: 32, y: 0 }
}

test "a ghost that's overhead doesn't block the way" {
  var climber = Climber.new()
  _ = climber.play(:right, 20, [standing_at(40, body_height)])
  expect climber.spot == Spot { x: 48, y: 0 }
}

test "running at a ghost and jumping ends on its head, until the next run" {
  crowd = [standing_at(24, 0)]
  var climber = Climber.new()
  climber.steer(:right)
  _ = climber.play(:jump, 40, crowd)
  expect climber.spot == Spot { x: 40, y: body_height }
  _ = climber.play(:left, 30, crowd)
  expect climber.spot == stair.start
}

test "a climber who's inside a ghost can walk out of it, or jump onto it" {
  (move, end) = each((Move.right, Spot { x: 48, y: 0 }), (Move.jump, Spot { x: 0, y: body_height }))
  var climber = Climber.new()
  _ = climber.play(move, 30, [standing_at(0, 0)])
  expect climber.spot == end
}

test "a jumping ghost lifts its rider, who can jump again from the top" {
  var jumper = Climber.new(), rider = Climber { spot: Spot { x: 0, y: body_height } }
  jumper.steer(:jump)
  for _ in 0..9 {
    from = jumper.spot
    jumper.advance([])
    rider.advance([Motion { from, to: jumper.spot }])
    expect rider.spot.y == jumper.spot.head()
  }

  expect rider.play(:jump, 20).map(spot => spot.y).max() == 2 * jump_height + body_height
}

test "a ghost walks out from under its rider" {
  var rider = Climber { spot: Spot { x: 0, y: body_height } }
  for x in 0..80 by stride { rider.advance([walking(x, x + stride)]) }
  expect rider.spot == stair.start
}

test "a ghost shoves the climber, and passes through one who's against a step" {
  var climber = Climber { spot: Spot { x: 24, y: 0 } }
  for x in 0..48 by stride {
    climber.advance([walking(x, x + stride)])
    expect climber.spot == Spot { x: min(x + stride + body_width, 48), y: 0 }
  }
}

test "a ghost that comes the other way shoves a runner back" {
  var climber = Climber { spot: Spot { x: 20, y: 0 } }
  _ = climber.play(:right, 1, [walking(44, 40)])
  expect climber.spot == Spot { x: 16, y: 0 }
}

test "a ghost passes through a climber who's pinned against another ghost" {
  var climber = Climber { spot: Spot { x: 24, y: 0 } }
  move = each(Move.left, Move.stop, Move.right)
  expect climber.play(move, 1, [walking(0, 4), standing_at(48, 0)]) == [Spot { x: 24, y: 0 }]
}

// A ghost at 96 on the second step jumps once, and is level with that step again after 15 ticks.
// This is a climber who has run under it, and is at `x` by then, on the tick when it has landed.
fn running_under_jump(x: Int) -> Climber {
  var jumper = Climber { spot: Spot { x: 96, y: 16 } }
  var runner = Climber { spot: Spot { x: 52, y: 16 } }
  jumper.steer(:jump)
  for tick in 0..19 {
    if tick == 15 - (x - 52) / 4 { runner.steer(:right) }
    if tick == 15 { expect runner.spot.x == x and jumper.spot.y == 16 + 30 }
    from = jumper.spot
    jumper.advance([])
    runner.advance([Motion { from, to: jumper.spot }])
  }

  expect jumper.spot == Spot { x: 96, y: 16 }
  runner
}

test "a ghost that lands on half of a runner or less blocks the way, and on more it doesn't" {
  (x, end) = each((76, 76), (80, 80), (84, 84), (88, 120))
  var runner = running_under_jump(x)
  _ = runner.play(:right, 100, [standing_at(96, 16)])
  expect runner.spot == Spot { x: end, y: 16 }
}

test "a climber who's a little way into a ghost can stand, back away or jump onto it" {
  (x, crowd) = (each(76, 84), [standing_at(96, 16)])
  var stander = running_under_jump(x), backer = running_under_jump(x)
  expect stander.play(:stop, 10, crowd).all(spot => spot == Spot { x, y: 16 })
  expect backer.play(:left, 1, crowd) == [Spot { x: x - 4, y: 16 }]
  _ = stander.play(:jump, 30, crowd)
  expect stander.spot == Spot { x, y: 16 + 32 }
}

test "a ghost shoves a climber who's a pixel into it, and the overlap stays at a pixel" {
  (x, dx) = each((20, 4), (28, -4))
  var climber = Climber { spot: Spot { x, y: 0 } }, ghost_x = x - 4 * dx
  climber.advance([standing_at(ghost_x, 0)])
  for _ in 0..3 {
    climber.advance([walking(ghost_x, ghost_x + dx)])
    ghost_x += dx
    expect climber.spot == Spot { x: ghost_x + 4 * dx, y: 0 }
  }
}

// The tick on which a ghost leaves the door, and is back on the first step.
fn going_round() -> Motion {
  Ghost.new([stair.start, Spot { x: 548, y: 112 }, Spot { x: 552, y: 112 }]).motion_after(2)
}

test "a ghost that goes round catches a climber who's falling onto the first step" {
  var climber = Climber { spot: Spot { x: 0, y: 35 }, rise_speed: -5 }
  expect climber.play(:stop, 1, [going_round()]) == [Spot { x: 0, y: 32 }]
}

test "a ghost that goes round blocks a climber who's running at the first step" {
  var climber = Climber { spot: Spot { x: 24, y: 0 } }
  expect climber.play(:left, 1, [going_round()]) == [Spot { x: 24, y: 0 }]
}

test "a ghost that goes round doesn't block a climber who's far above the first step" {
  var climber = Climber { spot: Spot { x: 16, y: 109 } }
  expect climber.play(:right, 1, [going_round()]) == [Spot { x: 20, y: 109 }]
}

test "a ghost that goes round doesn't shove or trap a climber who's already on the first step" {
  (move, x) = each((Move.left, 4), (Move.stop, 8), (Move.right, 12))
  var climber = Climber { spot: Spot { x: 8, y: 0 } }
  expect climber.play(move, 1, [going_round()]) == [Spot { x, y: 0 }]
}

test "a ghost that goes round leaves its rider behind at the door, to fall" {
  var rider = Climber { spot: Spot { x: 552, y: 144 }, rise_speed: -1 }
  expect rider.play(:stop, 1, [going_round()]) == [Spot { x: 552, y: 143 }]
}
