// Makes a move, and returns where the climber is after each of the next ticks.
fn Climber.play(edit self, move: Move, ticks: Size) -> List<Spot> {
  @steer(move)
  var spots = List<Spot>()
  for _ in 0..ticks {
    @advance()
    spots.push(@spot)
  }

  spots
}

test "a jump rises by exactly jump_height, and comes back down" {
  var climber = Climber.new()
  expect climber.play(:jump, 30).map(spot => spot.y).max() == jump_height
  expect climber.spot == stair.start
}

test "a run goes on until it's stopped" {
  var climber = Climber.new()
  expect climber.play(:right, 3).map(spot => spot.x) == [4, 8, 12]
  expect climber.play(:stop, 2).map(spot => spot.x) == [12, 12]
  expect climber.play(:left, 4).map(spot => spot.x) == [8, 4, 0, 0]
}

test "a step has to be jumped" {
  var climber = Climber.new()
  _ = climber.play(:right, 40)
  expect climber.spot == Spot { x: stair.step_width - stair.body_width, y: 0 }
  _ = climber.play(:jump, 30)
  expect climber.spot == Spot { x: 2 * stair.step_width - stair.body_width, y: stair.step_rise }
}

test "there's no second jump in the air" (delay: u8) {
  var climber = Climber.new()
  spots = climber.play(:jump, 1 + Int(delay % 30)) + climber.play(:jump, 30)
  expect spots.all(spot => spot.y <= jump_height)
}

test "a jump that's asked for just before landing is made, and an earlier one is forgotten" {
  (ticks, jumps_again) = each((16, true), (15, false))
  var climber = Climber.new()
  _ = climber.play(:jump, ticks)
  _ = climber.play(:jump, 8)
  expect (climber.spot.y > 0) == jumps_again
}

test "a jump works just after running off an edge, and not later" {
  (ticks, jumps) = each((3, true), (4, false))
  var climber = Climber { spot: Spot { x: stair.step_width - stair.body_width + stride, y: 16 } }
  _ = climber.play(:left, ticks)
  _ = climber.play(:jump, 1)
  expect (climber.spot.y > 16) == jumps
}
