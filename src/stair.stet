// The shape of the staircase, and of the bodies that climb it.
//
// Lengths are in eighths of a pixel, so that slow movement needs no fractions. x grows toward the
// top of the stair, and y grows upward from the first step.

pub const pixel = 8

pub const step_count = 8
pub const step_width = 9 * pixel
pub const step_rise = 2 * pixel
pub const length = step_count * step_width

pub const body_width = 3 * pixel
pub const body_height = 4 * pixel

// Where a body's left side is when it touches the far end of the top step.
pub const last_x = length - body_width

pub const door_height = 6 * pixel

// The lower left corner of a climber or a ghost.
pub data Spot { x: Int, y: Int }

pub const start = Spot { x: 0, y: 0 }

// The height of the stair at one point along it.
pub fn height_at(x: Int) -> Int { x.floor_div(step_width) * step_rise }

// The height at which a body stands, which is that of the highest step under any part of it.
pub fn floor_under(x: Int) -> Int { height_at(x + body_width - 1) }

// Whether a body is between the two ends of the stair, and not inside a step.
pub fn Spot.is_in_open(self) -> Bool { 0 <= @x <= last_x and @y >= floor_under(@x) }

pub fn Spot.head(self) -> Int { @y + body_height }

// Whether a body is against the far end of the top step, with its feet below the door's lintel.
pub fn Spot.is_at_door(self) -> Bool {
  claim if @is_in_open() { result == (@x == 552 and 112 <= @y < 160) }

  @x == last_x and @y < floor_under(last_x) + door_height
}

// Most of the game's claims rely on `floor_under` and `is_in_open`, so here they're held to numbers
// of their own. There are eight steps, each 72 wide and 16 above the last, and a body is 24 wide.
pub proof fn stair_is_solid(spot: Spot) {
  claim every step in 0..8 {
    if 72 * step < spot.x + 24 <= 72 * (step + 1) { floor_under(spot.x) == 16 * step }
  }

  claim if spot.is_in_open() {
    0 <= spot.x <= 552 and every step in 0..8 { spot.x + 24 <= 72 * step or spot.y >= 16 * step }
  }

  claim if 0 <= spot.x <= 552 and spot.y >= floor_under(spot.x) { spot.is_in_open() }
}

test "a body stands on the highest step that's under it" {
  expect floor_under(0) == 0
  expect floor_under(step_width - body_width) == 0
  expect floor_under(step_width - body_width + 1) == step_rise
  expect floor_under(last_x) == (step_count - 1) * step_rise
}

test "the door is at the end of the top step, and doesn't reach into the sky" {
  for (x, y) in [(552, 112), (552, 159)] { expect Spot { x, y }.is_at_door() }

  for (x, y) in [(551, 112), (552, 160), (552, 1000), (0, 0)] {
    expect not Spot { x, y }.is_at_door()
  }
}
