// The shape of the staircase, and of the bodies that climb it.
//
// Lengths are in eighths of a pixel, so that slow movement needs no fractions. x grows toward the
// top of the stair, and y grows upward from the first step.

pub const pixel = 8

pub const step_count = 8
pub const step_width = 9 * pixel
pub const step_rise = 2 * pixel
pub const length = step_count * step_width

pub const body_width = 3 * pixel
pub const body_height = 4 * pixel

// Where a body's left side is when it touches the far end of the top step.
pub const last_x = length - body_width

pub const door_height = 6 * pixel

// The lower left corner of a climber or a ghost.
pub data Spot { x: Int, y: Int }

pub const start = Spot { x: 0, y: 0 }

// The height of the stair at one point along it.
pub fn height_at(x: Int) -> Int { x.floor_div(step_width) * step_rise }

// The height at which a body stands, which is that of the highest step under any part of it.
pub fn floor_under(x: Int) -> Int { height_at(x + body_width - 1) }

// Whether a body is between the two ends of the stair, and not inside a step.
pub fn Spot.is_in_open(self) -> Bool { 0 <= @x <= last_x and @y >= floor_under(@x) }

pub fn Spot.head(self) -> Int { @y + body_height }

pub fn Spot.is_at_door(self) -> Bool { @x == last_x and @y < floor_under(last_x) + door_height }

test "a body stands on the highest step that's under it" {
  expect floor_under(0) == 0
  expect floor_under(step_width - body_width) == 0
  expect floor_under(step_width - body_width + 1) == step_rise
  expect floor_under(last_x) == (step_count - 1) * step_rise
}
