// How the player's climber runs, jumps and falls, one tick at a time.
import ./stair { Spot }

// How far a running climber moves in a tick.
pub const stride = 4

// A jump loses one unit of speed in each tick, so it rises by 9 + 8 + … + 1.
const jump_speed = 9
pub const jump_height = 45
const max_fall_speed = 12

// A jump still works if its key is this many ticks early for a landing, or late for an edge.
const grace_ticks = 4

// A terminal doesn't say when a key is released, so a run goes on until another move ends it.
pub type Move = left | right | stop | jump

table Run | dx: Int {
  left    | -stride
  still   | 0
  right   | stride
}

pub type Climber {
  pub readonly spot: Spot = stair.start,
  run: Run = :still,
  rise_speed: Int = 0,
  // The ticks left in which there's footing to jump from, and in which a jump is wanted.
  footing_ticks: Size = grace_ticks,
  jump_ticks: Size = 0,
}
  claim @spot.is_in_open()

pub fn Climber.new() -> Climber { Climber {} }

pub fn Climber.steer(edit self, move: Move) {
  match move {
    :left => @run = :left
    :right => @run = :right
    :stop => @run = :still
    :jump => @jump_ticks = grace_ticks
  }
}

pub fn Climber.advance(edit self) {
  @take_off()
  x = x_after_run(@spot, @run.dx)
  support = stair.floor_under(x)
  y = @spot.y + @rise_speed
  @spot = Spot { x, y: max(y, support) }
  if y <= support { @land() } else { @fly() }
}

fn x_after_run(spot: Spot, dx: Int) -> Int {
  ahead = Spot { ..spot, x: spot.x + dx }
  if ahead.is_in_open() { ahead.x } else { spot.x }
}

fn Climber.take_off(edit self) {
  if @jump_ticks == 0 { return }
  @jump_ticks -= 1
  if @footing_ticks > 0 {
    (@rise_speed, @footing_ticks, @jump_ticks) = (jump_speed, 0, 0)
  }
}

fn Climber.land(edit self) {
  @rise_speed = 0
  @footing_ticks = grace_ticks
}

fn Climber.fly(edit self) {
  @rise_speed = max(@rise_speed - 1, -max_fall_speed)
  if @footing_ticks > 0 { @footing_ticks -= 1 }
}
