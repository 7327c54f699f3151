// How the player's climber runs, jumps and falls among the ghosts, one tick at a time.
import ./ghost { Motion }
import ./stair { Spot, body_height, body_width }

// How far a running climber moves in a tick.
pub const stride = 4

// A jump loses one unit of speed in each tick, so it rises by 9 + 8 + … + 1.
const jump_speed = 9
pub const jump_height = 45
const max_fall_speed = 12

// A jump's key, and the footing for it, each last this many ticks. The first of those is on time,
// so a key can be three ticks early for a landing, or late for an edge.
const grace_ticks = 4

// A terminal doesn't say when a key is released, so a run goes on until another move ends it.
pub type Move = left | right | stop | jump

table Run | dx: Int {
  left    | -stride
  still   | 0
  right   | stride
}

pub type Climber {
  pub readonly spot: Spot = stair.start,
  run: Run = :still,
  rise_speed: Int = 0,
  // The ticks left in which there's footing to jump from, and in which a jump is wanted.
  footing_ticks: Size = grace_ticks,
  jump_ticks: Size = 0,
}
  claim @spot.is_in_open()
  claim -max_fall_speed <= @rise_speed <= jump_speed

// Whether a body can get from one spot to the other in a tick.
pub spec fn is_one_move(from: Spot, to: Spot) -> Bool {
  (to.x - from.x).abs() <= 4 and -12 <= to.y - from.y <= 9
}

pub spec fn is_unbroken(path: [Spot]) -> Bool {
  every tick in 1..path.size { is_one_move(path[tick - 1], path[tick]) }
}

// How far two bodies overlap sideways. Half a body is 12.
pub spec fn overlap(x: Int, other_x: Int) -> Int { max(min(x, other_x) + 24 - max(x, other_x), 0) }

// Where the climber's run leads on the next tick, if nothing is in the way.
pub spec fn Climber.aim(self) -> Int { @spot.x + @run.dx }

pub fn Climber.new() -> Climber { Climber {} }

pub fn Climber.steer(edit self, move: Move) {
  match move {
    :left => @run = :left
    :right => @run = :right
    :stop => @run = :still
    :jump => @jump_ticks = grace_ticks
  }
}

// Moves the climber for one tick, during which the ghosts move as `crowd` says.
pub fn Climber.advance(edit self, crowd: [Motion]) {
  // A ghost that leapt would be solid in the wrong place.
  proved require every ghost in crowd { is_one_move(ghost.from, ghost.to) }
  claim is_one_move(old @spot, @spot)

  // Nobody falls through a head that was under their feet, however fast it rises.
  claim every ghost in crowd {
    if old @spot.y >= ghost.from.y + body_height and (@spot.x - ghost.to.x).abs() < body_width {
      @spot.y >= ghost.to.y + body_height
    }
  }

  // Nobody moves deeper into a ghost that was level with them, and overlapped half of them or less.
  claim every ghost in crowd {
    if (old @spot.y - ghost.from.y).abs() < body_height
        and overlap(old @spot.x, ghost.from.x) <= 12 {
      @spot.x == old @spot.x or overlap(@spot.x, ghost.to.x) <= overlap(old @spot.x, ghost.from.x)
    }
  }

  // A run goes ahead if there's room, and a ghost passes through only a climber who has none.
  claim if has_room(old @spot, (old self).aim(), crowd) { @spot.x == (old self).aim() }
  claim if not has_room(old @spot, @spot.x, crowd) {
    every shift in [-stride, 0, stride] { not has_room(old @spot, old @spot.x + shift, crowd) }
  }

  // Nobody is shoved, or pushed out of a ghost, who has room to stay where they are.
  claim if has_room(old @spot, old @spot.x, crowd) {
    @spot.x == old @spot.x or @spot.x == (old self).aim()
  }

  // Nobody stands on thin air. A climber who's on neither a step nor a head is in flight, and is
  // pulled down until they fall as fast as anyone can.
  spec takes_off = old @jump_ticks > 0 and old @footing_ticks > 0
  spec speed = if takes_off { jump_speed } else { old @rise_speed }
  claim @spot.y == stair.floor_under(@spot.x)
    or crowd.any(ghost => (@spot.x - ghost.to.x).abs() < body_width and @spot.y == ghost.to.head())
    or (@spot.y == old @spot.y + speed and (@rise_speed < speed or @rise_speed == -12))

  // Whoever is on a step or a head can jump from it.
  claim if @spot.y == stair.floor_under(@spot.x)
      or crowd.any(
        ghost => old @spot.y >= ghost.from.head()
          and (@spot.x - ghost.to.x).abs() < body_width
          and @spot.y == ghost.to.head()
      ) {
    @footing_ticks > 0
  }

  // Nothing but a move ends the run of a climber who had footing.
  claim if old @footing_ticks > 0 { @run == old @run }

  had_footing = @footing_ticks > 0
  @take_off()
  x = x_after_run(@spot, @run.dx, crowd)
  support = highest_support(Spot { ..@spot, x }, crowd)
  y = @spot.y + @rise_speed
  @spot = Spot { x, y: max(y, support) }
  if y > support { return @fly() }

  // A head is narrow, and a player who flew onto one couldn't stop in time.
  if support > stair.floor_under(x) and not had_footing { @run = :still }
  @land()
}

// Where a standing jump tops out, given the ghosts' moves for each tick of its rise. The game
// doesn't call this. It's here to prove that `jump_height`, which lamps are hung by, is how high
// the climber really goes.
pub fn Climber.top_of_jump(self, crowds: [List<Motion>]) -> Spot {
  require crowds.size == jump_speed
  proved require every crowd in crowds {
    every ghost in crowd { is_one_move(ghost.from, ghost.to) }
  }

  // A ghost may lift a jump, but none cuts it short.
  claim if @footing_ticks > 0 { result.y >= @spot.y + jump_height }

  spec is_alone = every crowd in crowds { crowd.is_empty() }
  claim if @footing_ticks > 0 and is_alone {
    result.x == @spot.x and result.y == @spot.y + jump_height
  }

  var jumper = copy self
  jumper.steer(:stop)
  jumper.steer(:jump)
  jumper.advance(crowds[0])
  for speed in reverse 1..jump_speed {
    invariant if @footing_ticks > 0 {
      jumper.jump_ticks == 0
        and jumper.rise_speed == speed - 1
        and 2 * (@spot.y + jump_height - jumper.spot.y) <= speed * (speed - 1)
    }

    invariant if @footing_ticks > 0 and is_alone {
      jumper.spot.x == @spot.x
        and jumper.run is :still
        and 2 * (@spot.y + jump_height - jumper.spot.y) == speed * (speed - 1)
    }

    jumper.advance(crowds[jump_speed - speed])
  }

  jumper.spot
}

// Whether a climber at `spot` can be at `x` after this tick, clear of the steps, and no deeper in
// any ghost that was level with them and overlapped half of them or less.
spec fn has_room(spot: Spot, x: Int, crowd: [Motion]) -> Bool {
  0 <= x <= stair.last_x and spot.y >= stair.floor_under(x) and every ghost in crowd {
    (spot.y - ghost.from.y).abs() >= body_height
      or overlap(spot.x, ghost.from.x) > 12
      or overlap(x, ghost.to.x) <= overlap(spot.x, ghost.from.x)
  }
}

fn are_in_line(x: Int, other_x: Int) -> Bool { (x - other_x).abs() < body_width }

// A ghost that overlaps more than half of the climber doesn't block, since every lap starts from
// one spot.
fn is_beside(spot: Spot, ghost: Spot) -> Bool {
  spot.y < ghost.head() and ghost.y < spot.head() and (spot.x - ghost.x).abs() >= body_width / 2
}

// A ghost that's beside the climber may come close enough to touch, or stay as close as it was.
fn is_in_way(ghost: Motion, spot: Spot, x: Int) -> Bool {
  is_beside(spot, ghost.from)
    and (x - ghost.to.x).abs() < min((spot.x - ghost.from.x).abs(), body_width)
}

fn can_move_to(spot: Spot, x: Int, crowd: [Motion]) -> Bool {
  Spot { ..spot, x }.is_in_open() and not crowd.any(ghost => is_in_way(ghost, spot, x))
}

// The climber runs if there's room, or else stands, or else is shoved. With no room even for that,
// the climber stays put and the ghost passes through.
fn x_after_run(spot: Spot, dx: Int, crowd: [Motion]) -> Int {
  for shift in [dx, 0, stride, -stride] {
    if can_move_to(spot, spot.x + shift, crowd) { return spot.x + shift }
  }

  spot.x
}

// The height of the step under the feet, or of the highest head that was under them. A head lifts
// whoever is on it, but doesn't carry them sideways, or one ghost could be ridden for a whole lap.
fn highest_support(feet: Spot, crowd: [Motion]) -> Int {
  var support = stair.floor_under(feet.x)
  for ghost in crowd {
    if feet.y >= ghost.from.head() and are_in_line(feet.x, ghost.to.x) {
      support = max(support, ghost.to.head())
    }
  }

  support
}

fn Climber.take_off(edit self) {
  if @jump_ticks == 0 { return }
  @jump_ticks -= 1
  if @footing_ticks > 0 {
    (@rise_speed, @footing_ticks, @jump_ticks) = (jump_speed, 0, 0)
  }
}

// A head that catches up with a jump leaves the rest of that jump, since it may soon move away.
fn Climber.land(edit self) {
  @rise_speed = max(@rise_speed - 1, 0)
  @footing_ticks = grace_ticks
}

fn Climber.fly(edit self) {
  @rise_speed = max(@rise_speed - 1, -max_fall_speed)
  if @footing_ticks > 0 { @footing_ticks -= 1 }
}
