// Where each lap's lamp hangs.
import random { Rng }
import ./climber { is_unbroken, jump_height }
import ./ghost { Ghost }
import ./stair { Spot, body_height, body_width, pixel }

// The first lamp is just over a standing climber's head, and each later one is `rise` higher.
pub const first_height = 5 * pixel
pub const rise = 3 * pixel

// A lamp is as wide as a body, and this tall.
const lamp_height = 2 * pixel

// A ghost is steady once it has neither run nor been shoved for this long.
const steady_ticks = 8

// What a lamp is within one jump of: the step below it, or a ghost's head on one tick.
pub type Perch = step | head(ghost: Size, tick: Size)

// `spot` is the lamp's lower left corner.
pub data Lamp { spot: Spot, perch: Perch }

// How far above the stairs it hangs.
pub fn Lamp.height(self) -> Int { @spot.y - stair.floor_under(@spot.x) }

// A body's box, 24 by 32, meets the lamp's, 24 by 16. Side by side, they have to overlap.
spec fn Lamp.meets_body_at(self, x: Int, y: Int) -> Bool {
  max(x, @spot.x) < min(x, @spot.x) + 24 and max(y, @spot.y) <= min(y + 32, @spot.y + 16)
}

pub fn Lamp.is_touched_from(self, body: Spot) -> Bool {
  claim result == @meets_body_at(body.x, body.y)

  (body.x - @spot.x).abs() < body_width
    and body.y <= @spot.y + lamp_height
    and @spot.y <= body.head()
}

// Whether this body's head is straight below the lamp's foot, by no more than one jump.
pub fn Lamp.is_in_reach_of(self, body: Spot) -> Bool {
  body.x == @spot.x and 0 <= @spot.y - body.head() <= jump_height
}

// The spec's rule. The jump is measured from the perch to the feet, so there's a body to spare.
pub spec fn is_within_one_jump(lamp: Lamp, ghosts: [Ghost]) -> Bool {
  match lamp.perch {
    :step => 0 <= lamp.spot.x <= stair.last_x
      and 0 <= lamp.spot.y - stair.floor_under(lamp.spot.x) <= jump_height
    :head(ghost, tick) => ghost < ghosts.size
      and tick < ghosts[ghost].path.size
      and lamp.spot.x == ghosts[ghost].path[tick].x
      and 0 <= lamp.spot.y - (ghosts[ghost].path[tick].y + body_height) <= jump_height
  }
}

// The first lamp is over the middle of a step that's well away from both doors.
pub fn first(edit rng: Rng) -> Lamp {
  claim is_within_one_jump(result, []) and result.perch is :step
  claim result.height() == first_height
  claim 2 * stair.step_width <= result.spot.x < stair.length - 2 * stair.step_width

  x = rng.between(2, stair.step_count - 3) * stair.step_width + (stair.step_width - body_width) / 2
  Lamp { spot: spot_above(x, first_height), perch: :step }
}

// The lamp that follows this one, which the newest ghost took.
pub fn Lamp.next(self, ghosts: [Ghost], edit rng: Rng) -> Lamp {
  proved require not ghosts.is_empty()
  proved require any body in ghosts[ghosts.size - 1].path { @is_touched_from(body) }
  proved require @height() >= first_height
  proved require ghosts[ghosts.size - 1].path[0] == stair.start
  proved require is_unbroken(ghosts[ghosts.size - 1].path)
  claim is_within_one_jump(result, ghosts)
  claim result.height() == @height() + rise

  // Whoever gets onto that head touches the lamp, at once or at the top of a jump.
  claim result.perch is :head(ghost, tick) and any lift in [0, jump_height] {
    body = ghosts[ghost].path[tick]
    result.meets_body_at(body.x, body.y + body_height + lift)
  }

  height = @height() + rise
  var best = List<Lamp>(), best_merit = 0
  for index, ghost in ghosts {
    for tick, body in ghost.path {
      lamp = Lamp { spot: spot_above(body.x, height), perch: :head(index, tick) }
      if not lamp.is_in_reach_of(body) { continue }
      merit = @merit_of(ghost, tick)
      if merit > best_merit { (best, best_merit) = ([], merit) }
      if merit == best_merit { best.push(lamp) }
    }
  }

  rng.choice(best) else panic("the ghost that took a lamp is under the next on some tick")
}

// How good a place this ghost's head is for the next lamp. Each wish outweighs all those after it.
// Every ghost dawdles on the first step, and a steady head lets the player pick the likely places,
// by jumping on the spot.
fn Lamp.merit_of(self, ghost: Ghost, tick: Size) -> Int {
  x = ghost.path[tick].x
  var merit = 0
  if stair.floor_under(x) != stair.floor_under(@spot.x) { merit += 4 }
  if x >= stair.step_width { merit += 2 }
  if is_steady(ghost, tick) { merit += 1 }
  merit
}

fn spot_above(x: Int, height: Int) -> Spot { Spot { x, y: stair.floor_under(x) + height } }

fn is_steady(ghost: Ghost, tick: Size) -> Bool {
  tick >= steady_ticks
    and ghost.path[tick - steady_ticks..tick].all(body => body.x == ghost.path[tick].x)
}
