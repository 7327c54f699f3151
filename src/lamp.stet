// Where each lap's lamp hangs.
import random { Rng }
import ./climber { is_unbroken, jump_height }
import ./ghost { Ghost }
import ./stair { Spot, body_height, body_width, pixel }
import ./timer { lap_ticks }

// The first lamp is just over a standing climber's head, and each later one is `rise` higher.
pub const first_height = 5 * pixel
pub const rise = 3 * pixel

// A lamp is as wide as a body, and this tall.
const lamp_height = 2 * pixel

// A ghost is steady once it has neither run nor been shoved for this long.
const steady_ticks = 8

// What a lamp is within one jump of: the step below it, or a ghost's head on one tick.
pub type Perch = step | head(ghost: Size, tick: Size)

// `spot` is the lamp's lower left corner.
pub data Lamp { spot: Spot, perch: Perch }

// How far above the stairs it hangs.
pub fn Lamp.height(self) -> Int { @spot.y - stair.floor_under(@spot.x) }

// A body's box, 24 by 32, meets the lamp's, 24 by 16. Side by side, they have to overlap.
spec fn Lamp.meets_body_at(self, x: Int, y: Int) -> Bool {
  max(x, @spot.x) < min(x, @spot.x) + 24 and max(y, @spot.y) <= min(y + 32, @spot.y + 16)
}

pub fn Lamp.is_touched_from(self, body: Spot) -> Bool {
  claim result == @meets_body_at(body.x, body.y)

  (body.x - @spot.x).abs() < body_width
    and body.y <= @spot.y + lamp_height
    and @spot.y <= body.head()
}

// Whether this body's head is straight below the lamp's foot, by no more than one jump.
pub fn is_under_lamp(body: Spot, lamp: Lamp) -> Bool {
  body.x == lamp.spot.x and 0 <= lamp.spot.y - body.head() <= jump_height
}

// The spec's rule. The jump is measured from the perch to the feet, so there's a body to spare.
pub spec fn is_within_one_jump(lamp: Lamp, ghosts: [Ghost]) -> Bool {
  match lamp.perch {
    :step => 0 <= lamp.spot.x <= stair.last_x
      and 0 <= lamp.spot.y - stair.floor_under(lamp.spot.x) <= jump_height
    :head(ghost, tick) => ghost < ghosts.size
      and tick < ghosts[ghost].path.size
      and lamp.spot.x == ghosts[ghost].path[tick].x
      and 0 <= lamp.spot.y - (ghosts[ghost].path[tick].y + body_height) <= jump_height
  }
}

// The step that the height of a lamp at `x` is measured from, counting from 0.
spec fn step_of(x: Int) -> Int { (x + 23).floor_div(72) }

// Whether this body's head would be within one jump below a lamp that's `height` above its step.
spec fn is_under(body: Spot, height: Int) -> Bool {
  0 <= 16 * step_of(body.x) + height - (body.y + 32) <= 45
}

spec fn was_still(path: [Spot], tick: Int) -> Bool {
  8 <= tick < path.size and every earlier in tick - 8..tick { path[earlier].x == path[tick].x }
}

spec fn ends_at_door_by_last_tick(path: [Spot]) -> Bool {
  0 < path.size <= 401 and path[path.size - 1].x == 552 and every body in path { body.x <= 552 }
}

spec fn has_still_head(lamp: Lamp, ghosts: [Ghost]) -> Bool {
  lamp.perch is :head(ghost, tick) and ghost < ghosts.size and was_still(ghosts[ghost].path, tick)
}

// The lamp is over a different step from the one at `last`, unless no head on any other is under a
// lamp of its height before the timer's last tick.
pub spec fn has_moved_on(lamp: Lamp, last: Spot, ghosts: [Ghost]) -> Bool {
  step_of(lamp.spot.x) != step_of(last.x) or every ghost in ghosts {
    every tick, body in ghost.path {
      tick >= 400 or step_of(body.x) == step_of(last.x) or not is_under(body, lamp.height())
    }
  }
}

// The first lamp is over the middle of a step that's well away from both doors.
pub fn first(edit rng: Rng) -> Lamp {
  claim is_within_one_jump(result, []) and result.perch is :step
  claim result.height() == first_height
  claim 2 * stair.step_width <= result.spot.x < stair.length - 2 * stair.step_width

  x = rng.between(2, stair.step_count - 3) * stair.step_width + (stair.step_width - body_width) / 2
  Lamp { spot: spot_above(x, first_height), perch: :step }
}

// The lamp that follows this one, which the newest ghost took.
pub fn Lamp.next(self, ghosts: [Ghost], edit rng: Rng) -> Lamp {
  proved require not ghosts.is_empty()
  proved require any body in ghosts[ghosts.size - 1].path { @is_touched_from(body) }
  proved require @height() >= first_height
  proved require ghosts[ghosts.size - 1].path[0] == stair.start
  proved require is_unbroken(ghosts[ghosts.size - 1].path)
  proved require ends_at_door_by_last_tick(ghosts[ghosts.size - 1].path)
  claim is_within_one_jump(result, ghosts)
  claim result.height() == @height() + rise
  claim result.perch is :head(_, tick) and tick < 400

  // There's always a place to choose. The other claims are only about calls that return, so they'd
  // hold without this.
  claim before Rng.choice<Lamp>(_, candidates) { not candidates.is_empty() }

  // Whoever gets onto that head touches the lamp, at once or at the top of a jump.
  claim result.perch is :head(ghost, tick) and any lift in [0, jump_height] {
    body = ghosts[ghost].path[tick]
    result.meets_body_at(body.x, body.y + body_height + lift)
  }

  // It moves on if any head lets it. It's also past the first step if a head lets it do both, and
  // over a steady head if one lets it do all three.
  claim has_moved_on(result, @spot, ghosts)
  claim every ghost in ghosts {
    every tick, body in ghost.path {
      if tick < 400
          and is_under(body, result.height())
          and step_of(body.x) != step_of(@spot.x)
          and body.x >= 72 {
        result.spot.x >= 72 and (has_still_head(result, ghosts) or not was_still(ghost.path, tick))
      }
    }
  }

  height = @height() + rise
  places = choices(ghosts, height)

  // The newest ghost gives a place. If it took its lamp on the timer's last tick it was at the
  // door, so a tick earlier it was on the same step, and high enough.
  spec newest = ghosts[ghosts.size - 1].path
  spec taken_at = newest.find_where(body => @is_touched_from(body)) else 0
  proof some_head_is_under(height, newest, min(taken_at, 399))

  best = @best_of(places, ghosts)
  rng.choice(best) else panic("the ghost that took a lamp is under the next on some tick")
}

// The best of these places for the lamp after this one. Another step counts most. Next is being
// past the first step, since every ghost dawdles there. Last is a steady head, which lets the
// player pick the likely places by jumping on the spot.
fn Lamp.best_of(self, places: [Lamp], ghosts: [Ghost]) -> List<Lamp> {
  proved require every lamp in places { is_within_one_jump(lamp, ghosts) }
  claim result.is_empty() == places.is_empty()
  claim every lamp in result { places.has(lamp) }
  claim every lamp in result {
    every other in places {
      if step_of(other.spot.x) != step_of(@spot.x) { step_of(lamp.spot.x) != step_of(@spot.x) }
    }
  }

  claim every lamp in result {
    every other in places {
      if step_of(other.spot.x) != step_of(@spot.x) and other.spot.x >= 72 {
        lamp.spot.x >= 72 and (has_still_head(lamp, ghosts) or not has_still_head(other, ghosts))
      }
    }
  }

  elsewhere = prefer(places, lamp => stair.floor_under(lamp.spot.x) != stair.floor_under(@spot.x))
  past_first = prefer(elsewhere, lamp => lamp.spot.x >= stair.step_width)
  prefer(past_first, lamp => lamp.perch is :head(index, tick) and is_steady(ghosts[index], tick))
}

// Just the lamps that are wanted, or all of them if none is.
fn prefer(lamps: [Lamp], is_wanted: fn(Lamp) -> Bool) -> List<Lamp> {
  wanted = lamps.filter(is_wanted)
  if wanted.is_empty() { copy lamps } else { wanted }
}

// One lamp for each tick on which a head is within a jump below this height. The timer's last tick
// is too late for anyone to use.
fn choices(ghosts: [Ghost], height: Int) -> List<Lamp> {
  claim every lamp in result {
    lamp.perch is :head(_, tick)
      and tick < 400
      and is_within_one_jump(lamp, ghosts)
      and lamp.height() == height
  }

  claim every index, ghost in ghosts { has_each_place(result, index, ghost.path, height) }

  var lamps = List<Lamp>()
  for index, ghost in ghosts {
    invariant every done in 0..index { has_each_place(lamps, done, ghosts[done].path, height) }

    for tick, body in ghost.path {
      invariant every done in 0..index { has_each_place(lamps, done, ghosts[done].path, height) }
      invariant has_each_place(lamps, index, ghost.path[..tick], height)

      lamp = Lamp { spot: spot_above(body.x, height), perch: :head(index, tick) }
      if tick < lap_ticks and is_under_lamp(body, lamp) { lamps.push(lamp) }
    }
  }

  lamps
}

// Whether there's a lamp for each tick before the timer's last on which the ghost with this index
// and path is under one.
spec fn has_each_place(lamps: [Lamp], index: Int, path: [Spot], height: Int) -> Bool {
  every tick, body in path {
    if tick < 400 and is_under(body, height) {
      any lamp in lamps {
        lamp.perch is :head(ghost, at) and ghost == index and at == tick
      }
    }
  }
}

// The head that took a lamp isn't too low for the next, the head on the first step isn't too high,
// and no head gains a whole jump in a tick.
proof fn some_head_is_under(height: Int, path: [Spot], tick: Int) {
  require 0 <= tick < path.size and path[0] == stair.start and is_unbroken(path)
  require 32 <= height <= path[tick].y + 32 + 45 - 16 * step_of(path[tick].x)
  claim any earlier, body in path { earlier <= tick and is_under(body, height) }

  if not is_under(path[tick], height) { some_head_is_under(height, path, tick - 1) }
}

fn spot_above(x: Int, height: Int) -> Spot { Spot { x, y: stair.floor_under(x) + height } }

fn is_steady(ghost: Ghost, tick: Size) -> Bool {
  claim result == was_still(ghost.path, tick)

  tick >= steady_ticks
    and ghost.path[tick - steady_ticks..tick].all(body => body.x == ghost.path[tick].x)
}
