// How long it is until a ghost is under the lamp in time.
import ./climber { is_unbroken, stride }
import ./game { Game }
import ./ghost { Ghost }
import ./lamp { Lamp, is_under_lamp }
import ./stair { Spot }
import ./timer { lap_ticks }

// Whether the ghost with this path is under the lamp on a tick that's in time. That's one before
// the timer's last, from which a run at half a pixel a tick gets to the door by the timer's last.
spec fn is_under_in_time(path: [Spot], lamp: Spot, tick: Int) -> Bool {
  if path.is_empty() or tick < 0 { return false }
  body = path[tick % path.size]
  body.x == lamp.x
    and 0 <= lamp.y - (body.y + 32) <= 45
    and tick < 400
    and lamp.x + 4 * (400 - tick) >= 552
}

// How many ticks it is from `start` until this ghost is next under the lamp, or none if that leaves
// no time for a run to the door.
pub fn ticks_until_under(lamp: Lamp, ghost: Ghost, start: Size) -> Size? {
  // It never names a tick that's too late, and never passes over one that isn't.
  claim if result is some(ticks) { is_under_in_time(ghost.path, lamp.spot, start + ticks) }
  claim every tick in start..400 {
    if is_under_in_time(ghost.path, lamp.spot, tick) {
      result is some(ticks) and start + ticks <= tick
    }
  }

  run_ticks = (stair.last_x - lamp.spot.x).ceil_div(stride)
  last_in_time = min(lap_ticks - 1, lap_ticks - run_ticks)
  for tick in start..=last_in_time {
    if is_under_lamp(ghost.at(tick), lamp) { return tick - start }
  }

  none
}

// No later lap begins with a countdown that has already run out.
pub proof fn countdown_begins_with_a_time(game: Game) {
  require not game.ghosts.is_empty()
  claim game.lamp.perch is :head(index, _)
    and ticks_until_under(game.lamp, game.ghosts[index], 0) is not none

  // The ghost itself got from under the lamp to the door by the last tick, and no faster than a
  // run.
  if game.lamp.perch is :head(index, tick) {
    path = game.ghosts[index].path
    no_faster_than_a_run(path, tick, path.size - 1)
    prove is_under_in_time(path, game.lamp.spot, tick)
  }
}

proof fn no_faster_than_a_run(path: [Spot], from: Int, to: Int) {
  require is_unbroken(path) and 0 <= from <= to < path.size
  claim path[to].x - path[from].x <= 4 * (to - from)

  if from < to { no_faster_than_a_run(path, from, to - 1) }
}
