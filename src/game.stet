// The laps, the timer and the ghosts that the laps leave behind.
import ./climber { Climber, Move }
import ./ghost { Ghost }
import ./stair { Spot }

pub const ticks_per_second = 20

// Every lap has the same time, so that all of an earlier lap is replayed within a later one.
pub const lap_ticks = 20 * ticks_per_second

// A lap is `ready` until its first key, which gives the player time to plan it.
pub type Phase = ready | climbing | over

pub type Game {
  pub readonly phase: Phase = :ready,
  pub readonly climber: Climber = Climber.new(),
  // One for each finished lap, oldest first.
  pub readonly ghosts: List<Ghost> = [],
  // Where the climber has been on each tick of this lap.
  pub readonly trail: List<Spot> = [stair.start],
}

pub fn Game.new() -> Game { Game {} }

// How many ticks of this lap have passed.
pub fn Game.tick(self) -> Size { @trail.size - 1 }

pub fn Game.steer(edit self, move: Move) {
  if @phase is :over { return }
  @phase = :climbing
  @climber.steer(move)
}

pub fn Game.advance(edit self) {
  if @phase is not :climbing { return }
  @climber.advance(@ghosts.map(ghost => ghost.motion_after(@tick())))
  @trail.push(@climber.spot)
  if @climber.spot.is_at_door() {
    @begin_next_lap()
  } else if @tick() == lap_ticks {
    @phase = :over
  }
}

fn Game.begin_next_lap(edit self) {
  @ghosts.push(Ghost.new(@trail))
  @trail = [stair.start]
  @climber = Climber.new()
  @phase = :ready
}
