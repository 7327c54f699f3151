// The laps, their lamps, the timer and the ghosts that the laps leave behind.
import random { Rng }
import ./climber { Climber, Move }
import ./ghost { Ghost }
import ./lamp { Lamp }
import ./stair { Spot }

pub const ticks_per_second = 20

// Every lap has the same time, so that all of an earlier lap is replayed within a later one.
pub const lap_ticks = 20 * ticks_per_second

// A lap is `ready` until its first key, which gives the player time to plan it.
pub type Phase = ready | climbing | over

// A lamp of an earlier lap, and the tick on which that lap took it.
pub data Trophy { spot: Spot, taken_at: Size }

pub type Game {
  pub readonly phase: Phase = :ready,
  pub readonly climber: Climber = Climber.new(),
  // One for each finished lap, oldest first.
  pub readonly ghosts: List<Ghost> = [],
  // Where the climber has been on each tick of this lap.
  pub readonly trail: List<Spot> = [stair.start],
  pub readonly lamp: Lamp,
  // The tick on which this lap's lamp was taken, which opens the door.
  pub readonly taken_at: Size? = none,
  pub readonly trophies: List<Trophy> = [],
  // How far the procession has got, once the game is over.
  pub readonly replay_tick: Size = 0,
  rng: Rng,
}

// The seed decides where the lamps hang, among the places that the rules allow.
pub fn Game.new(seed: Int) -> Game {
  var rng = random.new(seed)
  first_lamp = lamp.first(edit rng)
  Game { lamp: first_lamp, rng }
}

// How many ticks of this lap have passed.
pub fn Game.tick(self) -> Size { @trail.size - 1 }

pub fn Game.steer(edit self, move: Move) {
  if @phase is :over { return }
  @phase = :climbing
  @climber.steer(move)
}

// Where every lap is in the final replay, oldest first, and ending with the one that the timer
// beat.
pub fn Game.procession(self) -> List<Spot> {
  require @phase is :over

  @ghosts.map(ghost => ghost.at(@replay_tick)) + [@trail[@replay_tick]]
}

pub fn Game.advance(edit self) {
  match @phase {
    :ready => {}
    :climbing => @climb()
    :over => @replay_tick = (@replay_tick + 1) % @trail.size
  }
}

fn Game.climb(edit self) {
  @climber.advance(@ghosts.map(ghost => ghost.motion_after(@tick())))
  @trail.push(@climber.spot)
  if @taken_at is none and @lamp.is_touched_from(@climber.spot) { @taken_at = @tick() }
  if @taken_at is some(taken_at) and @climber.spot.is_at_door() {
    @begin_next_lap(taken_at)
  } else if @tick() == lap_ticks {
    @phase = :over
  }
}

fn Game.begin_next_lap(edit self, taken_at: Size) {
  @ghosts.push(Ghost.new(@trail))
  @trophies.push(Trophy { spot: @lamp.spot, taken_at })
  @lamp = @lamp.next(@ghosts, taken_at, edit @rng)
  @taken_at = none
  @trail = [stair.start]
  @climber = Climber.new()
  @phase = :ready
}
