// The laps, their lamps, the timer and the ghosts that the laps leave behind.
import random { Rng }
import ./climber { Climber, Move, is_one_move, is_unbroken, overlap }
import ./ghost { Ghost }
import ./lamp { Lamp, first_height, has_moved_on, is_within_one_jump }
import ./stair { Spot, body_height, body_width }
import ./timer { lap_ticks }

// A lap is `ready` until its first key, which gives the player time to plan it.
pub type Phase = ready | climbing | over

// A lamp of an earlier lap, and the tick on which that lap took it.
pub data Trophy { spot: Spot, taken_at: Size }

pub type Game {
  // What one lap hands on to the next. There's a ghost and a trophy for each finished lap, oldest
  // first.
  pub readonly ghosts: List<Ghost>,
  pub readonly trophies: List<Trophy>,
  pub readonly lamp: Lamp,
  rng: Rng,

  // The rest belongs to this lap alone, and its defaults are a fresh lap.
  pub readonly phase: Phase = :ready,
  pub readonly climber: Climber = Climber.new(),
  // The climber as each tick of this lap left it, before any later move.
  pub readonly history: List<Climber> = [Climber.new()],
  // The tick on which this lap's lamp was taken, which opens the door.
  pub readonly taken_at: Size? = none,
  // How far the procession has got, once the timer has beaten this lap.
  pub readonly replay_tick: Size = 0,
}
  // The history runs from the first step to where the climber is now.
  claim not @history.is_empty()
    and @history[0].spot == stair.start
    and @history[@history.size - 1].spot == @climber.spot
  claim if @phase is :ready { @history.size == 1 }

  // Nobody leaps, in this lap or in any that's replayed.
  claim every tick in 1..@history.size { is_one_move(@history[tick - 1].spot, @history[tick].spot) }
  claim every ghost in @ghosts { is_unbroken(ghost.path) }

  // The game is over exactly when the lap's time is used up.
  claim @history.size - 1 <= 400 and (@phase is :over) == (@history.size - 1 == 400)
  claim @replay_tick < @history.size and (@phase is :over or @replay_tick == 0)

  // The lamp is within one jump of a step or a head, and every head gets there within a lap's time.
  claim is_within_one_jump(@lamp, @ghosts)
  claim every ghost in @ghosts { ghost.path.size - 1 <= 400 }

  // Each later lamp is hung for a ghost, which gets there before the timer's last tick.
  claim if @lamp.perch is :head(_, tick) { tick < 400 } else { @ghosts.is_empty() }

  // Each lap's lamp is three pixels higher than the last. The second claim doesn't trust `height`.
  claim @lamp.height() == first_height + 3 * stair.pixel * @ghosts.size
  claim @lamp.spot.y == stair.floor_under(@lamp.spot.x) + (5 + 3 * @ghosts.size) * stair.pixel

  // Every ghost runs from the first step to the door, and took a lamp that the procession can show.
  claim @trophies.size == @ghosts.size
  claim every lap, ghost in @ghosts { is_whole_lap(ghost.path, @trophies[lap]) }

  // The lamp has left the last one's step, if any ghost lets it.
  claim if @trophies.last() is some(trophy) { has_moved_on(@lamp, trophy.spot, @ghosts) }

  // A lamp counts as taken exactly when the climber has touched it.
  claim if @taken_at is none {
    every past in @history { not @lamp.is_touched_from(past.spot) }
  }
  claim if @taken_at is some(tick) {
    tick < @history.size and @lamp.is_touched_from(@history[tick].spot)
  }
  claim if @taken_at is some(tick) {
    every earlier, past in @history { earlier >= tick or not @lamp.is_touched_from(past.spot) }
  }

spec fn is_whole_lap(path: [Spot], trophy: Trophy) -> Bool {
  trophy.taken_at < path.size
    and path[0] == stair.start
    and path[path.size - 1].x == 552
    and 112 <= path[path.size - 1].y < 160
    and (path[trophy.taken_at].x - trophy.spot.x).abs() < 24
    and -32 <= path[trophy.taken_at].y - trophy.spot.y <= 16
}

// Whether no move has been made since the latest tick of this lap, or since its start.
pub spec fn Game.is_just_after_tick(self) -> Bool {
  @climber == @history[@history.size - 1]
    and @phase == if @history.size == 1 { Phase.ready } else { Phase.climbing }
}

// Whether this is the same lap of the same game as `earlier`, and has kept all of its ticks.
pub spec fn Game.continues(self, earlier: Game) -> Bool {
  earlier.history.is_prefix_of(@history)
    and @lamp == earlier.lamp
    and @ghosts == earlier.ghosts
    and @trophies == earlier.trophies
    and identical(@rng, earlier.rng)
}

// The seed decides where the lamps hang, among the places that the rules allow.
pub fn Game.new(seed: Int) -> Game {
  claim result.is_just_after_tick()

  var rng = random.new(seed)
  first_lamp = lamp.first(edit rng)
  Game { ghosts: [], trophies: [], lamp: first_lamp, rng }
}

// How many ticks of this lap have passed.
pub fn Game.tick(self) -> Size { @history.size - 1 }

pub fn Game.spot_on(self, tick: Size) -> Spot { @history[tick].spot }

// Where the climber has been on each tick of this lap.
pub fn Game.trail(self) -> List<Spot> { @history.map(past => past.spot) }

// Whether the lamp has been taken, and was by this tick.
pub fn Game.has_lamp_on(self, tick: Size) -> Bool { @taken_at is some(taken) and taken <= tick }

pub fn Game.steer(edit self, move: Move) {
  claim @ghosts == old @ghosts and @history == old @history and @lamp == old @lamp

  // Any move starts the clock, and none disturbs the procession.
  claim if old @phase is :over { identical(self, old self) } else { @phase is :climbing }

  if @phase is :over { return }
  @phase = :climbing
  @climber.steer(move)
}

// Makes an earlier tick of this lap the present, even if the timer has won.
pub fn Game.rewind(edit self, tick: Size) {
  proved require tick < @tick()
  claim @ghosts == old @ghosts and @lamp == old @lamp and @history == (old @history)[..tick + 1]
  claim @is_just_after_tick() and (old self).continues(self)

  if not @has_lamp_on(tick) { @taken_at = none }
  @phase = if tick == 0 { :ready } else { :climbing }
  @climber = @history[tick]
  @history.truncate(tick + 1)
  @replay_tick = 0
}

// Where every lap is in the final replay, oldest first, and ending with the one that the timer
// beat.
pub fn Game.procession(self) -> List<Spot> {
  require @phase is :over
  claim result.size == @ghosts.size + 1 and result[@ghosts.size] == @history[@replay_tick].spot
  claim every index, ghost in @ghosts {
    result[index] == ghost.path[@replay_tick % ghost.path.size]
  }

  @ghosts.map(ghost => ghost.at(@replay_tick)) + [@spot_on(@replay_tick)]
}

pub fn Game.advance(edit self) {
  // Nothing changes a ghost or takes one away.
  claim @ghosts.size >= (old @ghosts).size and @ghosts[..(old @ghosts).size] == old @ghosts
  claim if old @phase is not :climbing {
    @ghosts == old @ghosts and @history == old @history and @phase == old @phase
  }

  // The procession starts at tick 0, and goes through every tick of the lost lap before it repeats.
  claim @replay_tick
    == if old @phase is :over and old @replay_tick < 400 { old @replay_tick + 1 } else { 0 }

  // Each tick of a lap is recorded. It's added to the history, or it ends the lap and completes a
  // ghost.
  claim if old @phase is :climbing {
    if @ghosts.size == (old @ghosts).size {
      @history == old @history + [@climber] and @lamp == old @lamp
    } else {
      @ghosts.size == (old @ghosts).size + 1
        and is_winning_lap(@ghosts[@ghosts.size - 1].path, old @history, old @lamp)
        and @phase is :ready
        and @climber.spot == stair.start
    }
  }

  // A finished lap's trophy is the lamp that it took, so that's the one that the next moves on
  // from.
  claim if @ghosts.size > (old @ghosts).size { @trophies.last()?.spot == old @lamp.spot }

  // A rewind can come back to any tick but the timer's last, and finds it as it was left.
  claim if old @phase is :climbing and @phase is not :over { @is_just_after_tick() }
  claim if @ghosts.size == (old @ghosts).size { @continues(old self) }

  // Nobody is left waiting at the door with the lamp.
  claim if old @phase is :climbing and @taken_at is not none { not @climber.spot.is_at_door() }

  // Every ghost is solid on every tick, however many there are.
  claim if old @phase is :climbing {
    every ghost in old @ghosts {
      is_solid(ghost.path, (old @history).size, old @climber.spot, @latest_spot())
    }
  }

  // Nothing unseen gets in the way. If the climber doesn't go where they meant to, and the stair
  // would have let them, a ghost is there, or no more than one tick's fall above or below.
  spec aim = (old @climber).aim()
  claim if old @phase is :climbing
      and @latest_spot().x != aim
      and 0 <= aim <= stair.last_x
      and old @climber.spot.y >= stair.floor_under(aim) {
    any ghost in old @ghosts {
      there = ghost.path[(old @history).size % ghost.path.size]
      (there.x - aim).abs() < body_width
        and (there.y - old @climber.spot.y).abs() < body_height + 12
    }
  }

  match @phase {
    :ready => {}
    :climbing => {
      @climb()

      // The door counts even on the timer's last tick.
      if @taken_at is some(taken_at) and @climber.spot.is_at_door() { @begin_next_lap(taken_at) }
    }
    :over => @replay_tick = (@replay_tick + 1) % @history.size
  }
}

// Whether `path` has the spots of `history` and one more, touches the lamp, and ends at the door.
spec fn is_winning_lap(path: [Spot], history: [Climber], goal: Lamp) -> Bool {
  path.size == history.size + 1
    and (every tick, past in history { path[tick] == past.spot })
    and path[history.size].x == 552
    and 112 <= path[history.size].y < 160
    and any spot in path { goal.is_touched_from(spot) }
}

// Where the latest tick took the climber. If it finished a lap, that's the end of the newest ghost.
spec fn Game.latest_spot(self) -> Spot {
  if @phase is :ready and @ghosts.last() is some(ghost) {
    ghost.path[ghost.path.size - 1]
  } else {
    @climber.spot
  }
}

// Whether the ghost with this path was solid to a climber who went from `was` to `now` on this
// tick. Feet that were over its head are still over it, and a climber who was level with it, and no
// more than half inside it, hasn't moved deeper in.
spec fn is_solid(path: [Spot], tick: Int, was: Spot, now: Spot) -> Bool {
  if path.is_empty() or tick < 0 { return false }
  position = tick % path.size
  before = path[max(position - 1, 0)]
  after = path[position]
  was_over = was.y >= before.y + body_height
  was_beside = (was.y - before.y).abs() < body_height and overlap(was.x, before.x) <= 12
  is_deeper = overlap(now.x, after.x) > overlap(was.x, before.x)
  (not was_over or overlap(now.x, after.x) == 0 or now.y >= after.y + body_height)
    and (not was_beside or not is_deeper or now.x == was.x)
}

// Plays one tick of the lap, and records it.
fn Game.climb(edit self) {
  proved require @phase is :climbing

  @climber.advance(@ghosts.map(ghost => ghost.motion_after(@tick())))
  tick = @history.size
  @history.push(@climber)
  if @taken_at is none and @lamp.is_touched_from(@climber.spot) { @taken_at = tick }
  if tick == lap_ticks { @phase = :over }
}

// The finished lap leaves a ghost and a trophy, and a fresh one begins under the next lamp.
fn Game.begin_next_lap(edit self, taken_at: Size) {
  proved require @taken_at == taken_at and @climber.spot.is_at_door()

  // The ghost ends where the climber was. Saying so here keeps the proof of `advance` quick.
  claim @latest_spot() == old @climber.spot

  ghost = Ghost.new(@trail())
  trophy = Trophy { spot: @lamp.spot, taken_at }
  prove is_whole_lap(ghost.path, trophy)

  (ghosts, trophies) = (@ghosts + [ghost], @trophies + [trophy])
  next_lamp = @lamp.next(ghosts, edit @rng)
  self = Game { ghosts, trophies, lamp: next_lamp, rng: @rng }
}
