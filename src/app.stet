// One sitting, which is a series of games.
import ./climber { Move }
import ./game { Game }
import ./timer { lap_ticks }

// A player is often still hopping on reaching the door, and those keys shouldn't start the next
// lap.
const rest_ticks = 15

// A game begins with this many too.
const max_rewinds = 3

// No time passes while the hourglass is `looking` at a tick. A lap is then `paused` until a move.
pub type Mode = playing | looking(tick: Size) | paused

pub type App {
  // What one game hands on to the next.
  seed: Int,
  // Whether every game has the same seed. Otherwise each has the one after the last game's.
  keeps_seed: Bool,
  best_before: Size = 0,

  // The rest belongs to this game alone, and `App.new` makes it afresh.
  pub readonly game: Game,
  pub readonly mode: Mode = :playing,
  rest_ticks_left: Size = 0,
  // These two are kept out of `game`, so that a rewind can't take them back.
  pub readonly rewinds: Int = max_rewinds,
  has_rewound_this_lap: Bool = false,
}
  claim if @mode is :looking(tick) { tick <= 400 }
  claim 0 <= @rewinds <= 3
  claim every method {
    @keeps_seed == old @keeps_seed and (not @keeps_seed or @seed == old @seed)
  }

pub fn App.new(seed: Int, keeps_seed: Bool = false) -> App {
  claim result.rewinds == 3 and not result.has_rewound_this_lap
  claim result.seed == seed and result.keeps_seed == keeps_seed
  claim identical(result.game, Game.new(seed))

  App { seed, keeps_seed, game: Game.new(seed) }
}

// The most laps that any game of this sitting has finished.
pub fn App.best(self) -> Size { max(@best_before, @game.ghosts.size) }

pub fn App.is_resting(self) -> Bool { @rest_ticks_left > 0 }

// The tick that the hourglass shows, if it's open.
pub fn App.looked_at(self) -> Size? {
  if @mode is :looking(tick) { tick } else { none }
}

pub fn App.steer(edit self, move: Move) {
  proved require @mode is not :looking(_)
  claim @game.ghosts == old @game.ghosts and @game.history == old @game.history
  claim identical(self, App { ..old self, game: @game, mode: @mode })

  if @is_resting() { return }
  @mode = :playing
  @game.steer(move)
}

pub fn App.advance(edit self) {
  claim (old @game.ghosts).is_prefix_of(@game.ghosts)

  // One tick of the lap's time passes, and no more.
  claim if old @mode is :playing
      and old @game.phase is :climbing
      and @game.ghosts.size == (old @game.ghosts).size {
    @game.tick() == (old @game).tick() + 1
  }

  // None passes in the hourglass, or afterward until a move.
  claim if old @mode is not :playing { identical(self, old self) }

  // Time costs no rewinds, and a lap that's finished without one earns one.
  claim if @game.ghosts.size == (old @game.ghosts).size {
    @rewinds == old @rewinds and @has_rewound_this_lap == old @has_rewound_this_lap
  } else {
    earned = if old @has_rewound_this_lap { 0 } else { 1 }
    @rewinds == min(old @rewinds + earned, 3) and not @has_rewound_this_lap
  }

  if @mode is not :playing { return }
  if @rest_ticks_left > 0 { @rest_ticks_left -= 1 }
  laps = @game.ghosts.size
  @game.advance()
  if @game.ghosts.size > laps {
    @rest_ticks_left = rest_ticks
    if not @has_rewound_this_lap { @rewinds = min(@rewinds + 1, max_rewinds) }
    @has_rewound_this_lap = false
  }
}

// Opens the hourglass on the present, or closes it.
pub fn App.toggle_hourglass(edit self) {
  // Looking is free.
  claim identical(self, App { ..old self, mode: @mode })

  if @is_resting() { return }
  @mode = match @mode {
    :playing | :paused => :looking(@game.tick())
    :looking(_) => if @game.phase is :over { :playing } else { :paused }
  }
}

// Shows a later tick, or an earlier one if `ticks` is negative.
pub fn App.look_along(edit self, ticks: Int) {
  claim identical(self, App { ..old self, mode: @mode })

  if @mode is :looking(tick) { @mode = :looking((tick + ticks).clamp(0, lap_ticks)) }
}

// The tick that a rewind would go back to, or none if there can't be one now.
pub fn App.rewind_target(self) -> Size? {
  tick = try @looked_at()
  if tick < @game.tick() and @rewinds > 0 { tick } else { none }
}

pub fn App.rewind(edit self) {
  // It goes back to the past tick that's shown and costs exactly one, or else it does nothing.
  claim if old @mode is :looking(tick)
      and tick < (old @game.history).size - 1
      and old @rewinds > 0 {
    @game.history == (old @game.history)[..tick + 1]
      and @rewinds == old @rewinds - 1
      and @has_rewound_this_lap
      and @mode is :paused
  } else {
    identical(self, old self)
  }

  claim @game.ghosts == old @game.ghosts

  tick = @rewind_target() else return
  @game.rewind(tick)
  (@mode, @rewinds, @has_rewound_this_lap) = (:paused, @rewinds - 1, true)
}

pub fn App.restart(edit self) {
  // Only the timer ends a game.
  proved require @game.phase is :over and @mode is not :looking(_)
  claim @best() == (old self).best() and @game.ghosts.is_empty() and @game.phase is :ready
  claim @rewinds == 3 and not @has_rewound_this_lap

  // Nothing of an earlier game has a say in this one's lamps.
  claim identical(@game, Game.new(@seed))

  seed = if @keeps_seed { @seed } else { @seed +% 1 }
  self = App { ..App.new(seed, @keeps_seed), best_before: @best() }
}
