// One sitting, which is a series of games.
import ./climber { Move }
import ./game { Game, lap_ticks }

// A player is often still hopping on reaching the door, and those keys shouldn't start the next
// lap.
const rest_ticks = 15

// No time passes while the hourglass is `looking` at a tick. A lap is then `paused` until a move.
pub type Mode = playing | looking(tick: Size) | paused

pub type App {
  pub game: Game,
  pub readonly mode: Mode = :playing,
  // Each game has the seed after the last one's.
  seed: Int,
  best_before: Size = 0,
  rest_ticks_left: Size = 0,
}
  claim if @mode is :looking(tick) { tick <= 400 }

pub fn App.new(seed: Int) -> App { App { game: Game.new(seed), seed } }

// The most laps that any game of this sitting has finished.
pub fn App.best(self) -> Size { max(@best_before, @game.ghosts.size) }

pub fn App.is_resting(self) -> Bool { @rest_ticks_left > 0 }

// The tick that the hourglass shows, if it's open.
pub fn App.looked_at(self) -> Size? {
  if @mode is :looking(tick) { tick } else { none }
}

pub fn App.steer(edit self, move: Move) {
  proved require @mode is not :looking(_)
  claim @game.ghosts == old @game.ghosts and @game.trail == old @game.trail

  if @is_resting() { return }
  @mode = :playing
  @game.steer(move)
}

pub fn App.advance(edit self) {
  claim (old @game.ghosts).is_prefix_of(@game.ghosts)

  // One tick of the lap's time passes, and no more.
  claim if old @mode is :playing
      and old @game.phase is :climbing
      and @game.ghosts.size == (old @game.ghosts).size {
    @game.tick() == (old @game).tick() + 1
  }

  // None passes in the hourglass, or afterward until a move.
  claim if old @mode is not :playing { identical(self, old self) }

  if @mode is not :playing { return }
  if @rest_ticks_left > 0 { @rest_ticks_left -= 1 }
  laps = @game.ghosts.size
  @game.advance()
  if @game.ghosts.size > laps { @rest_ticks_left = rest_ticks }
}

// Opens the hourglass on the present, or closes it.
pub fn App.toggle_hourglass(edit self) {
  // Looking is free.
  claim identical(self, App { ..old self, mode: @mode })

  if @is_resting() { return }
  @mode = match @mode {
    :playing | :paused => :looking(@game.tick())
    :looking(_) => if @game.phase is :over { :playing } else { :paused }
  }
}

// Shows a later tick, or an earlier one if `ticks` is negative.
pub fn App.look_along(edit self, ticks: Int) {
  claim identical(self, App { ..old self, mode: @mode })

  if @mode is :looking(tick) { @mode = :looking((tick + ticks).clamp(0, lap_ticks)) }
}

pub fn App.restart(edit self) {
  // Only the timer ends a game.
  proved require @game.phase is :over
  claim @best() == (old self).best() and @game.ghosts.is_empty() and @game.phase is :ready

  @best_before = @best()
  @seed = @seed +% 1
  @game = Game.new(@seed)
}
