// One sitting, which is a series of games.
import ./climber { Move }
import ./game { Game }

// A player is often still hopping on reaching the door, and those keys shouldn't start the next
// lap.
const rest_ticks = 15

pub type App {
  pub game: Game,
  // Each game has the seed after the last one's.
  seed: Int,
  best_before: Size = 0,
  rest_ticks_left: Size = 0,
}

pub fn App.new(seed: Int) -> App { App { game: Game.new(seed), seed } }

// The most laps that any game of this sitting has finished.
pub fn App.best(self) -> Size { max(@best_before, @game.ghosts.size) }

pub fn App.steer(edit self, move: Move) {
  claim @game.ghosts == old @game.ghosts and @game.trail == old @game.trail

  if @rest_ticks_left == 0 { @game.steer(move) }
}

pub fn App.advance(edit self) {
  claim (old @game.ghosts).is_prefix_of(@game.ghosts)

  // One tick of the lap's time passes, and no more.
  claim if old @game.phase is :climbing and @game.ghosts.size == (old @game.ghosts).size {
    @game.tick() == (old @game).tick() + 1
  }

  if @rest_ticks_left > 0 { @rest_ticks_left -= 1 }
  laps = @game.ghosts.size
  @game.advance()
  if @game.ghosts.size > laps { @rest_ticks_left = rest_ticks }
}

pub fn App.restart(edit self) {
  // Only the timer ends a game.
  proved require @game.phase is :over
  claim @best() == (old self).best() and @game.ghosts.is_empty() and @game.phase is :ready

  @best_before = @best()
  @seed = @seed +% 1
  @game = Game.new(@seed)
}
