// One sitting, which is a series of games.
import ./climber { Move }
import ./game { Game }

// A player is often still hopping on reaching the door, and those keys shouldn't start the next
// lap.
const rest_ticks = 15

pub type App {
  pub game: Game,
  // Each game has the seed after the last one's.
  seed: Int,
  best_before: Size = 0,
  rest_ticks_left: Size = 0,
}

pub fn App.new(seed: Int) -> App { App { game: Game.new(seed), seed } }

// The most laps that any game of this sitting has finished.
pub fn App.best(self) -> Size { max(@best_before, @game.ghosts.size) }

pub fn App.steer(edit self, move: Move) {
  if @rest_ticks_left == 0 { @game.steer(move) }
}

pub fn App.advance(edit self) {
  if @rest_ticks_left > 0 { @rest_ticks_left -= 1 }
  laps = @game.ghosts.size
  @game.advance()
  if @game.ghosts.size > laps { @rest_ticks_left = rest_ticks }
}

pub fn App.restart(edit self) {
  @best_before = @best()
  @seed = @seed +% 1
  @game = Game.new(@seed)
}
