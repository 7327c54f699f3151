// One sitting, which is a series of games.
import ./game { Game }

pub type App {
  pub game: Game,
  // Each game has the seed after the last one's.
  seed: Int,
  best_before: Size = 0,
}

pub fn App.new(seed: Int) -> App { App { game: Game.new(seed), seed } }

// The most laps that any game of this sitting has finished.
pub fn App.best(self) -> Size { max(@best_before, @game.ghosts.size) }

pub fn App.restart(edit self) {
  @best_before = @best()
  @seed = @seed +% 1
  @game = Game.new(@seed)
}
