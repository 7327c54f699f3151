// A player at the keyboard, for tests. A Session runs the view with no terminal.
import extra/term_ui as ui
import extra/tui { Color, Frame }
import ./app { App }
import ./bot
import ./climber { Move }
import ./view

pub const left_key = "\x1b[D"
pub const right_key = "\x1b[C"
pub const up_key = "\x1b[A"
pub const down_key = "\x1b[B"
pub const enter_key = "\r"

// These keys can't finish a lap, since none of them runs to the right.
pub table KeyPress | bytes: Str {
  left             | "a"
  stop             | "s"
  jump             | " "
  again            | "r"
  several          | "a r s"
  unused           | "x\r\t"
}

pub type Player { pub readonly app: App, session: ui.Session }

pub fn Player.new(size: (Int, Int) = (80, 24), seed: Int = 1, keeps_seed: Bool = false) -> Player {
  Player { app: App.new(seed, keeps_seed), session: ui.Session.new(size) }
}

pub fn Player.frame(edit self) -> Frame {
  @session.render((edit provider) => with ui.View = edit provider { view.show(edit @app) })
}

pub fn Player.screen(edit self) -> Text { @frame().text() }

pub fn Player.line(edit self, row: Size) -> Text { @screen().lines()[row].trim() }

pub data Cell { column: Int, row: Int, symbol: Char, color: Color }

// Every cell that isn't blank, in reading order.
pub fn Player.cells(edit self) -> List<Cell> {
  var cells = List<Cell>()
  for row, runs in @frame().runs() {
    var column = 0
    for run in runs {
      for symbol in run.text.chars {
        if symbol != ' ' {
          cells.push(Cell { column, row, symbol, color: run.style.color })
        }

        column += 1
      }
    }
  }

  cells
}

// The advice, which is the second line, as a screen of this width would show it.
pub fn Player.advice_at(self, columns: Size) -> Text {
  var narrow = Player { app: @app, session: ui.Session.new((columns, 4)) }
  (narrow.screen().lines().get(1) else "").trim()
}

// Types the keys, and then lets some ticks pass.
pub fn Player.press(edit self, keys: Str, ticks: Size) {
  @session.send_keys(keys)
  _ = @frame()
  for _ in 0..ticks {
    @session.advance(50ms)
    _ = @frame()
  }
}

// Waits out the rest after a lap, in which keys are ignored.
pub fn Player.rest(edit self) { @press("", 15) }

pub table key_for(move: Move) -> Str {
  :left  => "a"
  :right => "d"
  :stop  => "s"
  :jump  => " "
}

// Types the key for each move, and lets one tick pass.
pub fn Player.type_moves(edit self, moves: [Move]) {
  @press(moves.map(move => key_for(move)).join(""), 1)
}

// Like `press`, but it goes straight to the app and draws nothing, which is much quicker.
pub fn Player.play(edit self, moves: [Move], ticks: Size = 1) {
  for move in moves { @app.steer(move) }
  for _ in 0..ticks { @app.advance() }
}

// Has the bot win some laps, and rests after each.
pub fn Player.win_laps(edit self, laps: Size) {
  before = @app.game.ghosts.size
  for _ in 0..laps {
    for moves in bot.plan_lap(@app.game) { @play(moves) }
    @rest()
  }

  expect @app.game.ghosts.size == before + laps
}

// Holds down right and jump until the climber is at `x`, or the lap has ended.
pub fn Player.rush_to(edit self, x: Int) {
  @press("d ", 1)
  while @app.game.phase is :climbing and @app.game.climber.spot.x < x { @press("d ", 1) }
}

pub fn Player.rush_until_lap_ends(edit self) { @rush_to(Int.max_value()) }

// Plays the hopping lap up to this tick, or until it ends. It has → and Space before the first
// tick, and Space again after every 20th, so a hop takes 20 ticks and 10 pixels. With seed 7 it
// takes the lamp on tick 73, and reaches the door on tick 140.
pub fn Player.hop_until(edit self, end: Size) {
  @press(right_key, 0)
  while @app.game.tick() < end and @app.game.phase is :climbing {
    @press(if @app.game.tick() % 20 == 0 { " " } else { "" }, 1)
  }
}

// Plays the rest of the hopping lap, with a pause of some seconds at each of these pixels.
pub fn Player.finish_hopping_lap(edit self, pauses: [(Int, Size)] = []) {
  for (pixels, seconds) in pauses {
    @hop_until(@app.game.tick() + 2 * pixels - @app.game.climber.spot.x / 4)
    expect @app.game.climber.spot.x == 8 * pixels
    @press(down_key, 20 * seconds)
  }

  @hop_until(400)
  expect @app.game.phase is :ready
}

// A player who has played the hopping lap on seed 7, and rested.
pub fn Player.on_lap_two() -> Player {
  var player = Player.new(seed: 7)
  player.hop_until(140)
  player.rest()
  player
}

// Opens the hourglass, and shows the tick that's this many after the present.
pub fn Player.look_ahead(edit self, ticks: Size) {
  @press("z" + up_key.repeat(ticks / 20) + right_key.repeat(ticks % 20), 0)
}

pub fn Player.rewind_to(edit self, tick: Size) {
  back = @app.game.tick() - tick
  @press("z" + down_key.repeat(back / 20) + left_key.repeat(back % 20) + enter_key, 0)
}
