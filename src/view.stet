// What the screen shows, and what each key does.
import extra/term_ui as ui
import extra/tui { Color, Key, Style }
import ./app { App }
import ./climber { Move }
import ./countdown { ticks_until_under }
import ./game { Game }
import ./scene
import ./timer { lap_ticks, ticks_per_second }

const tick_length = 1s / ticks_per_second

// Each direction has two keys. They make a move, or in the hourglass look this many ticks along the
// lap.
table Direction | arrow: Key | letter: Char | move: Move | ticks: Int {
  left          | :left      | 'a'          | :left      | -1
  right         | :right     | 'd'          | :right     | 1
  down          | :down      | 's'          | :stop      | -ticks_per_second
  up            | :up        | 'w'          | :jump      | ticks_per_second
}

fn Direction.is_pressed(self) -> Bool { ui.is_pressed(@arrow) or ui.is_pressed(:char(@letter)) }

// This runs again after every key or timer, so change the state only inside a handler.
pub fn show(edit app: App) {
  // No key loses or changes a ghost before the timer has won.
  claim old app.game.phase is :over or (old app.game.ghosts).is_prefix_of(app.game.ghosts)

  if app.mode is :looking(_) {
    for direction in Direction.all {
      if direction.is_pressed() { app.look_along(direction.ticks) }
    }

    if ui.is_pressed(:enter) { app.rewind() }
  } else {
    for direction in Direction.all {
      if direction.is_pressed() { app.steer(direction.move) }
    }

    if ui.is_pressed(:char(' ')) { app.steer(:jump) }
  }

  // r is close to w, a, s and d, so it does nothing until the game is over.
  if shows_procession(app) and ui.is_pressed(:char('r')) { app.restart() }
  if ui.is_pressed(:char('z')) { app.toggle_hourglass() }
  if ui.is_pressed(:char('q')) { ui.quit() }
  if ui.every("tick", tick_length) { app.advance() }

  if shows_procession(app) { show_score(app) } else { show_timer(app) }
  ui.with_size(height: :fixed(1), (columns, _) => show_advice(app, columns))
  ui.canvas((edit frame) => scene.draw(edit frame, app.game, app.looked_at()))
  ui.label(key_help(app), style: Style { dim: true }, align: :center)
}

fn shows_procession(app: App) -> Bool { app.game.phase is :over and app.mode is not :looking(_) }

fn shown_tick(app: App) -> Size { app.looked_at() else app.game.tick() }

fn show_score(app: App) {
  laps = app.game.ghosts.size.with_noun("lap", "laps")
  score = "The timer wins. You finished {laps}, and your best is {app.best()}."
  ui.label(score, style: Style { bold: true }, align: :center)
}

const timer_columns = 40

fn show_timer(app: App) {
  ticks_left = lap_ticks - shown_tick(app)
  filled = (ticks_left * timer_columns).ceil_div(lap_ticks)
  bar = "━".repeat(filled) + "·".repeat(timer_columns - filled)
  style = Style {
    bold: true,
    color: if ticks_left <= 5 * ticks_per_second { :red } else { :usual },
  }

  time = seconds(ticks_left).pad_start(5)
  ui.label(
    "Lap {app.game.ghosts.size + 1}  {time}  Rewinds {app.rewinds}  {bar}",
    style: style,
    align: :center,
  )
}

// This rounds up, so that it says 0.0s only when the time has come.
fn seconds(ticks: Size) -> Text {
  tenths = (ticks * 10).ceil_div(ticks_per_second)
  "{tenths / 10}.{tenths % 10}s"
}

// The advice is the second line.
fn show_advice(app: App, columns: Size) {
  game = app.game
  tick = shown_tick(app)
  lead = if app.mode is :looking(_) { "{time_from_now(tick - game.tick())}  " } else { "" }
  (text, color): (Text, Color) = if shows_procession(app) {
    ("Here comes the whole procession.", :usual)
  } else if game.has_lamp_on(tick) {
    ("The door is open! Leave a jump for later, and get to the top.", :usual)
  } else if game.lamp.perch is :head(index, _) {
    (countdown_line(game, index, tick, columns - lead.size), scene.ghost_color(index))
  } else {
    ("Jump for the lamp, and then get to the door at the top.", :usual)
  }

  ui.label(lead + text, style: Style { color }, align: :center)
}

fn time_from_now(ticks: Int) -> Text {
  if ticks == 0 { return "Now" }
  hundredths = ticks.abs() * 100 / ticks_per_second
  "{hundredths / 100}.{(hundredths % 100).zero_pad(2)}s {if ticks < 0 { "back" } else { "ahead" }}"
}

// A part of a line. Part of a number or a time would mislead, so a figure is never cut.
data Piece { text: Text, is_figure: Bool }

fn words(text: Str) -> Piece { Piece { text, is_figure: false } }
fn figure(text: Str) -> Piece { Piece { text, is_figure: true } }

// The long form if it fits, and otherwise as much of the short form as does.
fn countdown_line(game: Game, index: Size, tick: Size, columns: Int) -> Text {
  number = "{index + 1}"
  match ticks_until_under(game.lamp, game.ghosts[index], tick) {
    some(ticks) => {
      time = seconds(ticks).pad_start(5)
      if_fits("Ghost {number} will be under the lamp in {time}.", columns) else cut_to_fit(
        [words("Ghost "), figure(number), words(" in "), figure(time), words(".")],
        columns,
      )
    }
    none => if_fits("Ghost {number} won't be under the lamp again in time.", columns)
      else cut_to_fit([words("Ghost "), figure(number), words(" is too late.")], columns)
  }
}

fn if_fits(take line: Text, columns: Int) -> Text? {
  if line.char_count() <= columns { line } else { none }
}

// Joins ASCII pieces into a line, which ends in an ellipsis if they don't all fit.
fn cut_to_fit(pieces: [Piece], columns: Int) -> Text {
  if if_fits(pieces.map(piece => piece.text).join(""), columns) is some(line) { return line }

  var kept = ""
  for piece in pieces {
    room = max(columns - 1 - kept.size, 0)
    if piece.is_figure and piece.text.size > room { break }
    kept.add(piece.text.first_bytes(room))
  }

  "{kept}…"
}

// Names just the keys that work now, in at most 80 columns.
fn key_help(app: App) -> Text {
  if app.mode is :looking(tick) { return hourglass_help(tick, app.rewind_target() is not none) }
  if app.game.phase is :over { return "r play again   z hourglass   q quit" }

  keys = if app.is_resting() {
    "q quit"
  } else {
    "← → run   ↓ stop   Space jump   z hourglass   q quit"
  }

  is_waiting = app.game.phase is :ready or app.mode is :paused
  if is_waiting { "{keys}   (The clock is waiting.)" } else { keys }
}

fn hourglass_help(tick: Size, can_rewind: Bool) -> Text {
  arrows = if tick == 0 {
    "→ one tick   ↑ one second"
  } else if tick == lap_ticks {
    "← one tick   ↓ one second"
  } else {
    "← → one tick   ↓ ↑ one second"
  }

  "{arrows}   {if can_rewind { "Enter rewind   " } else { "" }}z close   q quit"
}
