// What the screen shows, and what each key does.
import extra/term_ui as ui
import extra/tui { Key }
import ./climber { Climber, Move }
import ./scene

const tick_length = 50ms

const controls: List<(Key, Move)> = [
  (:left, :left),
  (:char('a'), :left),
  (:right, :right),
  (:char('d'), :right),
  (:down, :stop),
  (:char('s'), :stop),
  (:up, :jump),
  (:char('w'), :jump),
  (:char(' '), :jump),
]

// This runs again after every key or timer, so change the state only inside a handler.
pub fn show(edit climber: Climber) {
  for (key, move) in controls {
    if ui.is_pressed(key) { climber.steer(move) }
  }

  if ui.is_pressed(:char('q')) { ui.quit() }
  if ui.every("tick", tick_length) { climber.advance() }

  ui.canvas((edit frame) => scene.draw_lap(edit frame, climber))
  ui.label("← → run   ↓ stop   Space jump   q quit", align: :center)
}
