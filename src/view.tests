// A Session runs the view with no terminal.
import ./stair { Spot }

type Player { climber: Climber, session: ui.Session }

fn Player.new(size: (Int, Int) = (80, 24)) -> Player {
  Player { climber: Climber.new(), session: ui.Session.new(size) }
}

fn Player.screen(edit self) -> Text {
  frame = @session.render((edit provider) => with ui.View = edit provider { show(edit @climber) })
  frame.text()
}

// Types the keys, and then lets some ticks pass.
fn Player.press(edit self, keys: Str, ticks: Size) {
  @session.send_keys(keys)
  _ = @screen()
  for _ in 0..ticks {
    @session.advance(tick_length)
    _ = @screen()
  }
}

test "the arrows and the letters both steer" {
  (left, right, stop) = each(("\x1b[D", "\x1b[C", "\x1b[B"), ("a", "d", "s"))
  var player = Player.new()
  player.press(right, 5)
  player.press(left, 2)
  player.press(stop, 2)
  expect player.climber.spot == Spot { x: 12, y: 0 }
  player.press(each(" ", "w", "\x1b[A"), 1)
  expect player.climber.spot == Spot { x: 12, y: 9 }
}

test "the climber is drawn on the first step" {
  var player = Player.new()
  screen = player.screen()
  expect screen.contains("▄█▄") and screen.contains("▄▀▄")
}
