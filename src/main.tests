// These tests run the real main on a fake terminal. Time is simulated, so waiting takes no time.
import sockets { FakeSignals }
import system { FakeEnv, FakeLog, FakeStdin, FakeStdout }
import tasks
import unix { FakeTerminal }
import extra/tui

with Env = FakeEnv.new(),
  Log = FakeLog.new(),
  Signals = FakeSignals.new(),
  Stdin = FakeStdin { input: [], stays_open: true },
  Stdout, Console = FakeStdout.new(),
  Terminal = FakeTerminal.new()

test "q quits, and the terminal is put back" {
  // If the q were lost, the program would rightly keep running.
  run_as_written()
  Stdin.after(1s, " ")
  Stdin.after(2s, "q")
  expect main() == 0 and Terminal.mode is :normal
  expect Stdout.out.contains("jump")
}

test "q quits from the hourglass" {
  run_as_written()
  Stdin.after(1s, "z")
  Stdin.after(2s, "q")
  expect main() == 0 and Stdout.out.contains("Now")
}

test "Ctrl-C isn't a success" {
  run_as_written()
  Stdin.after(1s, "\x03")
  expect main() == 130
}

test "the terminal is put back after SIGTERM" {
  run_as_written()  // If the signal were lost, the program would rightly keep running.
  Signals.after(1s, :term)
  _ = main()
  expect Terminal.mode is :normal and Signals.exit_signal == :term
}

test "it says so if there's no terminal" {
  Terminal.attached = false
  expect main() == 1 and Log.lines.any(line => line.contains("can't use the terminal"))
}

test "--help needs no terminal, and names --seed" {
  Terminal.attached = false
  Env.arguments = ["--help"]

  // The help ends the program without returning from main, so that needs a task of its own.
  tasks.each_index(1, _ => { _ = main() })
  expect tasks.Exit.quit.calls.map(call => call.args.code) == [0]
  expect Stdout.out.contains("--seed N")
}

test "a lap is won by real keys, and 20 seconds into the next one the timer wins" {
  run_as_written()
  Env.arguments = ["--seed", "1"]
  for press in 0..38 { Stdin.after(1s + 200ms * press, "\x1b[C ") }
  Stdin.after(12s, "s")
  Stdin.after(each(31500ms, 32500ms), "q")
  began = Clock.monotonic()
  expect main() == 0
  expect Stdout.out.contains("You finished 1 lap") == (Clock.monotonic() - began > 32s)
}

test "--seed decides where the lamp hangs" {
  run_as_written()
  seed = each(1..=8)
  Env.arguments = ["--seed", "{seed}"]
  Stdin.after(1s, "q")
  expect main() == 0

  // Only the lamp has a chain, which is over its middle. The stair begins in column 4.
  var screen = tui.Pane.new(80, 24, 0)
  drawn = Stdout.out.cut_bytes("\x1b[?1049l").0
  _ = screen.push(drawn)
  line = screen.frame(0).text().lines().first_where(line => line.contains("┊")) else ""
  expect line.char_list().find('┊') == 4 + App.new(seed).game.lamp.spot.x / 8 + 1
}

// Begins this many games, by losing each and pressing r, and says how many pixels along each one's
// first lamp was.
fn first_lamps(games: Size) -> List<Int> {
  run_as_written()
  Terminal.rows = 6  // Each game draws 400 frames, so they're small, and the lamp has an arrow.
  for game in 1..games {
    Stdin.after(22s * game - 21s, "\x1b[B")
    Stdin.after(22s * game, "r")
  }

  Stdin.after(22s * games - 21s, "q")
  (status, places) = tasks.all(
    () => main(),
    () => List.filled_by(games, game => {
      _ = tasks.sleep(if game == 0 { 500ms } else { 22s })
      var screen = tui.Pane.new(80, 6, 0)
      _ = screen.push(Stdout.out)
      lines = screen.frame(0).text().lines()
      expect lines[0].contains("Lap 1  20.0s")
      (lines[2].char_list().find('▲') else panic("the lamp has no arrow")) - 5
    }),
  )

  expect status == 0
  places
}

test "with --seed, playing again keeps the seed" {
  Env.arguments = ["--seed", "7"]
  expect first_lamps(4) == [39, 39, 39, 39]
}

test "with no --seed, twenty games' first lamps aren't all in one place" {
  expect Set.of(first_lamps(20)).size > 1
}

test "a seed may be negative, or the largest number" {
  (seed, pixels) = each(("-1", 39), ("9223372036854775807", 21))
  Env.arguments = ["--seed", seed]
  expect first_lamps(1) == [pixels]
}

test "a seed has to be a number" {
  Env.arguments = ["--seed", "high"]
  expect main() == 2 and Terminal.mode is :normal
}
