# The Crowded Endless Stair

A game for the terminal. The top of this staircase puts you back on its first step, beside a ghost of every lap that you've finished. On each lap you have 20 seconds to take the lamp, which opens the door at the top, and to get through that door. Every lamp hangs higher than the last, and soon only the ghosts' heads will get you there. When the timer wins, the whole procession is replayed together.

    stet build
    tmp/main              # 80 by 24 shows the whole stair, and a smaller terminal scrolls
    tmp/main --seed 7     # the same laps then get the same lamps

| Key | What it does |
|-|-|
| ← → or a d | Run. One tap is enough, and you keep going |
| ↓ or s | Stop. Landing on a head stops you too |
| Space, ↑ or w | Jump. Each step takes one |
| r | Play again, once the timer has won |
| q | Quit |

The clock waits for your first move on each lap, so look before you go. A shadow and a countdown show where and when a ghost will be under the lamp.

Ghosts block and shove you from the side. A head lifts you when it jumps, but walks out from under you when it runs. So make ghosts that are easy to use: stand still for a moment, then jump on the spot, and a later you can ride that jump and jump again from its top. Lamps go over such places when they're high enough. If you miss a ghost, it comes round again.

## What's proved
- Every tick of a lap is recorded, a finished lap becomes a ghost with exactly that recording, and no key or tick changes a ghost. A ghost's position on any tick is the recorded one, and so is each position in the procession.
- Each lamp is within one jump's height of a step, or of a place that a ghost's head reaches within a lap's time. It's three pixels higher above the stairs than the last lamp.
- A lap is finished when you're at the door and have touched its lamp, and only then. You're then back on the first step.
- The game is over exactly when a lap has used up its 400 ticks.
- You're never inside a step. Given the ghosts' moves for a tick, you don't fall through a head that was under your feet, and don't move into a ghost that was beside you.

## What's only tested
That a real jump rises by the height that lamps are placed by, how running, shoving and touching a lamp work, that the climber and the screen are given the right tick's ghosts, and all of the keys, drawing and real time. A bot that presses keys five times a second wins ten laps on each of three seeds, but nothing promises that the ghosts you leave make every lamp winnable. Indexes and arithmetic that aren't proved safe are checked as the game runs.

## The code
| In src/ | What it has |
|-|-|
| stair.stet, climber.stet | The shape of the stair, and running and jumping among ghosts |
| ghost.stet, lamp.stet | A recorded lap, and where the next lamp hangs |
| game.stet, app.stet | Laps, the timer and the procession, and one game after another |
| picture.stet, scene.stet | Pixels on a terminal, and what's drawn with them |
| view.stet, main.stet | Keys and status lines, and taking over the terminal |
