# The Crowded Endless Stair

This is a game for the terminal, in which you climb a staircase whose top puts you back on its first step. Every lap that you finish leaves a ghost, which repeats that lap again and again.

On each lap you have 20 seconds to take the lamp, which opens the door at the top, and to get through that door. Every lamp hangs higher than the last, and soon only the ghosts' heads will get you there. The aim is to finish as many laps as you can. When the timer wins, all of your laps are replayed together in a procession.

## Your first lap
Build the game and start it. A terminal of 80 by 24 shows the whole stair, and a smaller one scrolls.

    stet build
    tmp/main --seed 7

You're the figure under the ▾, and the clock waits for your first move. Tap → once to start running. Then tap Space about once a second, which hops you up the steps and through the lamp, and stop when you reach the door. You're then back on the first step with your first ghost, and the top of the screen says:

    Lap 2  20.0s  Rewinds 3  ━━━━━━━━━━━━━━━━━━━━━━━━━━━━━━━━━━━━━━━━
                 Ghost 1 will be under the lamp in  2.7s.

The time on the second line depends on just when you jumped. Press `q` to quit.

With `--seed`, the same laps get the same lamps in every game. Leave it out to get new ones.

## How to play
| Key | What it does |
|-|-|
| ← → or a d | Run. One tap is enough, and you keep going |
| ↓ or s | Stop. Jumping onto a head stops you too |
| Space, ↑ or w | Jump. Each step takes one |
| z | Open or close the hourglass |
| r | Play again, once the timer has won |
| q | Quit |

The clock waits for your first move on each lap, so look before you go. If the lamp is above the screen or off to one side, an arrow points to it.

### Ghosts
Ghosts block and shove you from the side. A head lifts you when it jumps, but walks out from under you when it runs. So make ghosts that are easy to use: stand still for a moment, then jump on the spot, and a later you can ride that jump and jump again from its top.

In the procession the screen follows the highest walker, so the lowest can be out of view.

### Lamps
The lamp moves on. Each new one hangs over a different step from the one that you've just taken, so it's worth leaving a jump on another step. It goes over a ghost that has been still there, at the right height and wholly past the first step, or else over one that's only passing, which is harder to catch. It stays over the same step only if no ghost is at the right height over any other before the timer's last tick, and it may come back to an earlier lamp's step.

Nothing promises that you can get onto that ghost's head, or from there to the door, in time. So a lap can be impossible, as it sometimes is after laps that had no time to spare.

### The countdown
A shadow shows where a ghost will be under the lamp, and a countdown says when. If you miss that ghost, it comes round again, and the countdown says if that will be too late.

The game moves in ticks, 20 to a second, and the countdown counts only those that are in time. A tick is in time if it's before the timer's last, and a run that set off from the lamp's place on that tick would reach the door by the timer's last. That run is half a pixel a tick, to 69 pixels along, with nothing added for jumps, falls or ghosts. So a time on the countdown is no promise that you'll make it.

### The hourglass
`z` stops the clock and opens the hourglass, which shows one tick of this lap. Looking is free.

| Key | What it does in the hourglass |
|-|-|
| ← → or a d | Show the tick before or after |
| ↓ ↑ or s w | Go a second back or ahead |
| Enter | Rewind to the past tick that's shown |
| z | Close it, and go back to the present |

A past tick looks as it did then. A future one shows where the ghosts will be, while you, the lamp and the door stay as you are. The screen then follows the ghost that the lamp was hung for, so you can see a high lamp before you set off.

A rewind makes that tick the present, with your run and your jump as they were. What came later is forgotten, and is in no ghost. After you rewind or close the hourglass, the clock waits for your next move, even in mid-air. Finished laps can't be rewound, but a lost one can: when the timer wins, `z` opens the hourglass on that lap, and a rewind takes the game up again.

Each game begins with three rewinds, which the top line counts. Finishing a lap without spending one earns one, up to three.

## What's proved
`stet prove` shows that the rules below hold in every game. The proofs don't rule out a crash: indexes and arithmetic that aren't proved safe are checked as the game runs.

**Ghosts repeat your laps exactly.**
- Every tick of a lap is recorded, and a finished lap becomes a ghost with exactly that recording. No key or tick changes a ghost.
- A lap, the hourglass and the procession each place every ghost where it was on that tick.

**Each lamp is higher, and within a jump of a step or a head.**
- The first lamp is five pixels above its step, and each later one is three more.
- It's no more than one jump straight above a step, or above a place that a ghost's head reaches before the timer's last tick. There's always such a place, though you may not be able to get there.
- From that head you touch the lamp at once, or a jump higher. You can jump from any step or head that you land on, and no ghost cuts a standing jump short.

**The lamp moves on.**
- Each later lamp is over a different step from the last, unless no head on any other step comes within a jump below it before the timer's last tick.
- Among the places on other steps, it takes one that's wholly past the first step if it can. Among those, it takes one where the ghost hasn't moved sideways for eight ticks if it can.

**Steps and ghosts are solid.**
- You're never inside a step, and you never fall through a head that was under your feet.
- You never move deeper into a ghost that begins the tick level with you, overlapping half of you or less. One that you meet from below isn't solid.
- Nothing blocks or shoves you but the stair, or a ghost that's there or within a pixel and a half above or below.
- A ghost walks into you only if you have nowhere to go, and you're not shoved if you have room to stay. A deeper overlap never holds you back, and you don't stand on air. The proof of these four assumes that the game hands over the ghosts' true moves.

**Laps and games end when they should.**
- A lap is finished when you're in the doorway and have touched its lamp, and only then. You're then back on the first step.
- The game is over exactly when an unfinished lap has used up its 400 ticks, and `r` can't start another before then.
- The procession has every lap, the lost one too, and each step of it is their next tick.

**The countdown finds the right tick.**
- It finds the first tick on which its ghost is under the lamp in time, and finds none only if there's none. It always finds one when a later lap begins.

**Looking is free, and a rewind leaves no trace.**
- Opening the hourglass, looking and closing it change nothing in the game, and no time passes while it's open.
- One rewind gives back the whole game as it was just after that tick, whatever you did in between, down to the random numbers that choose later lamps.
- A game begins with three rewinds, and you always have from none to three. A rewind happens only on a past tick when you have one. It costs exactly one, and no move, look or tick costs any.
- Finishing a lap earns one, up to three, exactly when you spent none in it.

**A kept seed stays the same.**
- Nothing changes it, and every game then begins exactly as the first did.

## What's only tested
`stet test` checks these on examples and on generated games.

- **The picture.** Tests read back every ghost, lamp and climber on each tick of whole laps and processions, with up to twelve ghosts, and compare them with the recordings. Others check the steps, the door, the shadow, the ghost's number, scrolling, the title and the arrows, and that the procession keeps moving.
- **The countdown on the screen.** Tests check that it's for the right ghost and tick, by what that ghost really does, and check its words at every width.
- **Whole games with the hourglass.** Games of generated keys, looks and rewinds are compared with a model that replays just the kept moves. Other tests check what each past and future tick shows, whom the screen follows, and that the clock waits afterward.
- **The choice of a lamp.** Each new lamp is compared with a slow model, which checks that it's drawn at random from the best places. Other tests check that `--seed` keeps its seed, and that the same moves then get the same lamps, whatever game came before.
- **Keys and the real clock.** Tests check which key does what, that 400 ticks take 20 seconds, the rest after a lap, the status lines, and that the terminal is given back.
- **How it feels.** Tests check how fast you fall, early and late jumps, how high a jumping ghost lifts you, which landings end a run, and which way you're shoved.
- **That it can be won.** A bot that presses keys five times a second wins ten laps on each of three seeds.

## The code
NOTES.md has the rules that must always hold, and the finer ones that this page leaves out.

| In src/ | What it has |
|-|-|
| stair.stet, timer.stet | The shape of the stair, and how much time a lap has |
| climber.stet, ghost.stet | Running and jumping among ghosts, and a recorded lap |
| lamp.stet, countdown.stet | Where the next lamp hangs, and when its ghost is under it |
| game.stet, app.stet | Laps and the procession, and the hourglass and one game after another |
| detour.stet | The proof that what's rewound leaves no trace |
| picture.stet, scene.stet, title.stet | Pixels on a terminal, what's drawn with them, and the title |
| view.stet, main.stet | Keys and status lines, and taking over the terminal |
| bot.tests, player.tests | The tests' helpers, which play a game directly and by keys |
| spectator.tests, diary.tests | The slow models of ghosts and lamps, and of the hourglass |
| hourglass.tests | The tests of looking and rewinding |

Each other .tests file goes with the module of the same name, and test/run.stet plays the built program on a terminal.
