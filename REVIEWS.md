# Reviews

## 2027-01-07, at 03cf5f9
**No bug found.**

### What I tried
- **The built program, on a terminal.** A lap lasts 20 seconds with a key held down, a flood of keys, constant resizing, and at 480 by 135. Ctrl-Z and SIGSTOP cost none of its time. Screens down to 0 by 0, 16 colors and none, and extreme or malformed seeds all work. Sixteen sittings of random moves, looks, rewinds, resizes, pastes and broken bytes gave no panic.
- **Whether each lap can be won.** In a scratch copy, a search tried every move on every tick of a lap. It won every lap of 420 games of six or eight laps, with brisk laps and long pauses. Only laps with no time to spare beat it (1, below).
- **The lamp moving on.** In those games, 23 of the 2,340 later lamps stayed over the same step, which is the open question in NOTES.md.
- **What README.md calls proved.** Three slips left all 105 claims proved: a procession that never moves, a clock that doesn't wait after the hourglass, and a run that ends on landing on a step. The tests catch each one, and README.md now says that these are only tested.

### For the owner to decide
NOTES.md allows each of these, but a player could mind. The hopping lap is → and Space, and Space again after every 20th tick.

1. **A lap can be impossible from its start, and nothing says so.** On seed 7, press ↓ and wait 260 ticks at the start of each of three laps. Then:
   - Lap 1 is the hopping lap, and ends on tick 400.
   - On lap 2, jump after ticks 260, 278, 296 and 314, and hold → from tick 261. It ends on tick 399.
   - On lap 3, hold →, and jump after tick 265 and every 18th up to 355. It ends on tick 398.

   Lap 4's lamp is 67½ pixels along, and the screen says "Ghost 3 will be under the lamp in 19.8s". The lamp can be touched, but no keys then reach the door in time, and a rewind can't go back to an earlier lap. With waits of up to 13 seconds on every lap, 11 of 22 games came to such a lap by the sixth. With waits of up to 12, none of 78 did.
2. **The countdown can promise a ghost that's too late to be of use.** On seed 7, play the hopping lap, press ↓, and wait 10 seconds. It says "Ghost 1 will be under the lamp in 6.8s". That leaves 3¼ seconds, and the door is over 4 from there. README.md says "the countdown says if that will be too late", but it only asks whether the ghost gets there before the timer ends.
3. **A pause at the front of the second step doesn't get the lamp.** On seed 7, press ↓ after tick 14 of the hopping lap, and wait three seconds. You stand on the second step, 7 pixels along, but that isn't "past the first step", so the lamp goes over a passing ghost instead. A pause at 9 pixels gets it.
4. **The procession can leave walkers out, even at 80 by 24.** After the test bot's eight laps on seed 7, someone is wholly below the screen on 4 of its 401 ticks, and after ten laps on 18. SPEC.md asks for "the whole procession together".

## 2027-01-07, at 118b80c
**No bug found.** This review looked where the one above didn't.

### What I tried
- **A terminal that misbehaves.** Closing it ends the program at once, even with SIGHUP ignored. SIGINT, SIGQUIT and SIGTERM give the screen back, and a pipe or a file in its place is refused. While it takes no output, the lap's clock runs on, and a `z` had no effect until output resumed, three seconds later.
- **Other ways to send a key.** Application-mode arrows, an arrow that arrives in two parts, and keypad Enter all work. Enter three times spends one rewind. Capital letters do nothing, so with Caps Lock on, `z` and `q` don't either.
- **Long games.** In a scratch build, the test bot played 37 and 49 laps before handing over. The next lap still took 20 seconds, with 5% of a core and 5 MB, and could be rewound after it was lost. After each of 40 laps on seed 7, looking ahead to 0.0s brought the lamp into view. Two minutes of procession took next to no more memory.
- **Whether the lamp's place is random.** After the hopping lap, on those of 20,000 seeds whose first lamp is 39 pixels along, each of 93 ticks was chosen 37 to 71 times, as an even draw would give.
- **Jumps and runs among ghosts.** In 3,600 laps of random keys among six ghosts, none of 62,785 jumps was lost, early and late ones included, and only a head ended a run. A head doesn't end it if you left a step or a head within the last three ticks, though NOTES.md says "any landing". That seems the better rule.

### For the owner to decide
Each of these may be what you want, but a player could mind. The hopping lap is as above.

1. **`r` leaves the seed that you asked for.** Run with `--seed 7`, press ↓, let the timer win and press `r`, three times over. The four games' first lamps are 39, 48, 21 and 48 pixels along. README.md and `--help` say that the same laps get the same lamps, and neither they nor NOTES.md say that each new game takes the next seed. To try the same game again you have to quit, which loses your best score.
2. **A lamp can be hung for a ghost that gets there only as the timer wins.** On seed 149, press ↓, wait 260 ticks and play the hopping lap, which ends on tick 400. Lap 2's lamp is over the door, and before your first move the screen says "Ghost 1 won't be under the lamp again in time." Rule 2 asks for a head that gets there "in time", and here the lamp counts the timer's last tick while the countdown doesn't. The same keys do this on 18 of seeds 0 to 1,999. Lap 2's lamp is low enough to take without a ghost.
3. **A narrow screen cuts off the countdown's time.** After the hopping lap on seed 7, a screen of 36 columns says "Ghost 1 will be under the lamp in  …". The whole line takes 40 columns, and over 50 in the hourglass. At 60 columns, "(The clock is waiting.)" is cut to "(The…".
4. **In the procession, an unlit lamp that's above the screen has no arrow.** On seed 7 at 80 by 24, after the test bot's seven laps, lap 8's lamp has ▲. Press ↓ and let the timer win. That lamp is above the screen for all 401 ticks of the procession, and nothing points to it, so you don't see the lamp that beat you. A lit one does get ▲, and NOTES.md makes no exception for an unlit one.
