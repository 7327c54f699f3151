# Reviews

## 2027-01-07, at 03cf5f9
**No bug found.**

### What I tried
- **The built program, on a terminal.** A lap lasts 20 seconds with a key held down, a flood of keys, constant resizing, and at 480 by 135. Ctrl-Z and SIGSTOP cost none of its time. Screens down to 0 by 0, 16 colors and none, and extreme or malformed seeds all work. Sixteen sittings of random moves, looks, rewinds, resizes, pastes and broken bytes gave no panic.
- **Whether each lap can be won.** In a scratch copy, a search tried every move on every tick of a lap. It won every lap of 420 games of six or eight laps, with brisk laps and long pauses. Only laps with no time to spare beat it (1, below).
- **The lamp moving on.** In those games, 23 of the 2,340 later lamps stayed over the same step, which is the open question in NOTES.md.
- **What README.md calls proved.** Three slips left all 105 claims proved: a procession that never moves, a clock that doesn't wait after the hourglass, and a run that ends on landing on a step. The tests catch each one, and README.md now says that these are only tested.

### For the owner to decide
NOTES.md allows each of these, but a player could mind. The hopping lap is → and Space, and Space again after every 20th tick.

1. **A lap can be impossible from its start, and nothing says so.** On seed 7, press ↓ and wait 260 ticks at the start of each of three laps. Then:
   - Lap 1 is the hopping lap, and ends on tick 400.
   - On lap 2, jump after ticks 260, 278, 296 and 314, and hold → from tick 261. It ends on tick 399.
   - On lap 3, hold →, and jump after tick 265 and every 18th up to 355. It ends on tick 398.

   Lap 4's lamp is 67½ pixels along, and the screen says "Ghost 3 will be under the lamp in 19.8s". The lamp can be touched, but no keys then reach the door in time, and a rewind can't go back to an earlier lap. With waits of up to 13 seconds on every lap, 11 of 22 games came to such a lap by the sixth. With waits of up to 12, none of 78 did.
2. **The countdown can promise a ghost that's too late to be of use.** On seed 7, play the hopping lap, press ↓, and wait 10 seconds. It says "Ghost 1 will be under the lamp in 6.8s". That leaves 3¼ seconds, and the door is over 4 from there. README.md says "the countdown says if that will be too late", but it only asks whether the ghost gets there before the timer ends.
3. **A pause at the front of the second step doesn't get the lamp.** On seed 7, press ↓ after tick 14 of the hopping lap, and wait three seconds. You stand on the second step, 7 pixels along, but that isn't "past the first step", so the lamp goes over a passing ghost instead. A pause at 9 pixels gets it.
4. **The procession can leave walkers out, even at 80 by 24.** After the test bot's eight laps on seed 7, someone is wholly below the screen on 4 of its 401 ticks, and after ten laps on 18. SPEC.md asks for "the whole procession together".
