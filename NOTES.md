# Notes

## Rules that must always hold
1. A ghost is exactly where I was on that tick of its lap, whatever happens around it, and every lap that I finish leaves one.
2. Each lamp is straight above a step, or a place that a ghost's head really reaches before the timer's last tick, by no more than one jump.
3. Each lamp hangs higher above the stairs than the last.
4. I never get deeper into a ghost that's level with me and overlaps me by half a body or less, unless it walks through me when I have nowhere to go. I never fall through a head or a step.
5. A lap counts only when I reach the top with its lamp, and then I'm back on the first step.
6. The game ends when the lap timer runs out, and never sooner. Then all of my laps are replayed together. Only a rewind takes that game up again.
7. However I look and rewind, my laps, ghosts, lamps and procession are exactly those of a game with the same seed in which I made only the moves that I kept, on the same ticks.
8. Each rewind costs exactly one, nothing else costs any, and I never have more than three or fewer than none.
9. Each later lamp hangs over a different step from the one that I've just taken, unless rules 2 and 3 leave it no other.
10. The same seed and the same kept moves always give the same lamps. A game's first lamp depends on its seed alone. With `--seed`, every game has that seed.
11. The countdown never names a tick that isn't in time, as README.md defines that, and never passes over one on which its ghost is under the lamp in time. It always has a time to give when a later lap begins.

## Other rules
### Moving
- **Jumping.** A body is 4 pixels tall, and a jump lifts it by about 5½. The key still works if it's up to three ticks early for a landing, or late for an edge.
- **Blocking.** A ghost that blocks or shoves you (rule 4) keeps the overlap that it has, and doesn't push you out, so you can stand, jump or back away. One that overlaps you by more than half a body, which is a pixel and a half, doesn't block, since every lap starts from the same spot. You can jump up through a ghost, and one can fall through you. Whether it's beside, over or under you is judged at the start of each tick.
- **Landing.** Landing on a head stops your run, unless you ran off a step or another head within the last three ticks. A head that catches up with your jump counts as a landing: it lifts you and gives you footing, and you keep the rest of that jump.
- **Going round.** On the tick after its lap ends, a ghost is no longer at the door, and is solid on the first step. If it appears where you are, it overlaps you.
- **The door.** It's 6 pixels high, and you're at it when you're against the end of the top step with your feet below its lintel. Reaching it on the timer's last tick counts.
- **The rest.** For three quarters of a second after a lap, moves and `z` are ignored, so that leftover keys don't start the next one.

### Lamps
- **Under the lamp.** A ghost is "under the lamp" when its head is straight below it: no higher than the lamp's foot, and no lower than a jump lifts the feet. Choosing a lamp, the shadow and the countdown all go by that.
- **Choosing a lamp.** Each later lamp is drawn at random from the best of all the ticks, of all ghosts, on which a ghost would be under it. Tick 400 never counts. Being over a different step from the last lamp counts most, then having no part over the first step, and then not having moved sideways for eight ticks. A lamp that's astride two steps is over the higher, and its height is measured from that one.

### The screen
- **The countdown.** It's for the ghost that the lamp was hung for, and stays at zero while that ghost is under the lamp in time. The shadow shows just one place where it will be.
- **Narrow lines.** A countdown that doesn't fit is `Ghost 1 in  1.7s.` or `Ghost 1 is too late.`, after the hourglass's words, and if that doesn't fit either, it's cut short. Its time shows only if all of the short line does. A ghost's number shows whole or not at all, here and in the picture.
- **Arrows.** A lamp that's above the screen has ▲ in the top row, and one that's straight below it has no arrow. During a lap, an untaken lamp that's wholly off to one side has ◀ or ▶ in the last column on that side, on the row of its foot or the nearest in view. No ghost hides an arrow during a lap, and nothing hides ◀ or ▶. The procession has only ▲, in its lamp's color, lit or unlit. There a lit one shows over an unlit one, and a walker can hide either.
- **The title.** It's left out unless all of its words fit, which takes 68 columns, and it covers neither the lamp nor the climber. The ▾ counts as part of the climber, and the chain isn't part of the lamp.
- **The bottom line.** It names only the keys that work. So in the rest after a lap it names only `q`, and in the hourglass it leaves out the arrows that have reached an end, and Enter unless that would rewind.

### The hourglass
- **Looking.** It shows any tick of this lap, from its start to the timer's last, with that tick's timer and countdown, and the second line begins with "Now", or how far back or ahead that is. It never shows the title, and the lost lap's last tick looks like any other. On a future tick even the lamp's glow stays as it is, and the screen stays on you if the lamp is taken or has no ghost. Closing it keeps the moves that you've made since the last tick, and on a lost lap goes back to the procession where it was.
- **Rewinding.** A rewind to the lap's start forgets the first move too, and on lap 1 the title is back. A rewind counts as spent even if a later one goes back past it.

### After a game
- **The procession.** It lasts as long as the lap that the timer beat, and then begins again.
- **Playing again.** `r` works only with the hourglass closed. Without `--seed`, each game has a new seed. The best score lasts until you quit, and nothing is saved.
