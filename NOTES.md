# Notes

## Rules that must always hold
1. A ghost is exactly where I was on that tick of its lap, whatever happens around it, and every lap that I finish leaves one.
2. Each lamp is straight above a step, or a place that a ghost's head really reaches before the timer's last tick, by no more than one jump.
3. Each lamp hangs higher above the stairs than the last.
4. I never get deeper into a ghost that's level with me and overlaps me by half a body or less, unless it walks through me when I have nowhere to go. I never fall through a head or a step.
5. A lap counts only when I reach the top with its lamp, and then I'm back on the first step.
6. The game ends when the lap timer runs out, and never sooner. Then all of my laps are replayed together. Only a rewind takes that game up again.
7. However I look and rewind, my laps, ghosts, lamps and procession are exactly those of a game with the same seed in which I made only the moves that I kept, on the same ticks.
8. Each rewind costs exactly one, nothing else costs any, and I never have more than three or fewer than none.
9. Each later lamp hangs over a different step from the one that I've just taken, unless rules 2 and 3 leave it no other.
10. The same seed and the same kept moves always give the same lamps. A game's first lamp depends on its seed alone. With `--seed`, every game has that seed.
11. The countdown never names a tick that isn't in time, as README.md defines that, and never passes over one on which its ghost is under the lamp in time. It always has a time to give when a later lap begins.

## Other rules
- The lamp must be taken to open the door.
- A ghost repeats its lap when it ends, and is back on the first step on the next tick.
- A ghost that walks into you shoves you, and passes through if you have nowhere to go.
- A lamp is within one jump of a head, with no promise that you can get onto that head in time.
- The procession's screen follows the highest walker.
- A ghost that's level with you, and overlaps you by a pixel and a half or less, blocks and shoves you at that depth. It doesn't push you out, so you can stand, jump or back away.
- A deeper overlap doesn't block, since every lap starts from the same spot.
- A ghost that goes round is solid on the first step from the tick on which it appears there, and is no longer at the door. If it appears where you are, it overlaps you.
- You can jump up through a ghost from below, and one can fall through you from above. Whether it's beside you, over you or under you is judged at the start of each tick.
- A head that catches up with your jump lifts you, gives you footing and stops your run, as any landing on a head does. You keep the rest of that jump.
- A jump still works if its key is up to three ticks early for a landing, or late for an edge.
- The door is 6 pixels high. You're at it when you're against the end of the top step with your feet below its lintel, so a lap doesn't end in the sky above it.
- Reaching the door on the timer's last tick counts. No lamp is hung for a ghost's tick 400, though, even if that's the only place over a different step.
- The first lamp is 5 pixels above its step, and each later one is 3 more. A body is 4 pixels tall, and a jump lifts it by about 5½.
- A head is "under the lamp" when it's straight below it: no higher than the lamp's foot, and no lower than a jump lifts the feet. Hanging a lamp, the shadow and the countdown all go by that.
- A lamp's step is the one that its height is measured from, so one that's astride two is over the higher. Only the last lamp's step is left out.
- Each later lamp goes over a ghost that's past the first step, would be under it over a different step, and hasn't moved sideways for eight ticks, at random among all such ticks of all ghosts. If there's none, a passing ghost will do, again at random. A ghost is past the first step once no part of it is over that step.
- If there's still none, the lamp goes at random among the best of the ticks on which a ghost would be under it. A different step counts most, then being past the first step, and then having been still.
- The countdown is to the next tick on which the lamp's ghost is under the lamp in time, in the hourglass too. It stays at zero while the ghost is there and the tick is still in time. The shadow shows just one such place.
- A countdown that doesn't fit whole is `Ghost 1 in  1.7s.` or `Ghost 1 is too late.`, after the hourglass's words. If that doesn't fit either, it's cut short.
- A ghost's number shows whole or not at all, in the picture and on the status line. So does the countdown's time, which shows only if all of the short line does.
- A lamp that's above the screen has an arrow in the top row, which no ghost hides during a lap. One that's straight below the screen has none.
- In the procession that arrow has its lamp's color, lit or unlit. Where a lit and an unlit one share a cell, the lit one shows. A walker can hide either.
- During a lap, an untaken lamp that's wholly off to one side has ◀ or ▶ in the last column on that side, which nothing hides. It's on the row of the lamp's foot, or the nearest row in view.
- The title is left out unless all of its words fit, which takes 68 columns, and it covers neither the lamp nor the climber. The ▾ counts as part of the climber, and the chain isn't part of the lamp.
- The procession includes the lap that the timer beat. It lasts as long as that lap, and then begins again.
- `r` works only once the game is over, and with the hourglass closed. Without `--seed`, each game has a new seed. The best score lasts until you quit, and nothing is saved.
- For three quarters of a second after a lap, moves and `z` are ignored, so that leftover keys don't start the next one. The bottom line then names only `q`.
- While the hourglass is open no time passes, even in the procession. It shows any one tick of this lap, from its start to the timer's last, and never a finished lap.
- A past or present tick looks as it did then, but with no title. The lost lap's last tick looks like any other of that lap.
- On a future tick only the ghosts have moved, and even the lamp's glow stays as it is. The screen follows the ghost of an untaken lamp, if it has one.
- The timer and the countdown are those of the tick that's shown, and the second line begins with "Now", or how far back or ahead that is.
- Looking keeps the moves that you've made since the last tick. A rewind forgets those that came after its tick, so one to the lap's start forgets the first move too, and on lap 1 the title is back.
- After you close the hourglass or rewind, the clock waits for your next move, even in mid-air. Closing it on a lost lap goes back to the procession where it was.
- Each game begins with three rewinds. Finishing a lap in which you spent none earns one, up to three. A rewind counts as spent even if a later one goes back past it.
- The bottom line names only the keys that work. So in the hourglass it leaves out the arrows that have reached an end, and Enter unless that would rewind.
