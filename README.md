# The Crowded Endless Stair

A game for the terminal. The top of this staircase puts you back on its first step, beside a ghost of every lap that you've finished. On each lap you have 20 seconds to take the lamp, which opens the door at the top, and to get through that door. Every lamp hangs higher than the last, and soon only the ghosts' heads will get you there. When the timer wins, the whole procession is replayed together. The screen follows its highest walker, so the lowest can then be out of view.

    stet build
    tmp/main              # 80 by 24 shows the whole stair, and a smaller terminal scrolls
    tmp/main --seed 7     # the same laps then get the same lamps, in every game

| Key | What it does |
|-|-|
| ← → or a d | Run. One tap is enough, and you keep going |
| ↓ or s | Stop. Landing on a head stops you too |
| Space, ↑ or w | Jump. Each step takes one |
| z | Open or close the hourglass |
| r | Play again, once the timer has won |
| q | Quit |

The clock waits for your first move on each lap, so look before you go. A shadow and a countdown show where and when a ghost will be under the lamp. If the lamp is above the screen or off to one side, an arrow points to it.

Ghosts block and shove you from the side. A head lifts you when it jumps, but walks out from under you when it runs. So make ghosts that are easy to use: stand still for a moment, then jump on the spot, and a later you can ride that jump and jump again from its top. If you miss a ghost, it comes round again, and the countdown says if that will be too late.

The countdown counts only the ticks that are in time. A tick is in time if it's before the timer's last, and a run that set off from the lamp's place on that tick would reach the door by the timer's last. That run is half a pixel a tick, to 69 pixels along, with nothing added for jumps, falls or ghosts. So a time on the countdown is no promise that you'll make it.

The lamp moves on. Each new one hangs over a different step from the one that you've just taken, so it's worth leaving a jump on another step. It goes over a ghost that has been still there, at the right height, or else over one that's only passing, which is harder to catch. It stays over the same step only if no ghost is at the right height over any other before the timer's last tick, and it may come back to an earlier lamp's step.

## The hourglass
`z` stops the clock and opens the hourglass, which shows one tick of this lap. There are 20 ticks to a second. Looking is free.

| Key | What it does in the hourglass |
|-|-|
| ← → or a d | Show the tick before or after |
| ↓ ↑ or s w | Go a second back or ahead |
| Enter | Rewind to the past tick that's shown |
| z | Close it, and go back to the present |

A past tick looks as it did then. A future one shows where the ghosts will be, while you, the lamp and the door stay as you are. The screen then follows the ghost that the lamp was hung for, so you can see a high lamp before you set off.

A rewind makes that tick the present, with your run and your jump as they were. What came later is forgotten, and is in no ghost. After you rewind or close the hourglass, the clock waits for your next move, even in mid-air. Finished laps can't be rewound, but a lost one can: when the timer wins, `z` opens the hourglass on that lap, and a rewind takes the game up again.

Each game begins with three rewinds, which the top line counts. Finishing a lap without spending one earns one, up to three.

## What's proved
The numbers are those of the rules in NOTES.md. These proofs don't rule out a crash. Which key does what, the real clock and the picture on the screen are only tested.

1. **Ghosts.** Every tick of a lap is recorded, a finished lap becomes a ghost with exactly that recording, and no key or tick changes a ghost. A lap, the hourglass and the procession each place every ghost where it was on that tick, however many there are.
2. **Reach.** Each lamp is straight above a step, or a place that a ghost's head reaches before the timer's last tick, by no more than one jump. There's always such a place, and from that head you touch the lamp at once or a jump higher. You can jump from any step or head that you land on, and a standing jump really rises that far, whatever the ghosts do. Nothing promises that you can get onto that head, or from there to the door, in time. So a lap can be impossible, as it sometimes is after laps that had no time to spare.
3. **Height.** The first lamp is five pixels above its step, and each later one is three more.
4. **Solid things.** You're never inside a step, and you never fall through a head that was under your feet. You never move deeper into a ghost that's beside you, which means level with you and overlapping half of you or less, as the tick begins. One that you meet from below isn't solid. Nothing blocks or shoves you but the stair, or a ghost that's there or within a pixel and a half above or below. A ghost walks into you only if you have nowhere to go, you're not shoved if you have room to stay, a deeper overlap never holds you back, and you don't stand on air. The proof of those last four assumes that the game hands over the ghosts' true moves.
5. **Laps.** A lap is finished when you're in the doorway and have touched its lamp, and only then. You're then back on the first step.
6. **The timer.** The game is over exactly when an unfinished lap has used up its 400 ticks, and `r` can't start another before then. The procession has every lap, the lost one too, and each step of it is their next tick. That it keeps moving is only tested.
7. **Looking and rewinding.** Opening the hourglass, looking and closing it change nothing in the game, and no time passes while it's open. A rewind gives back the whole game exactly as it was just after that tick, whatever you did in between, down to the random numbers that choose later lamps. That's for one rewind. That a whole game matches one with just the moves that you kept is only tested.
8. **Rewinds.** A game begins with three, and you always have from none to three. A rewind happens only on a past tick when you have one, and costs exactly one. No move, look or tick costs any, and finishing a lap earns one, up to three, exactly when you spent none in it.
9. **The lamp moves on.** Each later lamp is over a different step from the last, unless no ghost's head comes within a jump below the new height on any other step before the timer's last tick. Among the places on other steps, it takes one that's wholly past the first step if it can. Among those, it takes one where the ghost hasn't moved sideways for eight ticks if it can. That the choice is then random is only tested.
10. **The seed.** Nothing changes a seed that's kept, and every game then begins exactly as the first did, whatever came before. That `--seed` keeps it, and that the same moves then get the same lamps, is only tested.
11. **The countdown.** From any tick, it finds the first on which its ghost is under the lamp in time, and finds none only if there's none. It always finds one when a later lap begins. That the screen shows this, for the right ghost and tick, is only tested.

## What's only tested
- **The picture.** Tests read back the pixels of every ghost, lamp and climber on each tick of whole laps and processions, with up to twelve ghosts, and compare them with the recordings. Others check the steps, the door, the hint's shadow and number, scrolling, and on screens of many sizes the title and the arrows to a lamp that's out of view. A procession's arrows and their colors are checked on every tick. The countdown is compared with what its ghost really does, on every tick of a lap, and its words are checked at every width.
- **The hourglass.** Each past tick is compared with the screen that it had then, and each future one with the recordings. Games of generated keys, looks and rewinds are compared with a model that replays just the kept moves on a new game. Other tests check which tick each key shows, whom the screen follows, and that the clock waits afterward.
- **Where the lamp goes.** In generated games and the bot's, each new lamp is compared with a slow model of the places that it's drawn from. Other tests check that a seed and the kept moves decide the lamps, and that a first lamp doesn't depend on the game before it (rule 10).
- **Keys and time.** Which key does what, that 400 ticks take 20 seconds, the rest after a lap, the status lines, `--seed`, and giving the terminal back.
- **How it feels.** How fast you fall, early and late jumps, how high a jumping ghost lifts you, that landing ends a run only on a head, and which way you're shoved.
- **That it can be won.** A bot that presses keys five times a second wins ten laps on each of three seeds.

Indexes and arithmetic that aren't proved safe are checked as the game runs.

## The code
| In src/ | What it has |
|-|-|
| stair.stet, climber.stet | The shape of the stair, and running and jumping among ghosts |
| ghost.stet, lamp.stet | A recorded lap, and where the next lamp hangs |
| game.stet, app.stet | Laps, the timer and the procession, and the hourglass and one game after another |
| detour.stet | The proof that what's rewound leaves no trace |
| picture.stet, scene.stet | Pixels on a terminal, and what's drawn with them |
| view.stet, main.stet | Keys and status lines, and taking over the terminal |
