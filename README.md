# Pips on the Move

This is a game for the terminal. The twenty-one spots on a die, its pips, are alive, and you're their sheepdog. The die rolls along a table, and each throw promises a number. Chase the pips over the die's edges so that just that many are on top when it lands. Your streak lasts until a landing is wrong.

## Your first game
You need Stet, and a terminal of at least 80 columns by 23 rows. In this folder, build the game and start it:

    stet build
    tmp/main --seed 5

It opens on this screen, and waits for you to move:

      PIPS ON THE MOVE     Score 0   High 0             Streak 0   Best 0
                  plum FELT╍
                 ╏░░░░░░░░░░╏                            ●   ●   Promised: 4
                 ╏░░○ ○ ○ ░░╏                                    Now on sky: 3
                 ╏░░░░░░░░░░╏                            ●   ●   If you stay: 3
                 ╏░░○ ○ ○ ░░╏                                    Herd 1 in
                 ╏░░░░░░░░░░╏
      mint╍╍╍╍╍╍ ╔sky═══════╗ rose╍╍╍╍╍╍  sand╍╍╍╍╍╍    Next roll: south
     ╏↑ · ↑ · ↑  ║↑ · ↑ · ↑ ║ ↑ · ↑ · ↑   ↑ · ↑ · ↑ ╏   ─────────────↓─────────────
     ╏· ● · ● ·  ║· ● · · · ║ · · · ● ·   · ● · ● · ╏   Rolls in 12s   Lands in 24s
     ╏↑ · ● · ↑  ║↑ · ● · ↑ ║ ↑ · ↑ · ↑   ↑ · ↑ · ↑ ╏
     ╏· ● · ● ·  ║· · · ● · ║ · ● · · ·   · ● · ● · ╏
     ╏↑ ·:↑ · ↑  ║↑ · ↑ · ↑ ║ ↑ · ↑ · ↑   ↑ · ↑ ·:↑ ╏
      ╍╍╍╍╍╍╍╍╍╍ ╚══════════╝ ╍╍╍╍╍╍╍╍╍╍  ╍╍╍╍╍╍╍╍╍╍                snow
                »╏· · · · · ╏«                                     [ ↓ ]
                »╏· ·:· · · ╏«    Optional bonus: +10               sky
                »╏· ·:● · · ╏«   »Call: 2 on snow«                   ★
                »╏·:@>·:·:· ╏«    At the roll: 1
                »╏· ·:· · · ╏«    Pot 0
                  snow TOP╍╍

      Have exactly 4 on sky when the die lands. Move to start.
      arrows, wasd or hjkl: run   enter: hurry   space: pause or go on   q: quit

You're the `@>` near the bottom. The face in the double gold frame, sky, will land on top. It has three pips, and the promise is four. Press right, up and up, about half a second apart, to drive one more onto it. When the advice says `Just right!`, wait for the landing or hold Enter. The game then says `4 on top, as promised.`

That was practice, since `--seed` gives the same throws for the same play. Run `tmp/main` by itself for fresh throws and a saved record.

## How to play
| Key | What it does |
|-|-|
| arrows, `wasd` or `hjkl` | Run that way on the screen. The first step starts the throw. |
| Enter | Skip ahead a second. Hold it when your herding is done. |
| Space | Pause, or go on to the next throw. |
| `q` | Quit. |

A capital letter does just what its small one does, so Caps Lock makes no difference.

For each throw, the die is unfolded into a cross around the face that will land on top. Beside it are the promise, the forecast, the time that's left and the die's path along the table.

- You're the `@>`. Your glare is yellow, and marked with `:`. A pip `●` in it runs straight away from you, so get behind it.
- The small arrows point downhill. Pips slide down the sides, and the face marked TOP spills some as the die tips, so a count that's right now may not stay right.
- On the face marked FELT, pips `○` are pinned until the next roll.
- A dashed edge is one that was cut to unfold the die. It has the tint of the face that it leads to, and your glare shows where you'll come out.

Under the promise are two numbers:
- `Now on sky: 4` counts the pips that are on the gold-framed face at this moment.
- `If you stay: 5` is the forecast: how many will land on top if you keep still from now on, after every slide, roll and scare that's still to come. It's the one to match to the promise. Only your steps change it, and after the landing it's the number that landed.

The advice below them compares the forecast with the promise: `Herd 1 in` if it's one short, and `Chase 1 out` if it's one over. When it's a green `Just right!`, keep still, or hold Enter, and you'll win the throw.

## Calls and points
The promise is for the landing, and your streak depends on it. A call is an optional bonus on the way there. Each stop on the path but the last has one: a number that's wanted on that stop's top face as the die rolls off it. Missing a call never ends a streak.

- `»Call: 2 on snow«` is below the die, and the same cyan `»` and `«` flank that face.
- `At the roll: 1` is how many will be there if you keep still. It starts one away from the call. When it's green, with a `✓`, keep still until the roll.
- `Rolls in 12s` is the time until the next roll, which judges the call. `Lands in 24s` is the time that's left for the promise.
- On the path, a stop gets `✓` if its call was met, and `✗` if it was missed.

Calls met in a row add 10, 20, 30, 40 and then 50 each to the `Pot`. The row carries on from throw to throw, until a miss or a new die. A kept promise moves the pot, plus 10, into your `Score`, and a wrong landing loses the pot. A new die starts at a score of 0.

A new die's first call is a hard one, and it's fine to skip it. To try it, run `tmp/main --seed 5`. Press down twice, up four times, right four times and down twice, about half a second apart. That gives `At the roll: 2 ✓`, and the roll puts 10 in the pot. You then have twelve seconds to keep the promise, which wins the pot.

## Starting further along
Throws get harder as your streak grows, up to a streak of 15. `--streak N`, with N from 0 to 15, starts every new die at that streak, and its throws are as hard as if you'd climbed there. It goes with any other option, and is 0 if you leave it out.

Skipped throws bring no points. They count toward `Best` on the screen, but not toward your saved record, which takes only the promises that you kept in a row, and your whole score. So if you start at 15 and keep two, you see `Streak 17`, and the record counts a streak of 2.

## Your record
`Best` is your longest streak, and `High` your highest score. Apart from skipped throws, they're saved as soon as either grows, in `.pips-record` in your home folder, or in the file that you give with `--record FILE`. A game with `--seed` and no `--record` is practice, and neither reads nor saves. Several games can share a record.

Pausing is free, however often you do it, and a record that's set with pauses counts.

If the record can't be read, understood or written, the game leaves it alone, shows `Record not saved` and plays on. A save that failed is tried again at each later landing, right or wrong, and once more when you leave. A try that works takes the notice away, and one that fails on leaving doesn't change the exit status. A game that has nothing new to save writes nothing.

## Terminals
The screen fits 80 by 23 up to a streak of 999 and a score of 999999.

A terminal with no bright backgrounds may show mint like the felt. The `FELT` label tells them apart.

On a slow link, the bytes of an arrow or a function key can arrive apart. The key still works, so long as each piece comes within half a second of the one before. An unfinished key is forgotten within a second, and what comes next counts as typed. Esc alone does nothing, and doesn't hold up the next key.

## What's proved
Stet proves these rules for every game, when you run `stet prove`.
- **The die.** There are always twenty-one pips, each on a cell of its own and never on the dog's. Every step leads to the cell that adjoins it on a real cube, with the direction turned correctly. The unfolding gives each cell its own square, and mirrors no face.
- **The pips.** They slide and flee just as NOTES.md says, and nothing else moves them during a streak. None moves on, onto or off the face that's against the felt.
- **The throw.** The die takes the rolls that were dealt, and the promise doesn't change. Each throw is as hard as the table in NOTES.md says for its streak.
- **The landing.** It's right exactly when the promised number is on top. A right one adds one to the streak, and only a wrong one ends it. Every new die starts at the streak that the game was given, with no points.
- **The forecast.** If the dog keeps still, exactly the forecast lands on top, and the advice gives the true difference from the promise. A dog that keeps still for a whole throw never keeps a promise or meets a call.
- **Calls and points.** If the dog keeps still, exactly the `At the roll` number is judged. The pot and the score follow the rules above, and no call decides a landing.
- **The record.** It rises only with a kept promise, and leaves out skipped throws. The text that's prepared for a save has the higher of each number, and none is prepared if the file isn't a record. A record counts as saved only once a save has worked, and nothing but a save writes a file.

The proofs are about the game's own numbers, and know nothing of the screen, the keys or the real clock. Moving the pips and the die on in time is proved never to crash. The other proofs are about steps that finish. What the compiler can't settle, such as a sum that might overflow, is checked as the game runs, and if a check fails, the key or the moment of time that caused it is undone.

## What's only tested
`stet test --scripts` tests the rest, on examples and on generated play.
- **The keys and the clock.** Tests check what each key and option does, that a key in pieces works, and that the game keeps time through pauses.
- **The screen.** Tests check all of the drawing and its colors, and that the numbers and the path which it shows are the game's own.
- **Saving.** Tests check which file is read and written, that each landing and leaving tries to save, and when `Record not saved` shows. They also check that games which save at once lose nothing, and that a kill leaves the old record or the new one.
- **The deals.** Tests check that the pips start as on an ordinary die, that every allowed throw gets dealt, that games differ unless they have a seed, and that the pips don't bunch up so much that no promise is in reach.

A searching player keeps a streak of eighteen on three seeds. But nothing shows that every throw can be won or that every call can be met, and the game doesn't check that as it deals.
