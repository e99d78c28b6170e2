# Pips on the Move

The twenty-one spots on this die are alive, and you're their sheepdog. Chase them over its edges as it rolls, so that the promised number is on top when it lands. Your streak lasts until a landing is wrong.

    stet build
    tmp/main                 # needs a terminal of at least 80 by 23
    tmp/main --seed 5        # practice, with the same deals for the same play
    tmp/main --record FILE   # keeps your record there
    tmp/main --streak 15     # starts each die at this streak, from 0 to 15

For a first win with that seed, press right, up and up, about half a second apart, and wait for the landing.

| Key | What it does |
|-|-|
| arrows, `wasd` or `hjkl` | Run that way on the screen. The first step starts the throw. |
| Enter | Skip ahead a second. Hold it when your herding is done. |
| Space | Pause, or go on to the next throw. |
| `q` | Quit. |

A capital letter does just what its small one does, so Caps Lock makes no difference.

On a slow link, a key's bytes can arrive apart. An arrow, a function key or any other key that's sent as Esc and then `[` or `O` does just what it does whole, so long as each piece comes within half a second of the one before. An unfinished key is forgotten within a second, and what comes next counts as typed. Esc alone does nothing, and doesn't hold up a game key that you press after it.

## How to play
The die is unfolded into a cross. The face in the gold frame is the one that will land on top. Beside it are the promise, the forecast, the time that's left and the die's path along the table.

- You're the `@>`. Your glare is yellow, and marked with `:`. A pip `●` in it runs straight away from you, so get behind it.
- The small arrows point downhill. Pips slide down the sides, and the face marked TOP spills some as the die tips, so a count that's right now may not stay right.
- On the face marked FELT, pips `○` are pinned until the next roll.
- A dashed edge is one that was cut to unfold the die. It has the tint of the face that it leads to, and your glare shows where you'll come out.

A terminal with no bright backgrounds may show mint like the felt. The `FELT` label tells them apart.

Under the promise are two numbers:
- `Now on sky: 4` counts the pips that are on the gold-framed face at this moment.
- `If you stay: 5` is the forecast: how many will land on top if you keep still from now on, after every slide, roll and scare that's still to come. It's the one to match to the promise. Only your steps change it, and after the landing it's the number that landed.

The advice below them compares the forecast with the promise: `Herd 1 in` if it's one short, and `Chase 1 out` if it's one over. When it's a green `Just right!`, keep still, or hold Enter, and you'll win the throw.

## Calls and points
The promise is for the landing, and your streak depends on it. A call is an optional bonus on the way there. Each stop on the path but the last has one: a number that's wanted on that stop's top face as the die rolls off it. Missing a call never ends a streak.

- `»Call: 2 on snow«` is below the die, and the same cyan `»` and `«` flank that face.
- `At the roll: 1` is how many will be there if you keep still. It starts one away from the call. When it's green, with a `✓`, keep still until the roll.
- `Rolls in 12s` is the time that's left for the call, and `Lands in 24s` for the promise.
- On the path, a stop gets `✓` if its call was met, and `✗` if it was missed.

Calls met in a row add 10, 20, 30, 40 and then 50 each to the `Pot`. The row carries on from throw to throw, until a miss or a new die. A kept promise moves the pot, plus 10, into your `Score`, and a wrong landing loses the pot. A new die starts at a score of 0.

A new die's first call is a hard one, and it's fine to skip it. To try it, start with `--seed 5`. Press down twice, up four times, right four times and down twice, about half a second apart. That gives `At the roll: 2 ✓`, and the roll puts 10 in the pot. You then have twelve seconds to keep the promise, which wins the pot.

## Starting further along
Throws get harder as your streak grows, up to a streak of 15. `--streak N`, with N from 0 to 15, starts every new die at that streak, and its throws are as hard as if you'd climbed there. It goes with any other option, and is 0 if you leave it out.

Skipped throws bring no points. They count toward `Best` on the screen, but not toward your saved record, which takes only the promises that you kept in a row, and your score. So if you start at 15 and keep two, you see `Streak 17`, and the record counts a streak of 2.

## Your record
`Best` is your longest streak, and `High` your highest score. Apart from skipped throws, they're saved as soon as either grows, in `.pips-record` in your home folder, or where `--record` says. A game with `--seed` and no `--record` is practice, and neither reads nor saves. Several games can share a record.

Pausing is free, however often you do it, and a record that's set with pauses counts.

If the record can't be read, understood or written, the game leaves it alone, shows `Record not saved` and plays on. A save that failed is tried again at each later landing, right or wrong, and once more when you leave. A try that works takes the notice away, and one that fails on leaving doesn't change the exit status. A game that has nothing new to save writes nothing.

## What's proved
The pips and the dog:
- There are always twenty-one pips (their type fixes that), each on a cell of its own and never on the dog's.
- A step, whether a pip's or the dog's, leads to the cell that really adjoins it on a solid cube, with the direction turned correctly.
- No pip moves on, onto or off the face that's against the felt.
- In a slide, each pip on a slope goes exactly one cell downhill, on a face or over an edge, unless the felt, the dog or a pip that stays put holds it up. No other pip moves, so none slides on a level top.
- Only pips in the glare flee, in the order that NOTES.md gives. Each takes one step: straight away if it can, or else left, or else right. It stays only if it's pinned or boxed in, and it never ends nearer to the dog.
- Until the landing, the dog takes each step that it's given unless a pip is in the way. Nothing else moves it during a streak.

Time, which passes in beats, four to a second:
- The pips slide once in every fourth beat of a stop. In every beat they then flee once, and the throw moves on by exactly one beat.
- Nothing else moves the pips or the die during a streak, and a beat moves nothing before the start, in a pause or after the landing.
- The die follows the rolls that were dealt, leans into each for just the eight beats before it, and lands after the set number of beats. Neither the rolls nor the promise change during a throw.

Deals and verdicts:
- Every new die starts at the streak that the game was given, with no points.
- Each throw has the rolls and the time that the table in NOTES.md gives for the streak, whether you started there or climbed to it, and never doubles back.
- A dog that keeps still for a whole throw never keeps the promise, wherever it and the pips are.
- At the deal, the promise differs from the forecast by no more than that table's Reach. If every throw that could be dealt lands too many pips for that, the promise is 6.
- A landing is right exactly when the pips then on top number what was promised. The streak grows by one for each right landing, and for nothing else. A wrong landing ends it, and nothing else does.

The forecast and the advice:
- If the dog keeps still from any moment on, exactly the forecast lands on top. During a throw only a step can change it, and after the landing it's the number that landed.
- The advice approves exactly when keeping still would keep the promise. Otherwise it says to herd in as many as would be missing, or to chase out as many as would be over.
- Looking ahead moves neither the pips, the dog nor the die.

Calls and points:
- Every stop but the last has a call, about its top face. It's one more than keeping still would leave there if that's 2 or less, and otherwise one less, and it stays fixed until the roll.
- If the dog keeps still, exactly the `At the roll` number is judged, so no call is met unless the dog moves or turns after it's made.
- A call is met exactly when the called number of pips are on its face after the stop's last beat. No call decides a landing.
- Calls met in a row add 10, 20, 30, 40 and then 50 each to the pot, and only a miss or a new die starts the row over. The score grows by the pot plus 10 for each kept promise, once, and for nothing else. Every landing empties the pot, and a new die has no points.
- The countdowns are the seconds to the next roll and to the landing, rounded up.

The record:
- `Best` and `High` are the longest streak and the highest score so far, counting the record that the game began with. `Best` counts skipped throws too.
- Only a kept promise changes the record that's to be saved. It rises to the most promises kept in a row, without the skipped throws, and to the highest score.
- The text that's prepared for a save has the higher of each number, the file's or the game's. None is prepared if the file isn't a record. Reading the file, and writing that text to it, are only tested.
- A record counts as saved only once a save of it has worked. Until then, each chance to save it is taken, and a game with nothing new makes no save. That each landing and leaving gives that chance is only tested.
- Nothing but a save writes a file.

The unfolding gives each cell its own square and mirrors no face, and cells that it puts side by side really adjoin.

## What's only tested
The proofs stop at the game's state, the record's bytes and the unfolding's grid. They count beats and steps, and know nothing of the terminal.
- That each key sends the dog that way on the screen, what Space, Enter and `q` do, that capitals do the same as small letters and pasted text does nothing, and that a beat comes for each quarter of a second of rolling, however pauses or a terminal that's too small break it up.
- That a key in pieces does what it does whole, that an unfinished one is forgotten, and that Esc and Alt with a letter do nothing.
- That `--streak` reaches the game and is in `--help`, and that anything but 0 to 15 is refused.
- All of the drawing: the pips and the dog, the colors of the glare, the faces and the cut edges, that the faces have six different tints with 16 colors or more, that the glare shows with few colors or none, the downhill arrows, the faces' names, the promise and the verdict, that the game's forecast and advice reach the screen in the right words and color, the time bar, and that the path which is drawn is the one that the die takes.
- That the call, its marks on the die and the path, the points and the countdowns reach the screen, and fit it up to a streak of 999 and a score of six digits.
- Which file holds the record, that the game starts from it and hands its own numbers to each save, that games which save at once lose nothing, that a kill leaves the old record or the new one, and when `Record not saved` shows.
- That the pips start as on an ordinary die, that every allowed throw gets dealt, and that games differ unless they have a seed.
- That the pips never bunch up so much that every throw lands too many.
- That a searching player can keep a streak of eighteen on three seeds. Nothing shows that every throw can be won, or that every call can be met.

## What's checked at run time
Moving the pips and the die on by a beat is proved never to panic. The other proofs are about calls that return. An index, a sum or a `require` that the compiler can't settle is checked as the game runs, and if that check fails, the key or beat that caused it is undone.
