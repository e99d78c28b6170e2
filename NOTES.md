# Notes

## Rules that must always hold
1. There are always exactly twenty-one pips, each on a cell of its own.
2. Going over an edge leads to the true neighboring face, with the direction turned correctly.
3. A pip never moves while its face is against the felt.
4. A landing is judged only by the pips then on top, never by a call, and my streak lasts until one is wrong.
5. The die rolls just as the preview showed.
6. Pips run away from the dog and slide downhill, and otherwise keep still. In a slide, each one on a slope goes exactly one cell, on a face or over an edge alike, unless the felt, the dog or a pip that stays put holds it up. None slides on a level top.
7. The screen shows every pip where it really is, and the dog goes the way that I press.
8. If I keep still from any moment on, exactly the forecast that I was shown lands on top, and looking ahead changes nothing in the game. The advice says "Just right!" exactly when that would keep the promise, and otherwise gives the right direction and number.
9. If I keep still, exactly the `At the roll` number is judged, so I never meet a call without moving after it's made.
10. My score is exactly what this streak's kept throws earned, each counted once.
11. My saved record never goes down, and holds only a streak and a score that I really reached. If it can be saved when I quit, it holds at least what I reached.
12. Every new die starts at the streak that I asked for, with no points, and a throw is as hard as its streak says, whether I started there or climbed to it.
13. A key that's sent as Esc and then `[` or `O` does exactly what it does whole, if each piece comes within half a second of the one before.
14. With 16 colors or more, no two faces share a tint.

## Other rules
The pips and the dog:
- A face is 5 by 5 cells. Each streak starts from an ordinary die, and after that the pips and the dog stay where they landed.
- The dog takes one step for each key, at once. A pip blocks it, and the felt doesn't.
- A pip may not walk onto the face that's against the felt, so sliding pips gather along the bottom rim.
- The glare reaches two cells in each of four straight lines, over edges too. At each beat a pip in it steps straight away, or if that's blocked to its left, or else to its right.
- Scared pips run one at a time, so one can take or free a cell that another wants. In each line the farther pip goes first. The lines go clockwise, from the one toward sand if the dog is on snow or mint, toward mint if it's on plum or sky, and toward plum if it's on rose or sand.

Time:
- Time runs at four beats a second, and a pause keeps the part of a beat that had passed.
- Pips slide one cell a second. In that beat, the glare scares the pips that are in it after the slide, so one can slide out of it and not run, or slide into it and run at once.
- The die leans for the two seconds before each roll, and only then does the top slope. After its last roll it settles for as long as it rested between rolls, and is then judged.
- `Rolls in` and `Lands in` are rounded up.

Deals and calls:
- A throw never doubles back. Its rolls and its length depend on the streak, as in the table below.
- A promise is from 1 to 6, and is never what would land if the dog kept still. It's within the table's reach of that. A throw that lands too many pips for that is dealt only if every other would too, and then the promise is 6.
- A throw's first call is made at the deal, and each later one right after the roll that begins its stop. It then stays fixed, and is judged in the stop's last beat, after the pips slide and flee.
- A call is one more than would be on its face at the roll if the dog kept still, if that's 2 or less. Otherwise it's one less, even if that's over 6.

The terminal:
- The game stands still while the terminal is too small.
- Text that the terminal marks as pasted is ignored.
- An unfinished key is forgotten three quarters of a second after its last piece.
- Esc and a letter that arrive together are how a terminal sends Alt and that letter, so they do nothing. If they arrive apart, however briefly, the letter counts as typed.
- With 16 colors, snow is white, plum magenta, rose red, mint green, sky blue and sand yellow, all bright, and the felt is dark green. The glare is sand's yellow, so there only its marks show it.

The record:
- `Best` and `High` are read only at the start, so a game doesn't show what another has saved since. A save keeps the higher of each number.
- A game has something new to save only if it has beaten what it read at the start, and what it has saved since. So it doesn't put back a record that was deleted after a good save.
- A missing record means 0 and 0. A file that's empty or over 4096 bytes isn't a record, and a missing folder isn't made.
- The screen waits for a save. A save waits two seconds for another game's to end, and then counts as failed.
- `Record not saved` shows from the start if the record can't be read or understood, or there's no home folder for it, and otherwise from the first save that fails.
- A hangup or SIGTERM gives a failed save its last try, as `q` does.

| Streak | Rolls | Seconds | Reach |
|-|-|-|-|
| 0 | 1 | 24 | 1 |
| 1 to 2 | 2 | 24 | 1 |
| 3 to 5 | 2 | 21 | 2 |
| 6 to 9 | 3 | 20 | 2 |
| 10 to 14 | 4 | 20 | 3 |
| 15 or more | 4 | 15 | 3 |
