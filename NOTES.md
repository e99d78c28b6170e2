# Notes

## Open questions
- Should mint be some other color than green with 16 colors? It's sent as bright green and the felt as plain green, but a terminal with no bright backgrounds, as the Linux console may be, would fill both alike. The only hue left is cyan, which marks the call, so for now mint stays green.

## Rules that must always hold
1. There are always exactly twenty-one pips, each on a cell of its own.
2. Going over an edge leads to the true neighboring face, with the direction turned correctly.
3. A pip never moves while its face is against the felt.
4. A landing is judged only by the pips then on top, and my streak lasts until one is wrong.
5. The die rolls just as the preview showed.
6. Pips run away from the dog and slide downhill, and otherwise keep still.
7. The screen shows every pip where it really is, and the dog goes the way that I press.
8. When pips slide, each one on a slope goes one cell downhill unless the felt, the dog or a pip that stays put holds it up, on a face or over an edge alike.
9. No pip slides more than one cell at a time, and none slides on a level top or against the felt.
10. If I keep still from any moment on, exactly the forecast that I was shown lands on top.
11. The advice says "Just right!" exactly when keeping still would keep the promise, and otherwise gives the right direction and number.
12. Looking ahead changes nothing in the game.
13. If I keep still, exactly the `At the roll` number is judged, so I never meet a call without moving after it's made.
14. My score is exactly what this streak's kept throws earned, each counted once, and no call ever decides a landing.
15. My saved record never goes down, and holds only a streak and a score that I really reached.
16. Every new die starts at the streak that I asked for, with no points.
17. A throw is as hard as its streak says, whether I started at that streak or climbed to it.
18. A key that's sent as Esc and then `[` or `O` does exactly what it does whole, if each piece comes within half a second of the one before.
19. If my record can be saved when I quit, it holds at least what I reached.
20. With 16 colors or more, no two faces share a tint.

## Other rules
- A face is 5 by 5 cells. Each streak starts from an ordinary die, and after that the pips and the dog stay where they landed.
- Time runs at four beats a second, and a pause keeps the part of a beat that had passed. The dog takes one step for each key, at once, and a pip blocks it.
- A pip may not walk onto the face that's against the felt, so sliding pips gather along the bottom rim. The felt doesn't stop the dog.
- The glare reaches two cells in each of four straight lines, over edges too. At each beat a pip in it steps straight away, or if that's blocked to its left, or else to its right.
- Scared pips run one at a time, so one can take or free a cell that another wants. In each line the farther pip goes first. The lines go clockwise, from the one toward sand if the dog is on snow or mint, toward mint if it's on plum or sky, and toward plum if it's on rose or sand.
- Pips slide one cell a second. The die leans for the two seconds before each roll, and only then does the top slope.
- In a beat that has a slide, the glare scares the pips that are in it after the slide. So one can slide out of it and not run, or slide into it and run at once.
- After its last roll the die settles for as long as it rested between rolls, and is then judged.
- A throw never doubles back. Its rolls and its length depend on the streak, as in the table below.
- A promise is from 1 to 6, and is never what would land if the dog kept still. It's within the table's reach of that. A throw that lands too many pips for that is dealt only if every other would too, and then the promise is 6.
- A deal doesn't check that its round can be won.
- The die is unfolded afresh for each round, around the face that will land on top.
- Text that the terminal marks as pasted is ignored.
- An unfinished key is forgotten three quarters of a second after its last piece.
- Esc and a letter that arrive together are how a terminal sends Alt and that letter, so they do nothing. If they arrive apart, however briefly, the letter counts as typed.
- With 16 colors, snow is white, plum magenta, rose red, mint green, sky blue and sand yellow, all bright, and the felt is dark green. The glare is sand's yellow, so there only its marks show it.
- The game stands still while the terminal is too small.
- A throw's first call is made at the deal, and each later one right after the roll that begins its stop. It then stays fixed.
- A call is one more than would be on its face at the roll if the dog kept still, if that's 2 or less. Otherwise it's one less, even if that's over 6. Nothing checks that it can be met.
- A call is judged in its stop's last beat, after the pips slide and flee.
- `Rolls in` counts to the next roll. It and `Lands in` are rounded up.
- The screen fits 80 by 23 up to a streak of 999 and a score of 999999.
- `Best` and `High` are read only at the start, so a game doesn't show what another has saved since. The record is saved as soon as either of its numbers grows, and a save keeps the higher of each.
- The record's streak is the most promises kept in a row, so it leaves out the throws that `--streak` skips. A score counts in full, wherever its die started.
- A missing record means 0 and 0. A file that's empty or over 4096 bytes isn't a record, and a missing folder isn't made.
- The screen waits for a save. A save waits two seconds for another game's to end, and then counts as failed.
- Being killed during a save leaves the old record or the new one.
- `Record not saved` shows from the start if the record can't be read or understood, or there's no home folder for it, and otherwise from the first save that fails. A save that works takes the notice away.
- A hangup or SIGTERM also gives a failed save its last try, as `q` does.
- A game has something new to save only if it has beaten what it read at the start, and what it has saved since. So it doesn't put back a record that was deleted after a good save.

| Streak | Rolls | Seconds | Reach |
|-|-|-|-|
| 0 | 1 | 24 | 1 |
| 1 to 2 | 2 | 24 | 1 |
| 3 to 5 | 2 | 21 | 2 |
| 6 to 9 | 3 | 20 | 2 |
| 10 to 14 | 4 | 20 | 3 |
| 15 or more | 4 | 15 | 3 |
