# Reviews

## 2027-01-08, at aaa1de4
No bug found.

### What I tried
All of it was on the built program, on a terminal device. I read the screens as text, so colors weren't checked.
- **The rules.** 600 throws on six seeds, from `--streak` 0, 2, 5, 9, 14 and 15, with up to 79 promises kept in a row. A separate model of a solid die agreed on every pip, the dog, the deals, forecasts, calls, points, verdicts and the saved record. One screen differed while three games ran at once, probably because the real clock added a beat. The same play agreed when it ran alone.
- **The record.** Files that were cut short, doubled, nested, or had a field missing, extra or repeated; 4096 and 4097 bytes; links, folders, odd names and odd home folders; a file deleted or replaced during a game; twelve games saving at once; and quitting right after a win.
- **The terminal.** Ctrl-Z, a pause or a resize during a suspension, a hangup, sizes from 1 by 1 up, capitals, pasted text, the keypad's Enter, a key held through a whole throw (it took its 15 s), odd options, and piping the game into itself. Both of README's walks work at their given pace.

### For the owner to decide
These follow README.md and NOTES.md, so they aren't bugs.
1. **Should a failed save be tried again on quitting?** Start `--seed 5 --record m/r`, move the folder `m` away, and win with `waaw` and 24 Enters. Move it back, lose the next throw and quit. The record is never written, since a save is only tried when it grows. `Record not saved` does stay on the screen, but after a brief fault the only way to save a record is to beat it.
2. **Should pausing give free steps?** With `--seed 5 --streak 15`, type a step and a space 100 times in one go. It's still `Lands in 15s`. A player who pauses right after each step takes most of the hurry out of the fast throws, and sets the same record as one who doesn't.

Nothing checks that a throw can be won or a call met, but I met no throw that a search couldn't win. At `--streak 15` the model can meet the first call at four steps a second, whichever way the die rolls.
