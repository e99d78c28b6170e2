# Reviews

## 2027-01-08, at aaa1de4
No bug found.

### What I tried
All of it was on the built program, on a terminal device. I read the screens as text, so colors weren't checked.
- **The rules.** 600 throws on six seeds, from `--streak` 0, 2, 5, 9, 14 and 15, with up to 79 promises kept in a row. A separate model of a solid die agreed on every pip, the dog, the deals, forecasts, calls, points, verdicts and the saved record. One screen differed while three games ran at once, probably because the real clock added a beat. The same play agreed when it ran alone.
- **The record.** Files that were cut short, doubled, nested, or had a field missing, extra or repeated; 4096 and 4097 bytes; links, folders, odd names and odd home folders; a file deleted or replaced during a game; twelve games saving at once; and quitting right after a win.
- **The terminal.** Ctrl-Z, a pause or a resize during a suspension, a hangup, sizes from 1 by 1 up, capitals, pasted text, the keypad's Enter, a key held through a whole throw (it took its 15 s), odd options, and piping the game into itself. Both of README's walks work at their given pace.

### For the owner to decide
These follow README.md and NOTES.md, so they aren't bugs.
1. **Should a failed save be tried again on quitting?** Start `--seed 5 --record m/r`, move the folder `m` away, and win with `waaw` and 24 Enters. Move it back, lose the next throw and quit. The record is never written, since a save is only tried when it grows. `Record not saved` does stay on the screen, but after a brief fault the only way to save a record is to beat it.
2. **Should pausing give free steps?** With `--seed 5 --streak 15`, type a step and a space 100 times in one go. It's still `Lands in 15s`. A player who pauses right after each step takes most of the hurry out of the fast throws, and sets the same record as one who doesn't.

Nothing checks that a throw can be won or a call met, but I met no throw that a search couldn't win. At `--streak 15` the model can meet the first call at four steps a second, whichever way the die rolls.

## 2027-01-08, at 397412c
One minor bug. This review looked where the one above didn't.

### Bug: an arrow key that arrives in two pieces sends the dog the wrong way
- **Input.** Start `--seed 5`. Send Up as the byte Esc, and then `[A` a tenth of a second later, as a slow link might. Splitting it after the `[` does the same.
- **Right answer.** The dog goes up, since rule 7 in NOTES.md says that it goes the way that I press. At the least, it shouldn't go some other way.
- **What it did.** The dog went left, as for `A`. Split in the same way, Left sends it right, as `D` does, and Down and Right do nothing. F2 (Esc, and then `OQ`) quits the game, though it does nothing when it comes whole.

Gaps of 20 and 40 ms were fine, and those from 70 ms to 1.5 s weren't. I made the gaps myself, on a terminal device. A terminal normally sends a key in one piece, so this should be rare.

### What I tried
All but the long streaks were on the built program.
- **Colors.** The opening screen's colors with 256, 16 and none, and its text under ten terminal and locale settings. README's first win also works in tmux, with two resizes on the way.
- **Keys.** Both forms of an arrow, modifiers, function keys, mouse and focus reports, bytes that aren't UTF-8, and 3,000 arrows in one go. The terminal's modes are put back after `q`, Ctrl-C and four signals.
- **The real clock.** A 15 s throw took from 14.98 to 15.08 s of rolling, with 57, 279 or 4,243 pauses in it.
- **Saves.** A read-only file or folder, an unreadable file, and negative, fractional and huge numbers. A disk error or a kill at the write, the rename and each sync left the old record or the new, and the next game saved and left no stray file. Behind another game's slow save, a game waits or shows `Record not saved`, as NOTES.md says, and `q` doesn't cut the wait short.
- **Long play.** 150,000 random keys on three seeds, with no panic and about 4 MB of memory. Each of 300 screens had 21 pips and one dog, was green in just the right advice and calls, and matched a full redraw. In a test that I didn't commit, the searching player kept 1,000 promises in a row on each of three seeds.

### For the owner to decide
**Should plum and sky look different with 16 colors?** With `TERM=xterm` or `linux`, both are the same bright blue, so a dashed edge's tint can't say which of the two it leads to. The faces' names and the glare still tell them apart.
