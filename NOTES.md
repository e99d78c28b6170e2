# Notes

## Open questions
- May a pip walk onto the face that's against the felt? The spec only says that those on it can't move. Here it may not, so sliding pips gather along the bottom rim.
- Does the felt stop the dog? Here it doesn't, or a roll could take the player out of the game.

## Rules that must always hold
1. There are always exactly twenty-one pips, each on a cell of its own.
2. Going over an edge leads to the true neighboring face, with the direction turned correctly.
3. A pip never moves while its face is against the felt.
4. A landing is judged only by the pips then on top, and my streak lasts until one is wrong.
5. The die rolls just as the preview showed.
6. Pips run away from the dog and slide downhill, and otherwise keep still.
7. The screen shows every pip where it really is, and the dog goes the way that I press.
