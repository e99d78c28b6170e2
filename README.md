# Pips on the Move

The twenty-one spots on this die are alive, and you're their sheepdog. Chase them over its edges as it rolls, so that the promised number is on top when it lands. Your streak lasts until a landing is wrong.

    stet build
    tmp/main            # needs a terminal of at least 80 by 23
    tmp/main --seed 5   # the same deals for the same play

For a first win with that seed, press right, up and up, about half a second apart, and wait for the landing.

| Key | What it does |
|-|-|
| arrows, `wasd` or `hjkl` | Run that way on the screen. The first step starts the throw. |
| Enter | Skip ahead a second. Hold it when your herding is done. |
| Space | Pause, or go on to the next throw. |
| `q` | Quit. |

## How to play
The die is unfolded into a cross. The face in the gold frame is the one that will land on top. Beside it are the promise, the time that's left and the die's path along the table.

- You're the `@>`. A pip `●` in your yellow glare runs straight away from you, so get behind it.
- The small arrows point downhill. Pips slide down the sides, and the face marked TOP spills some as the die tips, so a count that's right now may not stay right.
- On the face marked FELT, pips `○` are pinned until the next roll.
- A dashed edge is one that was cut to unfold the die. It has the tint of the face that it leads to, and your glare shows where you'll come out.

## What's proved
- There are always twenty-one pips (their type fixes that), each on a cell of its own and never on the dog's.
- A step, whether a pip's or the dog's, leads to the cell that really adjoins it on a solid cube, with the direction turned correctly.
- No pip moves on, onto or off the face that's against the felt.
- In a slide, each pip on a slope goes exactly one cell downhill, on a face or over an edge, unless the felt, the dog or a pip that stays put holds it up. No other pip moves, so none slides on a level top.
- A landing is right exactly when the pips then on top number what was promised. The streak grows by one for each, and for nothing else. Only a wrong landing ends it, and it can't go on after one.
- The die follows the rolls that were dealt and lands after the set number of beats. Neither the rolls nor the promise change during a round.
- The unfolding gives each cell its own square and mirrors no face, and cells that it puts side by side really adjoin.

## What's only tested
- When the slides come, and when the die leans.
- Which pips flee, when, and which way.
- The keys, the clock, and the drawing of the board and the preview.
- That a dog who keeps still loses, and that a searching player can keep a streak of eighteen on three seeds. Nothing shows that every round can be won.
