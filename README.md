# Whose Wake Was That

This is a detective game for the terminal. A wave has just rocked your floating home and spilled the soup. You have one aerial picture of the lake, taken at that moment, in which dozens of boats are behaving perfectly. Read their wakes to name the boat that did it, and the place where it sped. Then watch the replay.

    stet build
    tmp/main                     # a random case
    tmp/main 5 --level regatta   # a case by its number. The levels are calm, busy and regatta

## How to play
A boat trails two crests, which spread at 1.5 m/s and fade. A turn bends them, and a burst of speed leaves a tall white stretch in both. The speed limit is 15 km/h, and it takes a crest of 20 cm to spill soup. Several boats have sped, but only one's tall crest is at your home, the ⌂.

**Find the boat.** Zoom in on your home, and follow its tall crest through the other wakes to the boat at its tip. The line under the picture is the gauge. It gives the height and direction of the tallest crests at the cursor, which tells most crossing ones apart. If two read alike, yours is the one that keeps straight on.

**Find the place.** Put the ring on the tall crest at your home, and wind it back until it just touches the same wake's other tall crest. The ring's center is where the boat was, so mark it. You win with the right boat and a mark within 10 m of where it sped.

**Take notes if you like.** You can pin crests as you go, and a highlighter line joins them to your home. You can also rule boats out. Notes don't count toward the verdict. After it, pins on the culprit's crests are green, and those that strayed are red.

| Key | What it does |
|-|-|
| arrows or `h` `j` `k` `l` | Move by one cell, or by five with Shift |
| `+` or `=`, and `-` | Zoom in and out |
| `g` | Go back to your home |
| `r` | Put the ring on a crest, or take it off |
| `,` `.` and `<` `>` | Wind the ring, or the replay, back or on by 1 second, and by 5 |
| `p` | Pin the first crest on the gauge. Press it again for the next |
| `e`, `u` | Go to the last pin, and remove it. After the verdict, `e` goes to the first stray |
| `o` | Rule out the boat at the cursor, or rule it back in |
| `b`, `x` | Name the boat at the cursor, and mark where it sped |
| Enter | Accuse. Then `y` confirms it, and `n` or Escape withdraws it. You get one try |
| `f` | Turn the filter on or off. It hides crests under 4 cm, but never the trail to the culprit |
| `t` | Show the bare water, with no names, marks or notes |
| Space, `n` | After the verdict, play or pause the replay, and go to the next case |
| `?`, `q` | Show the briefing, and quit |

## One case, from start to verdict
Run `tmp/main 7` on a screen of exactly 80 by 24, since the size of a step depends on the screen. Type these keys in order, and mind the capitals.

| Type | What happens | The screen says |
|-|-|-|
| Space | The briefing closes, and the gauge shows the wave that hit you. | At your home: crests of 31.2 cm ↖, 4.3 cm ↗, 1.9 cm → |
| `++LKp` | You zoom in, follow that crest up and to the right, and pin it. | Pin 1: 10.9 cm ↖ |
| `LllKp` | Another wake crosses here, but yours is still traveling ↖. | Pin 2: 7.1 cm ↖ |
| `LLlllKkkkb` | The crest ends at a boat, and you name it. | You suspect Marigold. Now mark where it sped, with x. |
| `gr<<<<<<<<,` | Back at home, you wind the ring until it touches the other tall crest. | If the crest is 41 s old, it came 62 m, from a boat doing 35 km/h |
| `x`, then Enter | You mark the ring's center, and accuse. | Accuse Marigold of speeding at the X? You get one try. |
| `y` | You get the verdict, and the replay starts. | Solved! It was Marigold, right where you said. They owe you soup. |

## Your terminal
The game needs a font with braille patterns, and looks best at 80 by 24 or more, in full color. To mark a place without the ring, you have to zoom in until a cell is no more than 10 m from corner to corner, which at 80 by 24 is ×4. On a tiny screen, of under 10 columns or 8 rows, cells never get that small. There `x` works at the closest zoom, but a mark in the right cell can lose unless you use the ring.

## What is proved, and what is only tested
`stet prove` checks the proofs, and `stet test --scripts` runs the tests.

These things are proved for every case:
- Each point of a wake gets its height, and how far it has spread, from the speed and the place that its boat really had.
- A boat that always kept to the limit never spills the soup.
- Between the deal and the verdict, nothing that draws the screen or handles a key looks up the culprit, or whose a pinned crest is.
- You win only with the culprit's boat, and then just if your mark is measured as within 10 m of where it sped. A verdict never changes.
- The replay is of the lake that you studied, and it stops at the moment of the picture.
- Notes and the filter never change the lake or your mark. The stray that `e` names is the first, and the boat that it blames made that crest.
- The filter never chooses to hide crest that lies between a boat and a wave of its own that could spill soup.

Each lake is checked for these things before it's dealt. It's proved that no lake skips a check, but the measuring is only tested.
- Exactly one boat's wave spills the soup, and that boat was speeding when it made it.
- The other boats' waves wouldn't spill it even all together, and none of theirs is 20 cm tall under your deck at any moment of the replay.
- No boat is speeding in the picture, and the trail is solid and doesn't merge with another wake.

Take everything else as only tested, including these things:
- The crests travel in the right direction, the screen draws them truly, and the gauge misses none that you can see. The tests compare these with a separate model.
- Each key leads to its action, the distance to your mark is measured rightly, and the replay's last frame matches the picture cell for cell.
- Nothing but the water gives a clue to a boat's past, and guessing seldom wins.
- A case can be solved. A scripted detective solves a set of them with only the keys and the screen.
