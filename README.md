# Whose Wake Was That

A detective game for the terminal. A wave has just rocked your floating home and spilled the soup. You have one aerial picture of the lake, taken at that moment, in which dozens of boats are behaving perfectly. Read their wakes to name the boat that did it, and the place where it sped. Then watch the replay.

    stet build
    tmp/main                     # a random case
    tmp/main 5 --level regatta   # a case by its number. The levels are calm, busy and regatta

It needs a font with braille patterns, and looks best on a screen of 80 by 24 or more, in full color. On a tiny screen, of under 10 columns or 8 rows, a cell is over 10 m from corner to corner even at the closest zoom. `x` still marks there, so an X in the right cell can lose unless you use the ring.

## How to play
A boat trails two crests, which spread at 1.5 m/s and fade. A turn bends them, and a burst of speed leaves a tall white stretch in both. Several boats have sped, but only one's tall crest is at your home.

- **Who?** Zoom in on your home, and follow its tall crest through the other wakes to the boat at its tip. The line under the picture gives the height and direction of the tallest crests at the cursor, which tells most crossing ones apart. If two read alike, yours is the one that keeps straight on.
- **Where?** Put the ring on that crest, and wind it back until it just touches the same wake's other tall crest. Its center is where the boat was. With the center in the cursor's cell, `x` marks it at any zoom. To mark a place by eye, zoom in until a cell is no more than 10 m from corner to corner, which at 80 by 24 is ×4.
- **Notes.** Pin crests as you follow the trail, and a highlighter line joins them to your home. Rule out the boats that you don't suspect. Notes don't count toward the verdict. After it, pins on the culprit's crests are green and strays are red, and `e` shows where you first went wrong.
- **The filter.** `f` clears away the crests under 4 cm. It spares any stretch between a boat and a crest of its own that could spill soup, so the trail stays whole. The gauge, the ring and `p` still take the crests that it hides.

| Key | What it does |
|-|-|
| arrows or `h` `j` `k` `l` | Move, and further with Shift |
| `+` `-` | Zoom |
| `g` | Go back to your home |
| `r` | Put the ring on a crest, or take it off |
| `,` `.` and `<` `>` | Wind the ring, or the replay, by 1 or 5 seconds |
| `p` | Pin the first crest that's listed. Press it again for the next |
| `e`, `u` | Go to the last pin, and remove it. After the verdict, `e` goes to the first stray |
| `o` | Rule out the boat at the cursor, or rule it back in |
| `b`, `x` | Name the boat at the cursor, and mark where it sped |
| Enter | Accuse. You get one try |
| `f` | Turn the filter on or off. It stays that way into the next case |
| `t` | Show the bare water, with no names, marks or notes |
| Space, `n` | After the verdict, play or pause the replay, and go to the next case |
| `?`, `q` | Help, whose pages the arrows turn, and quit |

## How sure it is
The numbers are those of the rules in NOTES.md.

Two gaps are shared. Where a proof says what a key does, it covers the action, and it's only tested that the key leads to that action. And where rules 2, 9 and 12 say that a wave or a pin is on a crest, the proof picks out the right half second of crest, but placing the point along it is only tested.

**1. Every crest is real.**
- Proved: a wake has one point for each half second, worked out from the place and the speed that its boat had then.
- Only tested: the direction in which a crest travels, the drawing and the gauge. On dealt lakes, at all six zooms and in the replay, the dots on a screen of 80 by 24 are compared with a separate model of the crests, for any that are extra or missing.

**2. One boat spilled the soup, by speeding.**
- Proved: a boat that always kept to the limit never spills the soup. A case's wave is on one of its culprit's crests, within 3.5 m of the middle of the home.
- Checked on every case before it's dealt, with a proof that no case skips the check: that wave is at least 20 cm tall, and no other boat's is. The culprit was over the limit when it made it. The other boats' crests at the home come to less than 20 cm together, and no piece of theirs that comes within 8 m of its middle is 20 cm tall at its nearest.
- Only tested: that the search finds all the crests at the home, and adds up one boat's correctly.

**3. The trail can be followed.**
- Checked on every case, with a proof that no case skips the check: the trail is solid, smooth and not merged with another wake. The code that measures this is only tested.
- Proved: on each side of a wake, the filter never chooses to hide crest that's between the boat and a point of 20 cm or more.
- Only tested: the trail's own dots are on the screen at ×4, with the filter on or off, and two scripts solve cases. The surveyor reads exact directions at any point, which a player can't, and is given generated cases. The detective has only the keys and a screen of 80 by 24 in full color, and is given 30 fixed cases, with waves from 16 to 60 seconds old, and three with faint trails and the filter on. In one unfiltered run on 886 cases from all three levels, numbered between 2,001 and 2,400, it solved 883. Crossing wakes threw it off in the other three, which it solves when it starts one zoom closer.

**4. Only the water gives the culprit away.**
- Proved: from the deal until the verdict, nothing that draws the screen or handles a key reads the case's culprit or its wave, or calls the functions that find them.
- Checked on every case, with a proof that no case skips the check: no boat is speeding in the picture.
- Only tested: that no clue is taken straight from a boat's past. Two small lakes with different culprits have to give the same screens, apart from their crests. The culprit's name varies, and it's seldom the boat that's nearest the home.
- Only tested: on generated cases, five innocent boats have about the culprit's distance and heading from the home. On cases 1 to 300 of each level, picking the most typical boat finds the culprit no more than one time in four, and no fixed age or speed on the ring finds the place half the time.

**5. The right boat and place win, and there's one try.**
- Proved: the verdict is on the boat and the place that you had chosen when you accused, and it never changes. You win if and only if they're the culprit, and a place within 10 m of where it was over the limit. Only a win's message begins with "Solved!".
- Proved: if a boat's middle is in the cursor's cell, `b` names a boat in that cell. Otherwise it may name one nearby, and that choice is only tested.
- Proved: `x` is refused on a cell of land. Elsewhere it marks the ring's center if that's in the cursor's cell. Failing that it marks the cursor, unless the cell is over 10 m from corner to corner and you can zoom in further. A refusal leaves the X as it was.
- Only tested: that an X by eye in a cell where the culprit sped is a right place, on any but a tiny screen. That's tried from the corners of each such cell, on generated cases and screens, at every zoom.
- Only tested: measuring to the nearest point at which the culprit was over the limit, the rest of each verdict's words, its color and the score, which cell a point is in, whether it's land, where the ring's center is, and that the marks and names on the screen are the ones that are judged.

**6. The replay ends on the picture.**
- Proved: until the verdict, the game stays at the moment of the picture. The replay is of the same lake. While it plays, each step goes half a second on, and it stops on the picture's moment.
- Only tested: it plays by itself, and starts before the culprit speeds. Its last frame, with the marks hidden, is the picture cell for cell, and it picks out the culprit's wake and where it sped.

**7. Notes give nothing away.**
- Proved: until the verdict, nothing that draws the screen or handles a key asks whose a pinned crest is. `p` only pins a crest from the gauge's list for the cursor's cell.
- Only tested: that this list is what the gauge prints, and that a pin is where the ring would go. The same notes on two lakes with different culprits have to give the same screens, apart from their crests.

**8. Notes change neither the water nor the judging.**
- Proved: `p`, `e`, `u` and `o` never change the lake or the X, and the verdict goes by the boat and the place alone. They leave your suspect alone too, except that ruling it out leaves no boat named. The suspect is never a boat that's ruled out. Pins and ruled-out boats don't change during the question or after the verdict.
- Only tested: that pins and their line are on their spots and change no character, at every zoom and with any colors or none, and that ruling out dulls just the boat.

**9. The first stray is shown, and the right boat is blamed.**
- Proved: each pin is on a crest that its recorded boat really made. If any pin's boat isn't the culprit, the words for `e` name the first such pin, and its boat. With pins, `e` stops the replay on the picture.
- Only tested: that those words reach the screen and the cursor goes to that pin, the words when none strayed, and the green and the red.

**10. The filter only takes dots away.**
- Proved: which crest it chooses to hide. That's each half second's piece that's under 4 cm at its middle, apart from those that rule 3 spares.
- Only tested: the drawing. The filtered dots are compared with the separate model, at all six zooms and in the replay. On generated cases, played with and without the filter, it adds no dot and moves no name or mark, and turning it off gives the same screen, colors and all.

**11. The filter changes no reading, note or verdict.**
- Proved: turning it on or off leaves the lake, your notes, your answer and the verdict as they were. The next case keeps the setting.
- Only tested: that the gauge and the other keys take no notice of it. The same keys, with and without the filter, have to give the same readings, notes and verdict.
- Like any other key, `f` between two presses of `p` makes the second a new pin.

**12. The gauge takes any crest that you can see.**
- Proved: each crest that it lists is one that a boat really made.
- Only tested: that none is missed. On pairs of wakes from generated cases, at all six zooms, by the home and by the shore, each lit dot off the deck and clear of a hull has to be on a crest that the gauge takes, at a point on its true line.

**13. The cursor can reach every cell.**
- Only tested: on generated screens and zooms, each key moves it by just its own step until the edge stops it. On three screens, from ×1 to ×4, single steps visit every row and column.

**14. No other boat spills the soup in the replay.**
- Checked on every case, with a proof that no case skips the check, and that it misses no frame and no piece of a wake: no other boat's crest is 20 cm tall within 3.5 m of the middle of the home.
- Only tested: finding the tallest point of a piece within that distance.

The rest is only tested: that the scale and the ring's figures stay whole from 60 columns up, the other text, the cursor's brackets, that the key row and the briefing fit the screen, and that the dealer finds a fair lake, in which boats keep clear of each other and the shore.
