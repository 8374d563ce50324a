# Notes

## Rules that must always hold
- Every crest that I see was made by a real boat, at the place and the speed that it really had.
- Exactly one boat made a wave strong enough to spill my soup at that moment, and it was speeding when it did. In no frame of the replay is another boat's crest that tall anywhere under my deck.
- I can follow that wave from my home to its boat, and the briefing's method solves a case from the screen alone, whether its wave is young or old.
- In the picture every boat is behaving, and nothing but the water gives the culprit away.
- Guessing doesn't win. In each level, any fixed age or speed on the ring finds the place in fewer than half of the cases, and choosing a boat by its distance and heading from the home finds the culprit in no more than one in four.
- If I name the right boat and the right place I win, and otherwise I don't. I get one try. An X that the game takes by eye, in a cell where the culprit sped, is a right place on any but a tiny screen.
- The replay ends on exactly the picture that I studied.
- Notes never change the water or the judging. Until the verdict, they tell me nothing that the picture and the gauge's whole reading don't, even where a narrow screen cuts that reading short.
- The stray that I'm shown is the first, and the boat that's blamed really made its crest.
- The filter only takes dots away. It changes no reading, note or verdict, and turning it off brings back exactly the full picture.
- Off the deck, any crest that I can see in the cursor's cell is one that the gauge takes.
- The cursor can reach every cell of the picture, one step at a time.

## Other rules

### The water
- A ripple's height goes by the square of its boat's speed, and falls steadily to nothing over 90 seconds. A crest is drawn broken below 2 cm, and not at all below 0.8 cm.
- Crests end at the shore, bounce off nothing, and pass through each other without adding up.

### The cases
- The deck reaches 3.5 m from the middle of the home. The innocent boats' waves there are too small to spill the soup even all together, counting each crest of a wake that has folded.
- In the picture, no innocent boat's crest is 20 cm tall within 8 m of the middle of the home, going by the nearest point of each half second's piece.
- Another wake may cross the trail at 20 degrees or more, even with the same height and the same arrow on the gauge.
- The levels have 24, 36 and 48 boats. A harder one also has more speeders, more wakes across the trail and older waves on average.
- A speeder, guilty or not, speeds once. It was at its fastest 16 to 52 seconds before the picture on calm, 20 to 56 on busy and 24 to 60 on regatta. Its top speed is anything up to 50 km/h that leaves a crest of at least 22 cm in the picture.
- At least five innocent boats are within 15% of the culprit's distance from the home, and head away from it at the same angle, to within 15 degrees and on either side.
- `n` goes to the next case number, or from the last to 0. A solved case leads to a harder level, if there is one. The score lasts until the program ends, and nothing is saved.
- The replay runs at five times life speed, and can be wound back to 70 seconds before the picture. It starts 15 seconds before the wave was made, or at those 70 seconds if that's later, and always before the culprit speeds.

### The cursor and the gauge
- The cursor stops at the edge of the 1,200 by 660 m picture, even where the screen shows land beyond it.
- The cursor's brackets, unlike the suspect's `»` and `«`, are left out where they would cover the ⌂ or any part of a boat. If neither shows, the cursor's cell is in reverse video.
- The gauge and the keys `r`, `p`, `b`, `o` and `x` go by what the cursor's cell shows: the home, a boat, water or land. `b` and `o` also take a boat that's close by, even from the home, where the gauge names none.
- The gauge, the ring and `p` take the crests whose line passes through the cell or just outside it, and any others that are drawn in it, or would be without the filter. Nothing is drawn under a boat's arrow, and on the home they take only what's under the deck. A fold that turns in the cell, or just outside it, is one crest.
- A crest is read, ringed and pinned on its true line, even from the edge of its band or where that line is just ashore. The gauge lists three at most, or one beside a boat.

### The answer and the notes
- `x` is refused on dry land. Elsewhere it marks the ring's center if that's in the cursor's cell, at any zoom, and otherwise the cursor's exact point, if the zoom is close enough. A refusal leaves an earlier X where it was.
- A boat that's ruled out is drawn dull, in the replay too, and the gauge says "ruled out" in place of its speed and heading. Ruling out the suspect leaves no boat named, and naming a boat rules it back in.
- Pressed again, `p` goes round just the crests that the gauge lists. Any other key between, even one that does nothing, makes the next `p` a new pin. With the ring off and no boat named, the message line gives the last pin's reading.
- Pins and their line color only a cell's background. The line passes under the ⌂ and only underlines the rest of the deck, while a pin colors the deck too. With no colors, the line is underlined and a pin is in reverse video.
- Notes can't be changed while an accusation waits to be confirmed, or after the verdict. They outlast a withdrawn accusation, and the next case starts with none.
- After the verdict, pins and their line show only at the picture's moment. A pin on either side of the culprit's wake is true, and a cell that holds both a true pin and a stray is red.
- After the verdict, `e` stops the replay on the picture and ends the bare view, and goes to the last pin if none strayed. What it says stays until the cursor moves. With no pins it only says so.

### The screen
- A refusal shows until the next key that works.
- The bare view changes only the picture. While I study, the keys for the ring, the notes and the answer end it, even when they're refused.
- The filter goes by the height at the middle of each half second's piece, at the moment shown. On each side of every boat's wake, it spares all that's between the boat and a crest of 20 cm or more. What it hides has no foam, and tints nothing in the replay. It starts off, stays as I left it from case to case, and neither pauses the replay nor ends the bare view.
- A boat's name is written beside it from ×4, where that covers no crest, even one that's filtered out.
- From 60 columns up, the zoom, the whole scale bar and its length always show, with a space before them. The title gives way: it drops the game's name first, and is then cut short. With the filter on, it has no game's name and ends in " · filtered".
- The ring's line gives its age, distance and speed with their units, on any screen of 24 columns or more. If the full sentence doesn't fit, it begins "If 41 s old", and failing that it's just the three figures.
- The key row shows only whole entries, and leaves out the least needed first. While I study it has `?` from 8 columns, and `p`, `b`, `x` and Enter from 80. "f filter" comes last, in any room that's left, while I study and after the verdict.
- All of the briefing can be read on a screen of 60 by 24 or more, in as many pages as it needs. It opens on the first. The arrows, `h` `j` `k` `l`, Page Up and Page Down turn them, and Space, Enter, Escape or `?` closes it.
