# Notes

## Rules that must always hold
1. Every crest that I see was made by a real boat, at the place and the speed that it really had.
2. Exactly one boat made a wave strong enough to spill my soup at that moment, and it was speeding when it did.
3. I can follow that wave from my home to its boat without losing it.
4. In the picture every boat is behaving, and nothing but the water gives the culprit away.
5. If I name the right boat and the right place I win, and otherwise I don't. I get one try.
6. The replay ends on exactly the picture that I studied.
7. Until the verdict, notes tell me nothing that the picture and the gauge don't. What the gauge tells me is its whole reading, even where a narrow screen cuts the line short.
8. Notes never change the water, or how a boat and a place are judged.
9. The stray that I'm shown is the first, and the boat that's blamed really made its crest.
10. The filter never adds or moves a dot, and turning it off brings back exactly the full picture.
11. The filter never changes a reading, a note or a verdict.
12. Off the deck, any crest that I can see in the cursor's cell is one that the gauge takes.
13. The cursor can reach every cell of the picture, one step at a time.
14. In no frame of a replay does another boat's wave spill my soup.

And so that reading the water wins, and guessing doesn't:
- The briefing's method solves a case from the screen alone, whether its wave is young or old.
- If I name the culprit, and the game takes an X that I placed by eye in a cell where it sped, I win, on any but a tiny screen.
- In each level, any fixed number of seconds or fixed speed on the ring finds the place in fewer than half of the cases.
- In each level, choosing a boat by its distance and heading from the home finds the culprit in no more than one case in four.

## Other rules
- The speed limit is 15 km/h, and it takes a crest of 20 cm within 3.5 m of the middle of the home to spill the soup.
- A ripple's height goes by the square of its boat's speed, and falls steadily to nothing over 90 seconds. A crest is drawn broken below 2 cm, and not at all below 0.8 cm.
- The line under the picture and the keys `r`, `p`, `b`, `o` and `x` go by what the cursor's cell shows: the home, a boat, water or land. The line, the ring and `p` take the crests whose line passes through that cell or just outside it, and any others that are drawn in it, however wide, or would be without the filter. Nothing is drawn under a boat's arrow. On the home they take only the crests under its deck.
- A crest is read, ringed and pinned on its true line, even from the edge of its band. A fold that turns in the cursor's cell, or just outside it, reads as one crest.
- `x` is refused on dry land. Otherwise it marks the ring's center if that's in the cursor's cell, however the ring is wound. Failing that it marks the cursor's exact point, but is refused where a cell is more than 10 m from corner to corner, except at the closest zoom. A refusal leaves any earlier X where it was.
- A mark is right within 10 m of any point at which the culprit was over the limit, between its fixes as well as at them. No boat speeds twice, so there's one such stretch.
- Crests end at the shore, and don't bounce off it, the home or other boats. The picture draws the shore in whole cells, and a crest that's drawn in a cell of water can be read there, even if its line is just ashore. Its ring or pin goes on that line, so from closer in it may be on land.
- Crossing waves don't add up: they pass through each other unchanged. So that it can't matter, the other boats' waves at the home are too small to spill the soup even all together, counting each crest of a wake that has folded.
- Another wake may cross the trail at 20 degrees or more, even with the same height and the same arrow on the gauge, so that only the dots tell them apart.
- The levels have 24, 36 and 48 boats. A harder one also has more speeders, more wakes across the trail and older waves on average.
- A speeder, guilty or not, was at its fastest 16 to 52 seconds before the picture on calm, 20 to 56 on busy and 24 to 60 on regatta. Its top speed is anything up to 50 km/h that leaves a crest of at least 22 cm in the picture, so from 24 km/h for the youngest wave and 38 for the oldest.
- At least five innocent boats are within 15% of the culprit's distance from the home, and head away from it at the same angle, to within 15 degrees and on either side.
- In the replay, no point of another boat's crest is 20 cm tall within 3.5 m of the middle of the home, even at the very edge of the deck. In the picture, no other piece of crest is 20 cm tall where it's nearest the middle of the home, if that's within 8 m. That gap goes by each piece's nearest point alone.
- `n` goes to the next case number, a level harder if the last was solved. The score lasts until the program ends, and nothing is saved.
- The replay runs at five times life speed, and can be wound back to 70 seconds before the picture. It starts 15 seconds before the wave was made, or at those 70 seconds if that's later, and always before the culprit speeds.
- A boat's name is written beside it from ×4, where that covers no crest, even one that's filtered out. It's always shown under the picture when the cursor is on the boat, unless the cursor is on the home too. That line then has room for only the tallest crest.
- `p` pins a crest where a ring would go. Pressed again it goes round just the crests that the gauge lists: three at most, or one beside a boat. Any other key between, even one that does nothing, makes the next `p` a new pin.
- With the ring off and no boat named, the message line gives the last pin's reading, whether or not there's an X.
- Pins and their line color only the background of a cell, so nothing in it is added, hidden or changed. The line passes under the ⌂, and is an underline on the rest of the deck, which keeps its color. A pin colors the deck too. With no colors, the line is underlined and a pin is in reverse video.
- `b` and `o` may take a boat that's close by, from the home's cell too, where the gauge names none.
- `o` is refused where `b` is. A boat that's ruled out is drawn dull, in the replay too, and the gauge says "ruled out" in place of its speed and heading. Ruling out the suspect leaves no boat named, and naming a boat rules it back in.
- Notes can't be changed while an accusation waits to be confirmed, or after the verdict. They outlast a withdrawn accusation, and the next case starts with none.
- `t` hides the notes in the picture, and leaves the lines of text as they are. While I study, `p`, `e`, `u` and `o` end the bare view, even when they're refused.
- A pin is true if its crest is the culprit's, on either side of the wake, and otherwise it strayed. After the verdict, pins and their line show only at the picture's moment, true pins green and strays red. A cell that holds both is red.
- After the verdict, `e` stops the replay on the picture, ends the bare view, and goes to the first stray, or else the last pin. What it says stays until the cursor moves, through any zoom or step of the replay. With no pins it only says so, until the next key that works.
- A key moves the cursor by exactly one cell, or five with Shift, unless the edge of the picture stops it. The picture is 1,200 by 660 m, and the cursor stops there even where the screen shows land beyond it.
- A bracket of the cursor is left out where it would cover the home's ⌂ or any part of a boat. If neither bracket shows, the cursor's cell is in reverse video.
- The suspect's `»` and `«` may cover the ⌂.
- The key row shows only whole entries, and leaves out the least needed first. While I study it always has `?`, given the 8 columns that takes, and from 80 columns it has `p`, `b`, `x` and Enter. Wherever `f` works, "f filter" comes last, in any room that the others leave.
- All of the briefing can be read on a screen of 60 by 24 or more, in as many pages as it needs. It opens on the first. The arrows, `h` `j` `k` `l`, Page Up and Page Down turn them, and Space goes to the picture from any.
- `f` turns the filter on or off, while I study and after the verdict. It doesn't pause the replay or affect `t`, and like any key that works it clears a refusal. The filter starts off, and stays as I left it from case to case.
- The filter leaves out crests where they're under 4 cm at the moment shown, going by the middle of each half second's piece. On each side of a wake, it spares all that's between the boat and a crest of its own of 20 cm or more. That goes for every boat, so it never cuts the trail. A piece that's left out has no foam, and tints nothing in the replay.
- With the filter on, the title leaves out the game's name and ends in " · filtered", unless it's cut short.
- From 60 columns up, the zoom, the whole scale bar and its length always show, with a space before them. The title gives way: it drops the game's name first, and is then cut short.
- The ring's line always gives its age, distance and speed with their units, on any screen of 24 columns or more. If the full sentence doesn't fit, it begins "If 41 s old", and failing that it's just the three figures.
