# Notes

## Open questions about the spec
- Should the place be harder to guess? Here the wave's age varies by only 3 seconds each way within a level, so winding the ring to 34, 45 or 55 seconds, by level, always finds it without the second crest. A wider range of ages would stop that, and change every lake.
- Should the boat be harder to guess? For the same reason, the culprit is at a typical distance and heading from the home. Those alone pick it in about 6 calm cases in 10, 3 busy and 2 regatta, which strains rule 4. The alternative is a wider range of ages, or decoy boats that are placed like the culprit.

## Rules that must always hold
1. Every crest that I see was made by a real boat, at the place and the speed that it really had.
2. Exactly one boat made a wave strong enough to spill my soup at that moment, and it was speeding when it did.
3. I can follow that wave from my home to its boat without losing it.
4. In the picture every boat is behaving, and nothing but the water gives the culprit away.
5. If I name the right boat and the right place I win, and otherwise I don't. I get one try.
6. The replay ends on exactly the picture that I studied.

And so that reading the water wins:
- If I name the culprit, and the game takes an X that I placed by eye in a cell where it sped, I win, on any but a tiny screen.

## Other rules
- The speed limit is 15 km/h, and it takes a crest of 20 cm within 3.5 m of the middle of the home to spill the soup.
- A ripple's height goes by the square of its boat's speed, and falls steadily to nothing over 90 seconds. A crest is drawn broken below 2 cm, and not at all below 0.8 cm.
- The line under the picture and the keys `r`, `b` and `x` go by what the cursor's cell shows: the home, a boat, water or land. The line and the ring take the crests that pass through that cell, or just outside it. On the home they take only those under its deck.
- `x` is refused on dry land. Otherwise it marks the ring's center if that's in the cursor's cell. Failing that it marks the cursor's exact point, but is refused where a cell is more than 10 m from corner to corner, except at the closest zoom. A refusal leaves any earlier X where it was.
- A mark is right within 10 m of any point at which the culprit was over the limit, between its fixes as well as at them. No boat speeds twice, so there's one such stretch.
- Crests end at the shore, and don't bounce off it, the home or other boats.
- Crossing waves don't add up: they pass through each other unchanged. So that it can't matter, the other boats' waves at the home are too small to spill the soup even all together, counting each crest of a wake that has folded.
- Another wake may cross the trail at 20 degrees or more, even with the same height and the same arrow on the gauge, so that only the dots tell them apart.
- The levels have 24, 36 and 48 boats. A harder one also has more speeders, more wakes across the trail and an older wave.
- No other boat's wave spills the soup earlier in the replay. In the picture, no other crest of 20 cm is within 6 m of the middle of the home, so none is drawn on the deck.
- `n` goes to the next case number, a level harder if the last was solved. The score lasts until the program ends, and nothing is saved.
- The replay starts 15 seconds before the wave was made, at five times life speed, and can be wound back to 70 seconds before the picture.
- A boat's name is written beside it from ×4, where that covers no crest. It's always shown under the picture when the cursor is on the boat, unless the cursor is on the home too. That line then has room for only the tallest crest.
