# Notes

## Open questions about the spec
- How exactly must the player say "where it sped"? Here a mark counts if it's within 15 m of any point at which the culprit was over the speed limit. No boat speeds twice, so there's one such stretch.
- Do crossing waves add up? Here they pass through each other unchanged. So that it can't matter, the other boats' waves at the home are too small to spill the soup even all together.

## Rules that must always hold
1. Every crest that I see was made by a real boat, at the place and the speed that it really had.
2. Exactly one boat made a wave strong enough to spill my soup at that moment, and it was speeding when it did.
3. I can follow that wave from my home to its boat without losing it.
4. In the picture every boat is behaving, and nothing but the water gives the culprit away.
5. If I name the right boat and the right place I win, and otherwise I don't. I get one try.
6. The replay ends on exactly the picture that I studied.
