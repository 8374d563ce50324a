# Reviews
Bugs 1 to 4 below have been fixed, and the questions for the owner are settled in NOTES.md.

## 2027-01-08, at 9f80104
Keys are typed in the built program, at 80 by 24 unless another size is given.

### What I tried
- Played cases in a terminal: the filter with the gauge, pins, the question, the briefing, the replay and the next case; keys pressed twice; pins changed and removed; 60 columns; bad arguments, the largest case number and no terminal.
- Sent 21,600 random keys over 24 runs, with resizes from 1 by 1 to 500 by 140, some with no colors. Nothing panicked or hung.
- Dealt cases 1 to 4,000 of each level, and checked every frame of each replay for another boat's spill. That found bug 2. In every case the deal took under 0.4 s, the first crest listed at the home was the culprit's, some age on the ring won, and the replay began before the burst. No fixed age or speed on the ring won more than 39% of a level, and picking from the look-alike boats found the culprit 17% of the time at most.
- Compared each drawn cell with the gauge's crests for it, at all six zooms around the home in 40 calm cases. That measured bug 1.

### Bugs
**1. Close up, a cell that shows a tall crest reads "calm water", and `r` and `p` are refused there.**
- Input: `tmp/main 6`, Space, then `+++++KKllll`. The cursor's cell is solid crest: `⣿⣿⣿⣿[⣿]`. Then `r`.
- Right answer: a crest of about 56 cm →, as the gauge reads two cells to the left in the same band, and a ring on it. NOTES.md says that the gauge, `r` and `p` go by what the cursor's cell shows, and take the crests that pass through it.
- What it did: "11 m from home: calm water", and "The ring needs a crest under the cursor." Likewise `tmp/main 7`, Space, `+++++Kllllllp` has the cursor on the culprit's 31 cm crest, and says "There's no crest here to pin."
- How often: of the cells that show a crest of 20 cm or more, those with no reading at all are 1% at ×1, 3% at ×4, 11% at ×8, 37% at ×16 and 62% at ×32. These are the crests that the briefing says to zoom in on and follow.

**2. In one replay, an innocent boat's wave spills the soup first.** It's slight: one frame, in the only such case of the 12,000.
- Input: `tmp/main 1945 --level busy`, Space, `glllb++x`, Enter, `y`, then `>` 14 times and `<,,g++++t`. The line reads "7.0 s earlier".
- Right answer: no other boat's crest of 20 cm is within 3.5 m of the middle of the home. NOTES.md says "No other boat's wave spills the soup earlier in the replay."
- What it did: the tip of Moorhen's crest is at the deck, northeast of the ⌂, and by the game's own measure it's 20.5 cm within those 3.5 m. The culprit is Heron, whose wave hasn't arrived yet.

### For the owner to decide
- **Should `b` and `o` work from the home's cell?** In `tmp/main 17`, Space and `b` say "You suspect Lady Jane", a boat 43 m away in the next row, and `o` rules it out. The cell shows the home and the gauge names no boat, though NOTES.md says that these keys go by what the cell shows. Elsewhere the gauge names the nearby boat that `b` would take. This happens on the opening screen in 7% of calm cases and 18% of regatta's.
- **Should the scale and the ring's speed survive at 60 columns?** NOTES.md accepts a gauge that's cut short, but these are cut too. At 60 by 24, `tmp/main 54321 --level regatta` labels its scale "20…" both at ×1, where it's 200 m, and at ×8, where it's 20 m. At ×16 and ×32 the bar has no length. The ring's line loses its answer: Space and `r<<<<<<<<,` in case 7 give "If the crest is 41 s old, it came 62 m, from a boat doing …".

## 2027-01-08, at 911723e
The code is the same as in the review above, so its bugs are still open, and the numbers here go on from them. This review looked where that one didn't. Keys are again typed in the built program at 80 by 24.

### What I tried
- The edges: the cursor after it has touched the top, bottom or left of the picture, on four sizes of screen, and every drawn cell of the whole lake at ×1 against the gauge, in cases 1 to 300 of each level. That found both bugs.
- Cases 1 to 3,000 of each level. The culprit's wave never spills the soup earlier in the replay, other than in the last 4 s as it arrives. No other boat's tall crest is drawn on the deck from ×4 to ×32. The ring wins at the wave's true age, and its center is never in a cell of land. The home never hides the culprit.
- A whole case with 256 colors, with 16 and with none. No crest, boat or mark has the color of its background.
- Ctrl-C, Ctrl-Z and `fg`, SIGTERM, SIGHUP, pasted text, function keys, Shift with an arrow, `?` during the replay, and a resize between two presses of `p`. Nothing went wrong.
- Speed, on regatta. A key takes 2 to 25 ms, on screens up to 320 by 90. The replay keeps to about five times life speed up to 200 by 50, even with a key held down. At 320 by 90 and ×32, a held key all but stalls it.

### Bugs
Both are slight, and neither makes a case unwinnable.

**3. Once the cursor has touched the top or bottom of the picture, it can stick on one row and jump over another.**
- Input: `tmp/main 7`, Space, `KKK+`, then `j` ten times, and `k`.
- Right answer: each `j` or `k` moves the cursor by one row, as it does if the edge hasn't been touched.
- What it did: the second `j` leaves the cursor where it is, though the gauge goes from "378 m from home" to "360 m". The tenth goes from the picture's row 9 to row 11, and `k` goes back to 9. So neither key can put the cursor on row 10, which is open water with crests in it. `g` ends this, until the edge is touched again.
- How often: it depends on the screen and the zoom, and not on the case. I also saw it stick at ×4, and at 100 by 30, but not at 120 by 40.

**4. At the shore, a crest is drawn where it has already ended, and its cell reads "calm water".** Unlike bug 1, this is at ×1 and happens to thin crests.
- Input: `tmp/main 9`, Space, `LLLLLKk`. The cursor's cell shows a solid crest of 2.3 cm, `[⠉]`. Then `r`, and `p`.
- Right answer: the picture and the gauge agree. NOTES.md says that crests end at the shore, and that the gauge, `r` and `p` go by what the cursor's cell shows. By the game's own shoreline this piece of crest is on land, so either it isn't drawn, or it can be read.
- What it did: "482 m from home: calm water", "The ring needs a crest under the cursor." and "There's no crest here to pin."
- How often: on the opening screen, there's such a cell with a crest under 15 cm in 40% of calm cases, 51% of busy and 63% of regatta. The trail keeps clear of the shore, so it isn't affected.

### For the owner to decide
- **Should the suspect's `»` and `«` give way to the home, as the cursor's brackets do?** In `tmp/main 132`, Space and `lbJ` turn `⌂↑` into `»↑«`. The ⌂ is then nowhere on the screen until you zoom in, name another boat, rule this one out or press `t`. It takes a boat in the cell beside the home, which 13 of 900 cases have at ×1.
