# Whose Wake Was That

A detective game for the terminal. A wave has just rocked your floating home and spilled the soup. You have one aerial picture of the lake, taken at that moment, in which dozens of boats are behaving perfectly. Read their wakes to name the boat that did it, and the place where it sped. Then watch the replay.

    stet build
    tmp/main                     # a random case
    tmp/main 5 --level regatta   # a case by its number. The levels are calm, busy and regatta

It needs a font with braille patterns, and looks best on a screen of 80 by 24 or more, in full color.

## How to play
A boat trails two crests, which spread at 1.5 m/s and fade. A turn bends them, and a burst of speed leaves a tall white stretch in both. Several boats have sped, but only one's tall crest is at your home.

- **Who?** Zoom in on your home, and follow its tall crest through the other wakes to the boat at its tip. The line under the picture gives the height and direction of each crest at the cursor, which tells crossing ones apart.
- **Where?** Put the ring on that crest, and wind it back until it just touches the same wake's other tall crest. Its center is where the boat was.

| Key | What it does |
|-|-|
| arrows or `h` `j` `k` `l` | Move, and further with Shift |
| `+` `-` | Zoom |
| `g` | Go back to your home |
| `r` | Put the ring on a crest, or take it off |
| `,` `.` and `<` `>` | Wind the ring, or the replay, by 1 or 5 seconds |
| `b`, `x` | Name the boat at the cursor, and mark where it sped |
| Enter | Accuse. You get one try |
| `t` | Show the bare water, with no names or marks |
| Space, `n` | After the verdict, play or pause the replay, and go to the next case |
| `?`, `q` | Help, and quit |

## How sure it is
**Proved:**
- The verdict is a win if and only if you chose the culprit and marked a place within 15 m of where it was over the speed limit. The verdict on a case never changes. Measuring that distance, and putting the verdict into words, are only tested.
- Until the verdict, the game stays at the moment of the picture. The replay is of the same lake, and left to play, it goes a step at a time and stops on that same moment.
- A boat that keeps to the limit never makes a ripple that's tall enough to spill the soup.

**Checked on every case before it's dealt,** with a proof that no case skips the check: exactly one boat's wave at the home is tall enough, no boat is speeding in the picture, and the trail from the home is solid, smooth and not merged with another wake. The code that measures those waves and trails is only tested.

**Only tested:**
- Crests lie where the ripples from a boat's earlier positions meet, and the dots on the screen are those crests.
- The replay's last frame, with the marks hidden, is the picture cell for cell.
- A scripted detective that has only the player's instruments solves the cases that it's given.
- The dealer finds a fair lake, in which boats keep clear of each other and the shore.
- The keys, the screen and the text on it.
