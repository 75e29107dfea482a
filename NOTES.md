# Notes

## Open questions about the spec
None.

## Rules that must always hold
1. A shadow falls where the sun would really put it on my sloping roof, in either hemisphere. A chimney
   or a vent casts that of a block with the height, width and depth that I measured, at any pitch.
2. No direct light counts when the sun is down or behind the roof.
3. Whatever I've just changed, the figures that I see are those of the layout that I see, with its own
   wiring and Tolerance. They add up the very shadows that I can scrub through, and the panel that's
   flagged as worst is the one that loses the most over the year.
4. Shade never costs a panel more than it could make, and with no obstacles it costs nothing. No
   obstacle costs less than nothing.
5. At every instant and every Tolerance, a panel loses at least as much with optimizers as by area,
   and at least as much on a string as with optimizers.
6. Shade on one string never costs a panel on another anything, and a higher Tolerance never makes a
   string as a whole lose more.
7. Every panel lies wholly on the roof, and never on another panel, a chimney or a vent, whatever I
   change.
8. My saved layout changes only when I save, and it comes back as I saved it. No keys replace someone
   else's layout, at any speed, except my `R` to the question about that very layout.
9. A file from an older planner, with no depths, no wiring or no Tolerance, opens with the figures that
   it had.

## Other rules that a user would notice
### The roof and its pieces
- A file holds one roof face, which is a rectangle. Its sides are 1 to 50 m and its pitch is 0° to 89°.
- Numbers are rounded to two places. Minimum and Tolerance are typed as digits, so `2.0` is refused.
- A strip at the roof's right or top that's narrower than a cell isn't used. It counts as off the
  roof, so a tree can stand on it.
- The cursor, and so a tree, can go at least 50 m past each edge. Distances out from the eave and behind
  the ridge are level. Beside the roof, they follow its slope.
- A tree's crown is the top 70% of its height. It may overhang the roof, but isn't drawn there.
- Up the slope, a chimney or a vent measures its depth ÷ cos(pitch), to the nearest centimeter, and its
  shadow goes by that too. Each way it takes up whole cells, rounded up, from its lower left cell, and
  it stands in the middle of them. Its height is from its upper side.
- An edit changes a depth only if Depth is typed in. Backspace counts, and so does the same number.
- A chimney or a vent with no depth in the file is as long up the slope as it's wide. It keeps that
  length, even if it's saved or its width changes, until the pitch changes or Depth is typed in. The
  form shows its depth to the nearest centimeter, and as at least 0.01 m. That's the depth that it keeps
  at a new pitch, even if it's less than the 0.05 m that can be typed.
- A change of roof keeps each piece's lower left cell, height, width and depth. It's refused if that
  would leave a piece off the roof or on another piece, or a tree on the roof.
- Panels are numbered in the order they were placed, and deleting one renumbers those after it. A panel
  keeps its string when it's moved or turned.

### The figures
- If panels tie for worst, the lowest number is flagged. If none loses anything, none is.
- An obstacle's cost is what removing it would win back, so shade that it shares isn't counted.
- A string is marked `short` under any wiring.
- Energy is given to a tenth of a kWh, or in whole kWh from 10,000 up. An exact half may be rounded
  either way.
- The saved layout has its own roof and wiring, so the comparison includes any change to those.

### The screen and the keys
- The planner always opens at noon on 21 December.
- The whole roof is drawn dark when the sun is down or behind it. At night, a share shows as `-`.
- The cursor, a label or a piece that's held where it doesn't fit can hide a cell's shadow, which still
  counts.
- A roof that doesn't fit the screen scrolls with the cursor. So does a long list of panels.
- Under 33 columns, the pane asks for a wider window and shows no figures. The keys still work.
- A header or a status line that's too long for the window ends in `…`.
- A notice on the status line lasts until the next key other than `R`.
- The bottom line has the hints for the wiring's keys. Whether the wiring page is open isn't part of the
  layout, so it isn't saved or undone.
- However long a key is held while a piece is carried, the wait afterward is at most about a second plus
  two single steps, for Ctrl-C too. Every key counts, in order. While the planner catches up, the piece,
  the cursor, the time and the figures all stay as they last were. Once it's about a second behind, it
  draws no more until the key is let go.
- `q` asks before it drops unsaved changes. Ctrl-C and signals don't ask, and don't save.

### The file
- A file holds one saved layout, and `k` replaces it without asking if it's the one that I opened or last
  saved. Once a save has found another there, `k` asks about any layout until I've saved, even the one
  that I opened. In that question, only `R`, Esc and Ctrl-C do anything, and an `R` that's typed ahead
  counts. If `R` finds yet another layout, the question closes and mine is compared with that one.
  Neither key is refused if the file is gone, or holds just what I'm saving. Someone whose layout was
  replaced isn't told until their next `k`.
- `k` says why it doesn't save: a piece is carried, the saved layout is on show, the file isn't a valid
  layout, or the write failed. A reason comes before a path, so only the path is cut short at 80 columns.
- The planner won't start on a file that isn't a valid layout, and leaves it alone. If the file's folder
  isn't there, it names the folder, creates nothing and exits with 1.
- A file isn't valid if it lacks any of the roof's six figures, and the message at the start names one.
  Nor is it if its wiring lacks a scheme or a minimum, or has a Tolerance that the form would refuse. A
  panel with no string is on string 1, no wiring means `area` and 4, and no Tolerance means 0.
