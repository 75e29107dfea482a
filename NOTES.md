# Notes

## Open questions about the spec
None.

## Rules that must always hold
1. A shadow falls where the sun would really put it on my sloping roof, in either hemisphere. A chimney
   or a vent casts that of a block with the height, width and depth that I measured, at any pitch.
2. No direct light counts when the sun is down or behind the roof.
3. A panel's loss over the year adds up the very shadows that I can scrub through on the screen.
4. The panel flagged as worst is the one that loses the most over the year, in the layout I see,
   whatever its wiring and whatever I've just changed.
5. Shade never costs a panel more than it could make, and with no obstacles it costs nothing.
6. Every panel lies wholly on the roof, and never on another panel, a chimney or a vent, whatever I
   change.
7. My saved layout changes only when I save, and it comes back as I saved it. Nobody's save
   replaces a layout that they don't know is there. No keys replace someone else's layout, at any
   speed, except my `R` to the question about that very layout.
8. A layout that I saved before chimneys had a depth, or before there was wiring, opens with the
   figures that it had.
9. At every instant and every Tolerance, a panel loses at least as much with optimizers as by area,
   and at least as much on a string as with optimizers.
10. Shade on one string never costs a panel on another anything.
11. With a Tolerance of 0, every figure is what it was before there was a Tolerance.
12. Whatever I've just changed, the figures are those for the Tolerance of the layout on show.
13. No obstacle costs less than nothing, and a higher Tolerance never makes a string as a whole lose
    more.
14. The figures and the worst flag that I see are those of the layout that I see.

## Other rules that a user would notice
- A file holds one roof face, which is a rectangle. Its sides are 1 to 50 m and its pitch is 0° to 89°.
  Numbers are rounded to two places.
- A strip at the roof's right or top that's narrower than a cell isn't used. It counts as off the
  roof, so a tree can stand on it.
- The cursor, and so a tree, can go at least 50 m past each edge. Distances out from the eave and behind
  the ridge are level. Beside the roof, they follow its slope.
- Up the slope, a chimney or a vent measures its depth ÷ cos(pitch), to the nearest centimeter, and its
  shadow goes by that too. Each way it takes up whole cells, rounded up, from its lower left cell, and
  it stands in the middle of them. Its height is from its upper side. One that's thinner than a cell
  casts a broken shadow.
- One that has no depth in the file is from an older planner, and is as long up the slope as it's wide.
  It keeps that length, even if it's saved or its width changes, until the pitch changes or Depth is
  typed in. The form shows its depth to the nearest centimeter, and as at least 0.01 m. That's the depth
  that it keeps at a new pitch, even if it's less than the 0.05 m that can be typed.
- An edit changes a depth only if Depth is typed in. Backspace counts, and so does the same number.
- At a new pitch, a chimney or a vent keeps its lower left cell, its height, its width and its depth.
  If that would put it off the roof or on another piece, the change is refused.
- A tree's crown is the top 70% of its height. It may overhang the roof, but isn't drawn there.
- A change of roof size that would leave a piece off the roof, or a tree on it, is refused.
- Panels are numbered in the order they were placed, and deleting one renumbers those after it.
- If panels tie for worst, the lowest number is flagged. If none loses anything, none is.
- An obstacle's cost is what removing it would win back, so shade that it shares isn't counted.
- Minimum and Tolerance are typed as digits, and aren't rounded like other numbers, so `2.0` is refused.
- A panel keeps its string when it's moved or turned. A string is marked `short` under any wiring.
- The bottom line of the screen names the wiring, and has the hints for its keys.
- Whether the wiring page is open isn't part of the layout, so it isn't saved or undone.
- Energy is given to a tenth of a kWh, or in whole kWh from 10,000 up. An exact half may be rounded
  either way.
- The saved layout has its own roof and wiring, so the comparison includes any change to those.
- The whole roof is drawn dark when the sun is down or behind it. At night, a share shows as `-`.
- The cursor, a label or a piece that's held where it doesn't fit can hide a cell's shadow, which still
  counts.
- A roof that doesn't fit the screen scrolls with the cursor. So does a long list of panels.
- Under 33 columns, the pane asks for a wider window and shows no figures. The keys still work.
- A header or a status line that's too long for the window ends in `…`.
- The planner always opens at noon on 21 December.
- There's one saved layout to a file. `k` replaces it without asking if it's the one that I opened or
  last saved. Once a save has found another there, `k` asks about any layout until I've saved, even the
  one that I opened. Neither `k` nor `R` is refused if the file is gone, or holds just what I'm saving.
- In that question, only `R`, Esc and Ctrl-C do anything. An `R` that's typed ahead counts. If it finds
  yet another layout, the question closes and mine is compared with that one.
- Someone whose layout was replaced isn't told until their next `k`.
- A notice on the status line lasts until the next key other than `R`.
- However long a key is held while a piece is carried, the wait afterward is at most about a second plus
  two single steps, for Ctrl-C too. Every key counts, in order. While the planner catches up it skips
  drawing steps, so the piece, the cursor, the time and the figures all stay as they last were. Once
  it's about a second behind, it draws no more until the key is let go.
- `k` doesn't save while a piece is carried or the saved layout is on show, and says so.
- `q` asks before it drops unsaved changes. Ctrl-C and signals don't ask, and don't save.
- If the file's folder isn't there, the planner names it, creates nothing and exits with 1. A save that
  fails gives its reason before the path, so only the path can be cut short at 80 columns.
- A file that doesn't hold a valid layout stops the planner from starting or saving, and is left alone.
  One that lacks any of the roof's six figures isn't valid, and the message at the start names one.
- In a file, a panel with no string is on string 1, and a layout with no wiring has `area` and 4. A
  wiring that lacks its scheme or its minimum isn't valid. With no Tolerance, it has 0, and with one
  that the form would refuse, it isn't valid.
