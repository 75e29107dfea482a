# Roof Shade Planner

Lay out solar panels and obstacles on a roof, then move through hours and seasons to see the shadows
and what they cost. A side pane gives each panel's share of clear-sky output that's lost to shade:
now, this month and over the year. The worst panel is red. All the figures are estimates.

    stet build
    tmp/main smith.json

The file is where the layout is saved, and is `roof-layout.json` if you name none. If it isn't there
yet, the planner begins by asking about the roof, though its folder has to exist. It's best on 80 × 24
or more, with 256 colors.

**Will that chimney cost much in December?** Press Enter to accept the sample roof. Type `Wppp` for a
row of three panels, `SAc` for a chimney below the middle one, and `2` and Enter for its height. The
status line says that it costs 36.7 kWh in December. Now `k` saves the layout. Tab twice to panel 2,
carry it clear with Space, `DDDDD` and Space, and the pane shows what you gained.

**Are optimizers worth selling?** Press `u` to put panel 2 back, and `g` for the wiring page. It
shows that the row loses 479.9 kWh a year by area, 1051.2 with optimizers and 2199.7 as one string.

**Are shade-tolerant panels worth it?** Press `i`, Tab twice, `2` and Enter for a Tolerance of 2.
The loss falls to 703.5 kWh with optimizers, and 1902.3 as one string.

| Keys | What they do |
|-|-|
| ← → | Change the time by 15 minutes, or with Shift by an hour |
| ↑ ↓ | Change the date by a week, or with Shift by a day. Page Up and Page Down go by a month |
| `w` `a` `s` `d` | Move the cursor 25 cm, or in capitals 1 m. Tab and Shift-Tab jump between pieces |
| `p` | Place a panel. On a panel, it adds another to the right, on the same string |
| `c` `v` `t` | Place a chimney, a vent or a tree, and give its size. Trees go off the roof |
| Space | Pick up the piece under the cursor, or put it down. Esc puts it back. On a large roof, holding a key skips drawing some steps |
| `r` `e` `x` `u` | Turn a panel, edit an obstacle, delete a piece, undo |
| `o` | Change the latitude, or the roof's size, pitch, direction or eave height |
| `i` | Choose the wiring, the Minimum (the fewest panels that the inverter needs on a string) and the panels' Tolerance of shade |
| `1` to `9` | Put the panel under the cursor on that string |
| `g` | Switch to the wiring page and back. It gives each string's panels and shares, and compares the wirings |
| `k` | Save the layout. From then on, the pane compares yours with it |
| `R` | If `k` finds someone else's layout in the file, it asks first. Capital `R` replaces theirs, and Esc goes back and compares yours with it |
| `f` `b` | Flip between your layout and the saved one, or go back to the saved one |
| `q` | Quit |

## The model
- The plan shows the roof face on, with the ridge at the top, in cells of 25 cm. A cell is in shadow
  if a line from its center to the sun meets an obstacle. ☼ on the border shows where the sun is.
- Times are solar, so the sun is highest at 12:00. A year is every quarter hour of 365 days.
- The sky is always clear. Direct light follows Meinel's formula, and the sky adds up to a tenth as
  much. A shadow takes away only the direct light.
- A panel is 1 × 1.75 m and 400 W, and lies flush with the roof. Clouds and heat are left out.
- Chimneys and vents are upright blocks, measured level, so they take up more of a steeper roof.
  Width is along the eave, and depth is from front to back. A new one's Depth follows its Width until
  you type in Depth. One that was saved before there was a Depth keeps the shallow shape that it had,
  and `e` shows that depth, for you to correct.
- A tree is a trunk and a solid oval crown, in leaf all year.

### Wiring
A panel has four strips, each one cell wide, running its long way. A strip is shaded if more of its
seven cells are in shadow than the Tolerance, wherever they are and whatever shades them. That's 0
for an ordinary panel, and up to 3 for a shade-tolerant one. It applies to all the layout's panels,
and the wiring page shows it.

Each quarter hour, a panel either *bypasses*, so that a shaded strip makes nothing and each other a
quarter of the unshaded output, or is *dimmed*, and makes only what the sky's light gives. Every
figure follows the wiring, which the bottom line names.

- `area` leaves wiring and Tolerance out. A panel loses direct light in proportion to its shaded area.
- With `optimizers`, each panel runs whichever way makes more.
- With `strings`, a string with no shaded strip runs in full. Otherwise its panels all bypass, if it
  has at least 4 × Minimum unshaded strips and would really make at least as much that way, with each
  panel losing at least what `area` says. If not, they're all dimmed, even those in full sun.

A shadow that's within the Tolerance stops no strip, but it still blocks the sun. So at any instant
when its strips would cost a panel less than `area` does, it loses what `area` says.

This has its limits. A strip is all or nothing, which is harsh at a Tolerance of 0. And a real inverter
wouldn't start on a string of fewer panels than Minimum, which here runs and is only marked `short`.

## What's proved, and what's tested
What's proved holds for every layout, though no proof
says that the planner can't crash or stall.

The proofs stop short of what you type and read. Apart from what's listed below, the keys, the forms
and the screen are only tested. That includes turning a loss into kWh or a percentage, the totals, the
comparison with the saved layout, and each string's shares and `short`.

1. **Shadows.** Proved: a cell is in shadow just when the sun shines on the roof and one of the
   layout's obstacles shades it, however many there are. Only tested: all the geometry. That's the
   sun's place and strength, against an almanac and textbook formulas, and each obstacle's shape and
   shadow, against worked examples and a slow model, on roofs of any size in both hemispheres.
2. **No direct light.** Proved: none counts when the sun, as the program places it, is down or behind
   the roof. Only tested: the angle at which it meets the roof, and what an unshaded panel makes.
3. **Losses and the screen.** Proved: a panel's loss now, in a month or over the year adds up what the
   model above gives for each quarter hour. Neither that nor the wiring page's three yearly totals is
   ever left over from an earlier layout. The header, the plan and the pane work from the same instant
   and layout, and the plan from the same shadows as the losses. Only tested: that strips run the long
   way, and that each shadow is drawn in the right place and color.
4. **The worst panel.** Proved, for every wiring: the one that's picked loses the most over the year, is
   the first of any that tie, and there is one whenever any panel loses something. The plan marks that
   panel and no other. Only tested: that the mark comes out red, the `!`, and the pane's flag.
5. **Limits on a loss.** Proved: no panel loses more than it would make unshaded, and with no
   obstacles none loses anything.
6. **Placement.** Proved: every panel is wholly on the roof, and shares no cell with another piece.
   A change to one piece leaves the rest alone. A chimney or a vent takes up just enough cells for its
   width and its length up the slope. A change of roof keeps each piece's corner, height, width and
   level depth, and is refused just when they wouldn't all fit. A file's pieces are checked as it's
   read. Only tested: converting between a level depth and a length up the slope.
7. **Saving.** Proved: the file is written only at `k` or `R`, and the saved text can't read back as a
   different layout. `k` replaces only the layout that you opened or last saved, or one that's the same
   as yours. What it finds in the file never becomes yours to replace with a later `k`. `R` saves only
   while the question is open, and replaces only the layout that the last save found, or one that's the
   same as yours. Only tested: that the question is drawn and holds off other keys, that your layout
   reaches the file that you opened and opens again, that two planners take turns, that a crash during a
   save leaves the file whole, that a failed save says why, and that a missing folder or a file with a
   figure missing is refused.
8. **Old layouts.** Proved: a new height or width alone leaves a chimney's or a vent's depth as it is.
   Only tested: that an old file opens with exactly the losses that it had.
9. **The order of the wirings.** Proved: at any instant and any Tolerance, a panel loses at least as
   much with optimizers as by area, and at least as much on a string as with optimizers. Above a
   Tolerance of 0, the first holds only because a smaller loss is raised to what `area` says.
10. **Separate strings.** Proved: a panel's loss doesn't depend on the panels of other strings, or on
    any shadow that misses its own string.
11. **No Tolerance.** Proved: with a Tolerance of 0, any shaded cell stops its strip, and no loss has
    to be raised to what `area` says. With `area`, Tolerance makes no difference. Only tested: that the
    figures match those from before there was a Tolerance, and that a file with none opens with 0.
12. **The Tolerance on show.** Proved: the losses of item 3, and an obstacle's cost, go by the Tolerance
    of the layout on show. With optimizers, a higher one never costs a panel more. (On a string it can,
    when a panel that was dimmed is now bypassed.)
13. **Costs.** Proved: every obstacle has a cost, which is the loss with it less the loss without it,
    and that's never below zero, in any month or over the year. At no instant does a higher Tolerance
    make a string as a whole lose more, under any wiring.
14. **What's on show.** Proved, beside items 3 and 4: a picture of the plan that's reused is just what
    painting it again would give. While a piece is carried, a move or a turn changes nothing until the
    planner catches up, which works out one layout's figures however many are waiting. Only tested:
    that keys which come at once do what they do one by one, and how long the wait is
    (slow/held_key.py).
