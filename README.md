# Roof Shade Planner

Lay out solar panels and obstacles on a roof, then move through hours and seasons to see the shadows
and what they cost. A side pane gives each panel's share of clear-sky output that's lost to shade:
now, this month and over the year. The worst panel is red. All the figures are estimates.

    stet build
    tmp/main smith.json

The file is where the layout is saved, and is `roof-layout.json` if you name none. If it isn't there
yet, the planner begins by asking about the roof. It's best on 80 × 24 or more, with 256 colors.

**Will that chimney cost much in December?** Press Enter to accept the sample roof. Type `Wppp` for a
row of three panels, `SAc` for a chimney below the middle one, and `2` and Enter for its height. The
status line says that it costs 36.7 kWh in December. Now `k` saves the layout. Tab twice to panel 2,
carry it clear with Space, `DDDDD` and Space, and the pane shows what you gained.

**Are optimizers worth selling?** Press `u` to put panel 2 back, and `g` for the wiring page. It
shows that the row loses 479.9 kWh a year by area, 1051.2 with optimizers and 2199.7 as one string.

**Are shade-tolerant panels worth it?** Press `i`, Tab twice, `2` and Enter for a Tolerance of 2.
The loss falls to 703.5 kWh with optimizers, and 1902.3 as one string.

| Keys | What they do |
|-|-|
| ← → | Change the time by 15 minutes, or with Shift by an hour |
| ↑ ↓ | Change the date by a week, or with Shift by a day. Page Up and Page Down go by a month |
| `w` `a` `s` `d` | Move the cursor 25 cm, or in capitals 1 m. Tab and Shift-Tab jump between pieces |
| `p` | Place a panel. On a panel, it adds another to the right, on the same string |
| `c` `v` `t` | Place a chimney, a vent or a tree, and give its size. Trees go off the roof |
| Space | Pick up the piece under the cursor, or put it down. Esc puts it back |
| `r` `e` `x` `u` | Turn a panel, edit an obstacle, delete a piece, undo |
| `o` | Change the latitude, or the roof's size, pitch, direction or eave height |
| `i` | Choose the wiring, the Minimum (the fewest panels that the inverter needs on a string) and the panels' Tolerance of shade |
| `1` to `9` | Put the panel under the cursor on that string |
| `g` | Switch to the wiring page and back. It gives each string's panels and shares, and compares the wirings |
| `k` | Save the layout. From then on, the pane compares yours with it |
| `f` `b` | Flip between your layout and the saved one, or go back to the saved one |
| `q` | Quit |

## The model
- The plan shows the roof face on, with the ridge at the top, in cells of 25 cm. A cell is in shadow
  if a line from its center to the sun meets an obstacle. ☼ on the border shows where the sun is.
- Times are solar, so the sun is highest at 12:00. A year is every quarter hour of 365 days.
- The sky is always clear. Direct light follows Meinel's formula, and the sky adds up to a tenth as
  much. A shadow takes away only the direct light.
- A panel is 1 × 1.75 m and 400 W, and lies flush with the roof. Clouds and heat are left out.
- Chimneys and vents are upright blocks, measured level, so they take up more of a steeper roof.
  Width is along the eave, and depth is from front to back. A new one's Depth follows its Width until
  you type in Depth. One that was saved before there was a Depth keeps the shallow shape that it had,
  and `e` shows that depth, for you to correct.
- A tree is a trunk and a solid oval crown, in leaf all year.

### Wiring
A panel has four strips, each one cell wide, running its long way. A strip is shaded if more of its
seven cells are in shadow than the Tolerance, wherever they are and whatever shades them. That's 0
for an ordinary panel, and up to 3 for a shade-tolerant one. It applies to all the layout's panels,
and the wiring page shows it.

Each quarter hour, a panel either *bypasses*, so that a shaded strip makes nothing and each other a
quarter of the unshaded output, or is *dimmed*, and makes only what the sky's light gives. Every
figure follows the wiring, which the bottom line names.

- `area` leaves wiring and Tolerance out. A panel loses direct light in proportion to its shaded area.
- With `optimizers`, each panel runs whichever way makes more.
- With `strings`, a string with no shaded strip runs in full. Otherwise its panels all bypass, if it
  has at least 4 × Minimum unshaded strips and would make at least as much that way. If not, they're
  all dimmed, even those in full sun.

A shadow that's within the Tolerance stops no strip, but it still blocks the sun. So at any instant
when its strips would cost a panel less than `area` does, it loses what `area` says.

This has its limits. A strip is all or nothing, which is harsh at a Tolerance of 0. And a real inverter
wouldn't start on a string of fewer panels than Minimum, which here runs and is only marked `short`.

## What's proved, and what's tested
The numbers are those of the rules in NOTES.md. A proof covers every layout, and every call that
returns. Each rule is proved up to a point, and tested from there on.

1. **Shadows.** Proved: a cell is in shadow just when the sun shines on the roof and one of the
   layout's obstacles shades it, however many there are. Only tested: all the geometry. That's the
   sun's place and strength, against an almanac and textbook formulas, and each obstacle's shape and
   shadow, against worked examples and a slow model, on roofs of any size in both hemispheres.
2. **No direct light.** Proved: none counts when the sun, as the program places it, is down or behind
   the roof. Only tested: the angle at which it meets the roof, and what an unshaded panel makes.
3. **Losses and the screen.** Proved: a panel's loss now, in a month or over the year is the sum,
   over its quarter hours, of what the model above makes of its string's shaded cells, and is never
   left over from an earlier layout or wiring. Nor are the three yearly totals that are worked out for
   the wiring page. Only tested: that strips run the long way, and all that the page prints, including
   each string's shares and `short`. Proved of the screen: the header, the plan and the pane are given
   the same instant and layout. A pixel of roof or panel counts as dark by those same shadows, and the
   pane's three columns take the sums for that instant, its month and the year. Only tested: which cell
   a pixel shows, its color, and how figures are printed. The tests press keys and read all of that
   back from the screen, at several sizes. By area, one adds up every frame of a month that way, and
   another a year of plans painted directly.
4. **The worst panel.** Proved, for every wiring: the one that's picked loses the most over the year, is
   the first of any that tie, and there is one whenever any panel loses something. The plan marks just
   its pixels as the worst, apart from a chosen panel's rim and a piece that's held over it. Only
   tested: that those come out red, the `!`, and the pane's flag.
5. **Limits on a loss.** Proved: no panel loses more than it would make unshaded, and with no
   obstacles none loses anything. The printed shares are only tested.
6. **Placement.** Proved: every panel is wholly on the roof, and shares no cell with another piece.
   A change to one piece leaves the rest alone. A chimney or a vent takes up just enough cells for its
   width and its length up the slope. A change of roof keeps each piece's corner, height, width and
   level depth, and is refused just when they wouldn't all fit. Checked at run time: a file, as it's
   read. Only tested: working out that length from a depth, and an old chimney's depth from its
   length, and which piece a key changes.
7. **Saving.** Proved: the file is written only at `k`, which hands over the layout that's being
   edited. A save replaces only the layout that yours is compared with, or one that's the same as
   yours. Only a save changes which layout that is: to yours if it succeeds, or to someone else's that
   it finds in the file. The saved text can't read back as a different layout. Only tested: the line
   that passes the layouts from the key to the save (`write_layout`), that the file is the one that was
   opened, that it's accepted when it's read, that two planners take turns, and that a crash during a
   save leaves it whole. That a file with a figure missing is refused is only tested too.
8. **Old layouts.** Proved: a new height or width alone leaves a chimney's or a vent's depth as it is.
   Only tested: that an old file opens with the same losses, exactly, at five pitches.
9. **The order of the wirings.** Proved: at any instant and any Tolerance, a panel loses at least as
   much with optimizers as by area, and at least as much on a string as with optimizers.
10. **Separate strings.** Proved: in the same light, shadows that differ only off a string's panels
    cost each of them just the same. Nor do the panels on other strings make any difference.
11. **No Tolerance.** Proved: with a Tolerance of 0, or with `area`, a panel's loss at any instant is
    that of the model in which any shaded cell stops a strip. Only tested: that a file with no
    Tolerance opens with 0.
12. **The Tolerance on show.** Proved: the sums of rule 3, and an obstacle's cost, go by the Tolerance
    of the layout on show. With optimizers, a higher one never costs a panel more. (On a string it can,
    when a panel that was dimmed is now bypassed.) Only tested: the form, undoing a change of
    Tolerance, and the number on the wiring page.

Every obstacle is proved to have a cost, which is the loss with it less the loss without it. What the
other keys do, the forms, the compass, the comparison's figures and narrow windows are only tested.
