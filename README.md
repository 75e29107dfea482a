# Roof Shade Planner

Lay out solar panels and obstacles on a roof, then move through hours and seasons to see the shadows
and what they cost. A side pane gives each panel's share of clear-sky output that's lost to shade:
now, this month and over the year. The worst panel is red. All the figures are estimates.

    stet build
    tmp/main smith.json

The file is where the layout is saved, and is `roof-layout.json` if you name none. If it isn't there
yet, the planner begins by asking about the roof. It's best on 80 × 24 or more, with 256 colors.

**Will that chimney cost much in December?** Press Enter to accept the sample roof. Type `Wppp` for a
row of three panels, `SAc` for a chimney below the middle one, and `2` and Enter for its height. The
status line says that it costs 34.6 kWh in December. Now `k` saves the layout. Tab twice to panel 2,
carry it clear with Space, `DDDDD` and Space, and the pane shows what you gained.

| Keys | What they do |
|-|-|
| ← → | Change the time by 15 minutes, or with Shift by an hour |
| ↑ ↓ | Change the date by a week, or with Shift by a day. Page Up and Page Down go by a month |
| `w` `a` `s` `d` | Move the cursor 25 cm, or in capitals 1 m. Tab and Shift-Tab jump between pieces |
| `p` | Place a panel. On a panel, it adds another to the right |
| `c` `v` `t` | Place a chimney, a vent or a tree, and give its height and width. Trees go off the roof |
| Space | Pick up the piece under the cursor, or put it down. Esc puts it back |
| `r` `e` `x` `u` | Turn a panel, edit an obstacle, delete a piece, undo |
| `o` | Change the latitude, or the roof's size, pitch, direction or eave height |
| `k` | Save the layout. From then on, the pane compares yours with it |
| `f` `b` | Flip between your layout and the saved one, or go back to the saved one |
| `q` | Quit |

## The model
- The plan shows the roof face on, with the ridge at the top, in cells of 25 cm. A cell is in shadow
  if a line from its center to the sun meets an obstacle. ☼ on the border shows where the sun is.
- Times are solar, so the sun is highest at 12:00. A year is every quarter hour of 365 days.
- The sky is always clear. Direct light follows Meinel's formula, and the sky adds up to a tenth as
  much. A shadow takes away only the direct light, so a fully shaded panel loses less than 100%.
- A panel is 1 × 1.75 m and 400 W, and lies flush with the roof. It loses in proportion to its shaded
  area. Clouds, heat and wiring are left out, and real wiring can make a small shadow cost more.
- Chimneys and vents are upright blocks. A tree is a trunk and a solid oval crown, in leaf all year.

## What's proved, and what's tested
Proved, for every layout:
- No direct light counts when the sun, as the program places it, is down or behind the roof.
- A panel's loss for a month or the year is the sum, over each of its quarter hours, of the direct
  light on the panel's shaded cells. Those figures are never left over from an earlier layout.
- The panel that's picked as worst loses at least as much over the year as any other, and one is
  picked whenever any loses something.
- No panel loses more than it would make unshaded, and with no obstacles none loses anything.
- Every panel is wholly on the roof, and shares no cell with another piece. A file is checked for
  this as it's read.

Only tested:
- Where the sun is and how strong, against known positions and a textbook formula.
- Where shadows fall, against worked examples and a separate slow model, in both hemispheres.
- That the screen draws the shadows that are counted, and flags the panel that was picked. One test
  reads a whole year of shadows back from the drawn colors, and gets the same losses exactly.
- The keys, the forms, the printed figures, an obstacle's cost and the comparison.
- That a saved layout comes back unchanged, and survives a crash during a save.
