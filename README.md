# Roof Shade Planner

This is a full-screen terminal program for solar installers, who need to know what shade will cost a
customer. You lay out panels, chimneys, vents and trees on a plan of the roof, and move through the
hours and the seasons to watch the shadows. A side pane gives the share of clear-sky output that each
panel loses now, this month and over the year, and the worst panel is red. All the figures are estimates.

## Try it
Build the planner, and give it the name of a file to save the layout in.

    stet build
    tmp/main smith.json

If you name no file, it uses `roof-layout.json`. The file's folder has to exist. The planner works best
in a window of 80 × 24 or more, with 256 colors.

**Will that chimney cost much in December?**
1. The file is new, so the planner asks about the roof. Press Enter to accept the sample one.
2. Type `Wppp` to move the cursor up and lay a row of three panels.
3. Type `SAc` to put a chimney below the middle panel, and then `2` and Enter for its height. The status
   line says that it costs 36.7 kWh in December, and 479.9 kWh a year.
4. Press `k` to save the layout.
5. Press Tab twice to reach panel 2, and carry it clear with Space, `DDDDD` and Space. The pane shows that
   the yearly loss has fallen to 249.1 kWh, and what you've gained over the saved layout.

**Are optimizers worth selling?** Press `u` to put panel 2 back, and `g` for the wiring page. It
shows that the row loses 479.9 kWh a year by area, 1051.2 with optimizers and 2199.7 as one string.

**Are shade-tolerant panels worth it?** Press `i`, Tab twice, `2` and Enter for a Tolerance of 2.
The loss falls to 703.5 kWh with optimizers, and 1902.3 as one string. To leave without saving that,
press `q` and `y`.

## The keys
| Keys | What they do |
|-|-|
| ← → | Change the time by 15 minutes, or with Shift by an hour |
| ↑ ↓ | Change the date by a week, or with Shift by a day. Page Up and Page Down go by a month |
| `w` `a` `s` `d` | Move the cursor 25 cm, or in capitals 1 m. Tab and Shift-Tab jump between pieces |
| `p` | Place a panel. On a panel, it adds another to the right, on the same string |
| `c` `v` `t` | Place a chimney, a vent or a tree, and give its size. Trees go off the roof |
| Space | Pick up the piece under the cursor, or put it down. Esc puts it back. On a large roof, holding a key skips drawing some steps |
| `r` `e` `x` `u` | Turn a panel, edit an obstacle, delete a piece, undo |
| `o` | Change the latitude, or the roof's size, pitch, direction or eave height |
| `i` | Choose the wiring, the Minimum (the fewest panels that the inverter needs on a string) and the panels' Tolerance of shade |
| `1` to `9` | Put the panel under the cursor on that string |
| `g` | Switch to the wiring page and back. It gives each string's panels and shares, and compares the wirings |
| `k` | Save the layout. From then on, the pane compares yours with it |
| `R` | If `k` finds someone else's layout in the file, it asks first. Capital `R` replaces theirs, and Esc goes back and compares yours with it |
| `f` `b` | Flip between your layout and the saved one, or go back to the saved one |
| `q` | Quit |

## The model
- The plan shows the roof face on, with the ridge at the top, in cells of 25 cm. A cell is in shadow
  if a line from its center to the sun meets an obstacle. ☼ on the border shows where the sun is.
- Times are solar, so the sun is highest at 12:00. A year is every quarter hour of 365 days.
- The sky is always clear. Direct light follows Meinel's formula, and the sky adds up to a tenth as
  much. A shadow takes away only the direct light.
- A panel is 1 × 1.75 m and 400 W, and lies flush with the roof. Clouds and heat are left out.
- Chimneys and vents are upright blocks, measured level, so they take up more of a steeper roof.
  Width is along the eave, and depth is from front to back. A new one's Depth follows its Width until
  you type in Depth. One that was saved before there was a Depth keeps the shallow shape that it had,
  and `e` shows that depth, for you to correct.
- A tree is a trunk and a solid oval crown, in leaf all year.

### Wiring
A panel has four strips, each one cell wide, running its long way. A strip is shaded if more of its
seven cells are in shadow than the Tolerance, wherever they are and whatever shades them. That's 0
for an ordinary panel, and up to 3 for a shade-tolerant one. It applies to all the layout's panels,
and the wiring page shows it.

Each quarter hour, a panel either *bypasses*, so that a shaded strip makes nothing and each other a
quarter of the unshaded output, or is *dimmed*, and makes only what the sky's light gives. Every
figure follows the wiring, which the bottom line names.

- `area` leaves wiring and Tolerance out. A panel loses direct light in proportion to its shaded area.
- With `optimizers`, each panel runs whichever way makes more.
- With `strings`, a string with no shaded strip runs in full. Otherwise its panels all bypass, if it
  has at least 4 × Minimum unshaded strips and would really make at least as much that way, with each
  panel losing at least what `area` says. If not, they're all dimmed, even those in full sun.

A shadow that's within the Tolerance stops no strip, but it still blocks the sun. So at any instant
when its strips would cost a panel less than `area` does, it loses what `area` says.

## Limits
- A vent that's thinner than a cell casts a broken shadow, which can fall between the cells' centers.
  So its cost with wiring is understated.
- A strip is all or nothing, which is harsh at a Tolerance of 0.
- A real inverter wouldn't start on a string of fewer panels than Minimum. Here it runs, and is only
  marked `short`.
- Only carrying a piece catches up with a held key. Holding `f` on a large roof's wiring page still
  falls behind.

## What's proved, and what's only tested
What's proved holds for every layout, but no proof says that the planner can't crash or stall. The keys,
the forms and the screen are only tested, except where this says otherwise.

**The shadows fall where they should.** It's proved that a cell is in shadow just when the sun shines on
the roof and one of the obstacles shades it, and that no direct light counts when the sun is down or
behind the roof. Both take the geometry as given, and that's only tested. The sun's place and strength
are checked against an almanac and textbook formulas. The obstacles' shadows are checked against worked
examples and a slow model, in both hemispheres.

**The figures and the worst panel are those of the layout on show.** It's proved that a panel's loss adds
up what the model above gives for each quarter hour, with that layout's wiring and Tolerance, and from
the shadows that the plan paints. No loss, obstacle's cost, wiring total or picture is left over from
another layout. If any panel loses something, the plan marks the first that loses the most over the
year, and no other. What you then read is only tested: the kWh, the percentages, the pane's totals and
flag, the comparison with the saved layout, and the places, colors and labels on the plan. What an
unshaded panel makes, which way its strips run, and catching up with a held key are only tested too.

**The costs and the wirings compare sensibly.** These are proved:
- No panel loses more than it would make, and none loses anything if there are no obstacles. An
  obstacle's cost is the loss with it less the loss without it, and is never below zero.
- A panel loses at least as much with optimizers as by area, and at least as much on a string as with
  optimizers. With a Tolerance, the first holds only because a smaller loss is raised to what `area` says.
- A shadow that misses a panel's string costs that panel nothing.
- A higher Tolerance never makes a string as a whole lose more, or a panel that has an optimizer. One
  panel on a string can lose more, if it was dimmed and is now bypassed.

**The pieces fit on the roof.** It's proved that every panel is wholly on the roof and shares no cell with
another piece, and a file is checked for that as it's read. A change of roof keeps each piece's corner
and the sizes in its form, and is refused just when they wouldn't all fit. Converting between a level
depth and a length up the slope is only tested.

**Saved work is safe.** It's proved that the file is written only at `k` or `R`, and that what's written
can't read back as a different layout. `k` replaces only the layout that you opened or last saved. `R`
works only while the question is open, and replaces only the layout that the question is about. Either
may also replace a layout that's the same as yours. It's only tested that a saved layout opens again,
that an old file opens with the figures that it had, and that a damaged one is refused. It's also only
tested that the question holds off other keys, that two planners take turns, that a crash during a save
leaves the file whole, and that a failed save says why.

`stet prove` checks the proofs, and `stet test --scripts` runs the tests. The scripts in slow/ time the
largest roof, and are run by hand.
