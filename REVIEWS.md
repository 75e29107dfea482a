# Reviews

## 2027-01-07, after Tolerance was added (1e04e5b)
One bug, in saving. None in the shadows or the losses.

### Bug: a hasty second `k` destroys someone else's layout before its warning can be read
**Input.** Save README.md's example, and open that file in two planners. In B, type Tab, `x` and `k`.
In A, type Tab and `2`, and then `k` twice, with the second pressed before the first is answered.

**Right answer.** B's layout stays in the file, and A is left with the warning. Rule 7 says "Nobody's
save replaces a layout that they don't know is there". NOTES.md lets a second `k` replace it, but this
one was pressed before there was any warning to answer.

**What it did.** A says "Saved.", and B's layout is gone. `u` in A doesn't bring it back, and `q` in B
quits without asking. The planner stands still after the first `k`, which invites the second.

| Layout | Between the two keys | The warning |
|-|-|-|
| README.md's example | Nothing: they arrive together, as over a slow link | Is never drawn |
| 120 panels, 5 stacks, 3 trees, `strings`, Tolerance 2 | 0.15 s | Comes after 0.35 s, and lasts 7 ms |
| 1,400 panels, 20 stacks, 10 trees, `area` | 1 s | Comes after 3.6 s, and lasts 70 ms |

### For the owner to decide
NOTES.md names each of these, so none is counted as a bug. The examples begin with Enter, for the
sample roof.

1. **A tolerant panel is quoted more loss than the ticket's words give.** This is NOTES.md's open
   question: a loss is raised to what `area` says. None of the ticket's cases shows it, but it's large
   over a year. The ticket's figures here are from the review's own model.

   | Layout, with Tolerance 3 | Wiring | Planner, kWh a year | By the ticket's words |
   |-|-|-|-|
   | README.md's example | `optimizers` | 568.2 | 441.2 |
   | The ticket's row of six | `strings` | 666.4 | 521.4 |
   | `Wppp`, `ssAdv` and Enter (a vent) | either | 35.3 | 0.0 |

   It can also make a string bypass when dimming would make more. The row of six, with a Minimum of 1,
   loses 50.0% at 17:30 on 3 March with Tolerance 0, and 51.2% with 1. That costs next to nothing.
2. **A thin vent's broken shadow matters more now that there's wiring.** The 25 cm grid was settled
   while loss was still by area. Type `Wppp`, `ssAdv`, Tab, `.1`, Enter, `is` and Enter. On 21 December
   the string loses 88.0% at 10:15, nothing from 10:30 to 11:15, and 89.3% at 11:30. The pipe's shadow
   is on a panel throughout, but falls between cells' centers, so its cost is understated.
3. **Someone whose save was replaced can quit without being told.** After A replaces B's layout, even
   on purpose, `q` in B doesn't ask, though B then holds the only copy.

### What was tried
All of it was on the built program, through a terminal.
- 240 random layouts against a separately written model, in both hemispheres, at pitches from 0° to 89°,
  with every wiring and Tolerance. The shares now and over the year, the worst panel and the three yearly
  totals agreed in 239. The other, a flat roof at the pole, was 0.3 kWh apart. That's probably rays that
  exactly graze a vent's corner, and wasn't followed up.
- 60 sessions of 350 random keys, in windows from 1 × 1 up. None crashed, and each that was saved
  opened again with the same yearly figures.
- The ticket's cases 3 and 5 to 7, README.md's examples, and odd answers in the forms.
- Files that were cut short, doubled, mistyped or missing each field in turn. Files that were deleted or
  replaced while open, or reached through links. Two planners saving at once.
- The largest roof, where most edits take 4 to 14 s. Carrying a panel among a dozen on strings takes
  25 ms a key with Tolerance 2, and 42 ms with the wiring page open (19 and 35 with Tolerance 0).

## 2027-01-07, a second look at the same code (87a9dc2)
Two bugs, one in saving and one in speed. None in the drawn shadows, in old files or in undo.

### Bug 1: `k` then `q` hides the warning, and the planner then says to press the key that destroys someone else's layout
This is akin to the bug above, but here the second `k` isn't hasty. It's what the screen asks for.

**Input.** Save README.md's example, and open that file in two planners. In B, type Tab, `x` and `k`.
In A, type Tab and `2`, and then `kq`, to save and quit. A says "This layout has changes that aren't
saved. To keep them, go back and press k." Do so, at leisure: Esc, and `k`.

**Right answer.** B's layout stays in the file until A's user has been told that it's there (rule 7).

**What it did.** A says "Saved.", and B's layout is gone. Neither the question nor the screen after Esc
mentions another layout. If `kq` arrive together, the warning is never drawn. With 0.15 s between them,
it lasts 0.15 s, or under 10 ms on a roof of 120 panels. An arrow key in place of `q` wipes it too.

### Bug 2: holding a key while carrying a tree freezes a large layout for up to minutes
**Input.** Open the roof that test/largest.py writes, with each vent 0.25 m deep. Press Shift-Tab and
Space to pick up the last tree, and hold `a` for under two seconds (50 keys, at 30 a second).

**Right answer.** The figures for where the tree ends up, within a few seconds of letting go. The file
with the tree in that place opens in 2.4 s.

**What it did.** It drew one step, and then nothing until two minutes had passed. Ctrl-C waits as well:
after 30 such keys it took 92 s. The review above timed single edits, and not a key that's held.

| Layout | Caught up after |
|-|-|
| 1,400 panels, 20 vents, 10 trees, `area` | 121 s, with no frame from 3 s on |
| 120 panels, 5 chimneys, 3 trees, `strings`, Tolerance 2 | 11 s |
| The same, with the wiring page open | 32 s, with one frame on the way after the first |

A dozen panels with a chimney and a tree keep up. So does scrubbing, on all of these roofs.

### For the owner to decide
1. **With a Tolerance, an obstacle can cost less than nothing.** In this file, Tab says that the vent
   "costs an estimated -0.4 kWh in Dec", and deleting it lowers December's output from 36.5 to 36.1.
   NOTES.md allows it, since a string chooses how to run before its loss is raised to what `area` says,
   so it belongs with the open question. It's rare: one of about 3,400 obstacles that were tried.

       {"site":{"latitude":-2,"width":4.96,"length":5.73,"pitch":54,"facing":0,"eave_height":5},"wiring":{"scheme":"strings","minimum":1,"tolerance":2},"pieces":[{"at":{"x":2,"y":15},"shape":{"obstacle":{"kind":"vent","height":0.82,"width":0.52}}},{"at":{"x":13,"y":3},"shape":{"panel":"portrait"}},{"at":{"x":11,"y":15},"shape":{"panel":"landscape"}},{"at":{"x":5,"y":10},"shape":{"panel":"landscape"}},{"at":{"x":6,"y":14},"shape":{"obstacle":{"kind":"vent","height":1.6,"width":0.24,"depth":{"level":0.83}}}},{"at":{"x":3,"y":5},"shape":{"panel":"landscape"}},{"at":{"x":19,"y":8},"shape":{"obstacle":{"kind":"tree","height":11,"width":5}}}]}

2. **A mistyped folder isn't noticed until `k`, and a long path then hides the reason.** Start the
   planner on `customers/2027/january/smith-12-acacia-avenue/south-facing-roof.json`, with no such folder.
   It begins a new layout. At 80 columns, `k` shows only "Not saved:" and most of the path, since the
   status line is cut short as NOTES.md says. There's no way to save under another name.

### What was tried
All of it was on the built program, through a terminal.
- The plan's colors, read back cell by cell and compared with a separate model of the sun and the rays:
  400 screens of 80 random layouts, in both hemispheres. All 170,865 cells were rightly lit or dark, and
  only the panel that the pane calls worst was red.
- 60 layouts saved by the planners from before Depth (7c16edb) and before Tolerance (9645fb6), built from
  the history. Each had the same totals and worst panel today, also after accepting its forms and saving.
- 300 random edits, each followed by a flip and a save, and then all undone. Each undo gave back the
  earlier file and figures, on both pages, and a fresh planner agreed.
- Pairs of panels that mirror each other about a vent, to follow up the pole. They tie at five latitudes
  from 34°S to 89°N. On a flat roof at either pole they don't quite, so the second can be flagged. That
  fits the guess about grazing rays, and isn't counted as a bug.
- Short and narrow windows, `NO_COLOR`, stray keys and pastes in the forms, four signals, odd file names,
  and files with a byte order mark, CRLF, nulls, or a field that's repeated or misspelled.
- Not tried: a file that the user may not write, since the review ran as root, and a full disk.
