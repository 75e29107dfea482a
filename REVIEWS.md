# Reviews

## 2027-01-07, after Tolerance was added (1e04e5b)
One bug, in saving. None in the shadows or the losses.

### Bug: a hasty second `k` destroys someone else's layout before its warning can be read
**Input.** Save README.md's example, and open that file in two planners. In B, type Tab, `x` and `k`.
In A, type Tab and `2`, and then `k` twice, with the second pressed before the first is answered.

**Right answer.** B's layout stays in the file, and A is left with the warning. Rule 7 says "Nobody's
save replaces a layout that they don't know is there". NOTES.md lets a second `k` replace it, but this
one was pressed before there was any warning to answer.

**What it did.** A says "Saved.", and B's layout is gone. `u` in A doesn't bring it back, and `q` in B
quits without asking. The planner stands still after the first `k`, which invites the second.

| Layout | Between the two keys | The warning |
|-|-|-|
| README.md's example | Nothing: they arrive together, as over a slow link | Is never drawn |
| 120 panels, 5 stacks, 3 trees, `strings`, Tolerance 2 | 0.15 s | Comes after 0.35 s, and lasts 7 ms |
| 1,400 panels, 20 stacks, 10 trees, `area` | 1 s | Comes after 3.6 s, and lasts 70 ms |

### For the owner to decide
NOTES.md names each of these, so none is counted as a bug. The examples begin with Enter, for the
sample roof.

1. **A tolerant panel is quoted more loss than the ticket's words give.** This is NOTES.md's open
   question: a loss is raised to what `area` says. None of the ticket's cases shows it, but it's large
   over a year. The ticket's figures here are from the review's own model.

   | Layout, with Tolerance 3 | Wiring | Planner, kWh a year | By the ticket's words |
   |-|-|-|-|
   | README.md's example | `optimizers` | 568.2 | 441.2 |
   | The ticket's row of six | `strings` | 666.4 | 521.4 |
   | `Wppp`, `ssAdv` and Enter (a vent) | either | 35.3 | 0.0 |

   It can also make a string bypass when dimming would make more. The row of six, with a Minimum of 1,
   loses 50.0% at 17:30 on 3 March with Tolerance 0, and 51.2% with 1. That costs next to nothing.
2. **A thin vent's broken shadow matters more now that there's wiring.** The 25 cm grid was settled
   while loss was still by area. Type `Wppp`, `ssAdv`, Tab, `.1`, Enter, `is` and Enter. On 21 December
   the string loses 88.0% at 10:15, nothing from 10:30 to 11:15, and 89.3% at 11:30. The pipe's shadow
   is on a panel throughout, but falls between cells' centers, so its cost is understated.
3. **Someone whose save was replaced can quit without being told.** After A replaces B's layout, even
   on purpose, `q` in B doesn't ask, though B then holds the only copy.

### What was tried
All of it was on the built program, through a terminal.
- 240 random layouts against a separately written model, in both hemispheres, at pitches from 0° to 89°,
  with every wiring and Tolerance. The shares now and over the year, the worst panel and the three yearly
  totals agreed in 239. The other, a flat roof at the pole, was 0.3 kWh apart. That's probably rays that
  exactly graze a vent's corner, and wasn't followed up.
- 60 sessions of 350 random keys, in windows from 1 × 1 up. None crashed, and each that was saved
  opened again with the same yearly figures.
- The ticket's cases 3 and 5 to 7, README.md's examples, and odd answers in the forms.
- Files that were cut short, doubled, mistyped or missing each field in turn. Files that were deleted or
  replaced while open, or reached through links. Two planners saving at once.
- The largest roof, where most edits take 4 to 14 s. Carrying a panel among a dozen on strings takes
  25 ms a key with Tolerance 2, and 42 ms with the wiring page open (19 and 35 with Tolerance 0).
