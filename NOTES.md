# Notes

## Open questions about the spec
- Should a partly shaded panel lose more than its shaded area? Real ones often do, by an amount that
  depends on their diodes and wiring. The spec asks for a simple model, so here they don't.
- Is one roof face enough? The spec gives one size, pitch and direction, so a roof is one rectangle.

## Rules that must always hold
1. A shadow falls where the sun would really put it on my sloping roof, in either hemisphere.
2. No direct light counts when the sun is down or behind the roof.
3. A panel's loss over the year adds up the very shadows that I can scrub through on the screen.
4. The panel flagged as worst is the one that loses the most over the year, in the layout I see.
5. Shade never costs a panel more than it could make, and with no obstacles it costs nothing.
6. Every panel lies wholly on the roof, and never on another panel, a chimney or a vent.
7. My saved layout changes only when I save, and it comes back as I saved it.
