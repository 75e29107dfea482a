# Roof Shade Planner

Lay out solar panels and obstacles on a roof, then move through hours and seasons to see the shadows
and what they cost.
