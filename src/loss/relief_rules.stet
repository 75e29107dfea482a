// Proofs that relief, which is less shade or a higher tolerance, doesn't add to a loss.
part of loss

// The same light, with some shadows taken away or none.
pub spec fn is_no_darker(lighter: Shade, now: Shade) -> Bool {
  identical(lighter.light, now.light)
    and every cell: Cell { now.covers(cell) or not lighter.covers(cell) }
}

// Neither less shade nor a higher tolerance makes a string as a whole lose more, under any wiring.
pub proof fn relief_never_costs_a_string_more(
  now: Shade,
  lighter: Shade,
  wiring: Wiring,
  higher: Tolerance,
  panels: [Panel],
  string: Int,
) {
  require is_no_darker(lighter, now), higher >= wiring.tolerance
  claim lost_by_string(lighter, Wiring { ..wiring, tolerance: higher }, panels, string)
    <= lost_by_string(now, wiring, panels, string)

  spec members = on_string(panels, string)
  prove every panel in members {
    shaded_strips(lighter, higher, panel) <= shaded_strips(now, wiring.tolerance, panel)
      and lost_by_area(lighter, panel) <= lost_by_area(now, panel)
      and lost_if_bypassing(lighter, higher, panel)
        <= lost_if_bypassing(now, wiring.tolerance, panel)
  } by {
    relief_never_shades_a_panel_more(now, lighter, wiring.tolerance, higher, panel)
  }

  if wiring.scheme is :strings {
    sum_le(
      members,
      panel => shaded_strips(lighter, higher, panel),
      panel => shaded_strips(now, wiring.tolerance, panel),
    )

    // What each panel saves when it bypasses adds up over the string.
    sum_le(
      members,
      panel => lost_if_bypassing(lighter, higher, panel),
      panel => lost_if_bypassing(now, wiring.tolerance, panel),
    )

    // Bypassing costs no more than it did, and is allowed if it was. Dimming costs the same.
    string_runs_the_better_way(now, wiring, panels, string)

    // So the better of the two is no worse.
    string_runs_the_better_way(lighter, Wiring { ..wiring, tolerance: higher }, panels, string)
  }
}

proof fn relief_never_shades_a_panel_more(
  now: Shade,
  lighter: Shade,
  tolerance: Tolerance,
  higher: Tolerance,
  panel: Panel,
) {
  require is_no_darker(lighter, now), higher >= tolerance
  claim shaded_strips(lighter, higher, panel) <= shaded_strips(now, tolerance, panel)
  claim lost_by_area(lighter, panel) <= lost_by_area(now, panel)

  prove every strip in 0..4 {
    covered_cells(lighter, panel, strip) <= covered_cells(now, panel, strip)
  }

  count_is_no_more(
    range_list(0, cells_per_panel),
    index => lighter.covers(panel.cell(index)),
    index => now.covers(panel.cell(index)),
  )
}

// This holds panel by panel only with optimizers. On a string, a higher tolerance can cost one
// panel more, since a panel that was dimmed with the rest may now be bypassed.
pub proof fn more_tolerance_never_costs_more_with_optimizers(
  now: Shade,
  wiring: Wiring,
  higher: Tolerance,
  panels: [Panel],
  panel: Panel,
) {
  require wiring.scheme is :optimizers, higher >= wiring.tolerance
  claim lost_at(now, Wiring { ..wiring, tolerance: higher }, panels, panel)
    <= lost_at(now, wiring, panels, panel)
}

// What the strings numbered up to `last` lose.
pub spec fn lost_up_to(now: Shade, wiring: Wiring, panels: [Panel], last: Int) -> Int {
  panels.sum(panel => if panel.string <= last { lost_at(now, wiring, panels, panel) } else { 0 })
}

pub proof fn less_shade_never_costs_more(
  now: Shade,
  lighter: Shade,
  wiring: Wiring,
  panels: [Panel],
  last: Int,
) {
  require is_no_darker(lighter, now)
  claim lost_up_to(lighter, wiring, panels, last) <= lost_up_to(now, wiring, panels, last)
  decreases max(last, 0)

  if last > 0 {
    less_shade_never_costs_more(now, lighter, wiring, panels, last - 1)
    relief_never_costs_a_string_more(now, lighter, wiring, wiring.tolerance, panels, last)
    last_string_adds_up(panels, last, panel => lost_at(now, wiring, panels, panel))
    last_string_adds_up(panels, last, panel => lost_at(lighter, wiring, panels, panel))
  }
}

proof fn last_string_adds_up(panels: [Panel], last: Int, amount: fn(Panel) -> Int) {
  claim panels.sum(panel => if panel.string <= last { amount(panel) } else { 0 })
    == panels.sum(panel => if panel.string <= last - 1 { amount(panel) } else { 0 })
      + on_string(panels, last).sum(amount)
}
