// Proofs of the rules that hold between wirings, and between strings.
part of loss

pub proof fn each_wiring_loses_at_least_the_last(
  now: Shade,
  wiring: Wiring,
  panels: [Panel],
  panel: Panel,
) {
  claim lost_at(now, Wiring { ..wiring, scheme: :area }, panels, panel)
    <= lost_at(now, Wiring { ..wiring, scheme: :optimizers }, panels, panel)
  claim lost_at(now, Wiring { ..wiring, scheme: :optimizers }, panels, panel)
    <= lost_at(now, Wiring { ..wiring, scheme: :strings }, panels, panel)
}

// On a string it can, since a panel that was dimmed with the rest may now be bypassed.
pub proof fn more_tolerance_never_costs_more_with_optimizers(
  now: Shade,
  wiring: Wiring,
  higher: Tolerance,
  panels: [Panel],
  panel: Panel,
) {
  require wiring.scheme is :optimizers, higher >= wiring.tolerance
  claim lost_at(now, Wiring { ..wiring, tolerance: higher }, panels, panel)
    <= lost_at(now, wiring, panels, panel)
}

// The same light, with some shadows taken away or none.
pub spec fn is_no_darker(lighter: Shade, now: Shade) -> Bool {
  identical(lighter.light, now.light)
    and every cell: Cell { now.covers(cell) or not lighter.covers(cell) }
}

spec fn lost_by_string(now: Shade, wiring: Wiring, panels: [Panel], string: Int) -> Int {
  panels.filter(panel => panel.string == string).sum(panel => lost_at(now, wiring, panels, panel))
}

// Neither less shade nor a higher tolerance makes a string as a whole lose more, under any wiring.
pub proof fn relief_never_costs_a_string_more(
  now: Shade,
  lighter: Shade,
  wiring: Wiring,
  higher: Tolerance,
  panels: [Panel],
  string: Int,
) {
  require is_no_darker(lighter, now), higher >= wiring.tolerance
  claim lost_by_string(lighter, Wiring { ..wiring, tolerance: higher }, panels, string)
    <= lost_by_string(now, wiring, panels, string)

  spec members = panels.filter(panel => panel.string == string)
  prove every panel in members {
    shaded_strips(lighter, higher, panel) <= shaded_strips(now, wiring.tolerance, panel)
      and lost_by_area(lighter, panel) <= lost_by_area(now, panel)
      and lost_if_bypassing(lighter, higher, panel)
        <= lost_if_bypassing(now, wiring.tolerance, panel)
  } by {
    relief_never_shades_a_panel_more(now, lighter, wiring.tolerance, higher, panel)
  }

  if wiring.scheme is :strings {
    sum_le(
      members,
      panel => shaded_strips(lighter, higher, panel),
      panel => shaded_strips(now, wiring.tolerance, panel),
    )
    sum_le(
      members,
      panel => lost_if_bypassing(lighter, higher, panel),
      panel => lost_if_bypassing(now, wiring.tolerance, panel),
    )

    // Bypassing costs no more than it did, and is allowed if it was. Dimming costs the same.
    string_runs_the_better_way(now, wiring, panels, string)

    // So the better of the two is no worse.
    string_runs_the_better_way(lighter, Wiring { ..wiring, tolerance: higher }, panels, string)
  }
}

proof fn relief_never_shades_a_panel_more(
  now: Shade,
  lighter: Shade,
  tolerance: Tolerance,
  higher: Tolerance,
  panel: Panel,
) {
  require is_no_darker(lighter, now), higher >= tolerance
  claim shaded_strips(lighter, higher, panel) <= shaded_strips(now, tolerance, panel)
  claim lost_by_area(lighter, panel) <= lost_by_area(now, panel)

  prove every strip in 0..4 {
    covered_cells(lighter, panel, strip) <= covered_cells(now, panel, strip)
  }

  count_is_no_more(
    range_list(0, cells_per_panel),
    index => lighter.covers(panel.cell(index)),
    index => now.covers(panel.cell(index)),
  )
}

// Where Minimum lets a string bypass, it loses the less of what the two ways would really cost.
proof fn string_runs_the_better_way(now: Shade, wiring: Wiring, panels: [Panel], string: Int) {
  require wiring.scheme is :strings

  spec members = panels.filter(panel => panel.string == string)
  spec shaded = members.sum(panel => shaded_strips(now, wiring.tolerance, panel))
  spec bypassing = members.sum(panel => lost_if_bypassing(now, wiring.tolerance, panel))
  spec dimmed = members.size * now.light.direct * 28
  claim lost_by_string(now, wiring, panels, string)
    == if shaded == 0 or 4 * members.size - shaded >= 4 * wiring.minimum {
      min(bypassing, dimmed)
    } else {
      dimmed
    }

  if bypasses(now, wiring, members) {
    sum_same(
      members,
      panel => lost_at(now, wiring, panels, panel),
      panel => lost_if_bypassing(now, wiring.tolerance, panel),
    )
  } else {
    prove every panel in members { lost_at(now, wiring, panels, panel) == now.light.direct * 28 }
  }

  if shaded == 0 {
    prove every panel in members { shaded_strips(now, wiring.tolerance, panel) == 0 }
    prove every panel in members {
      lost_if_bypassing(now, wiring.tolerance, panel) <= now.light.direct * 28
    }
  }
}

// What the strings numbered up to `last` lose.
pub spec fn lost_up_to(now: Shade, wiring: Wiring, panels: [Panel], last: Int) -> Int {
  panels.sum(panel => if panel.string <= last { lost_at(now, wiring, panels, panel) } else { 0 })
}

pub proof fn less_shade_never_costs_more(
  now: Shade,
  lighter: Shade,
  wiring: Wiring,
  panels: [Panel],
  last: Int,
) {
  require is_no_darker(lighter, now)
  claim lost_up_to(lighter, wiring, panels, last) <= lost_up_to(now, wiring, panels, last)
  decreases max(last, 0)

  if last > 0 {
    less_shade_never_costs_more(now, lighter, wiring, panels, last - 1)
    relief_never_costs_a_string_more(now, lighter, wiring, wiring.tolerance, panels, last)
    last_string_adds_up(panels, last, panel => lost_at(now, wiring, panels, panel))
    last_string_adds_up(panels, last, panel => lost_at(lighter, wiring, panels, panel))
  }
}

proof fn last_string_adds_up(panels: [Panel], last: Int, amount: fn(Panel) -> Int) {
  claim panels.sum(panel => if panel.string <= last { amount(panel) } else { 0 })
    == panels.sum(panel => if panel.string <= last - 1 { amount(panel) } else { 0 })
      + panels.filter(panel => panel.string == last).sum(amount)
}

// These two give the model as it was before there was a tolerance, when any cell stopped a strip
// and nothing was raised to the loss by area.
spec fn ordinary_strips(now: Shade, panel: Panel) -> Strips {
  [0, 1, 2, 3].count(strip => has_covered_cell(now, panel, strip))
}

spec fn ordinary_loss(now: Shade, wiring: Wiring, panels: [Panel], panel: Panel) -> Int {
  string = panels.filter(other => other.string == panel.string)
  shaded = string.sum(other => ordinary_strips(now, other))
  lost = (now.light.direct + now.light.diffuse) * 7 * shaded
  is_bypassing = circuit.should_bypass(now.light, wiring.minimum, string.size, shaded, lost)
  match wiring.scheme {
    :area => lost_by_area(now, panel)
    :optimizers => circuit.lost_with_optimizer(now.light, ordinary_strips(now, panel))
    :strings => circuit.lost_on_string(now.light, ordinary_strips(now, panel), is_bypassing)
  }
}

pub proof fn no_tolerance_changes_nothing(
  now: Shade,
  wiring: Wiring,
  panels: [Panel],
  panel: Panel,
) {
  claim if wiring.tolerance == 0 or wiring.scheme is :area {
    lost_at(now, wiring, panels, panel) == ordinary_loss(now, wiring, panels, panel)
  }

  spec string = panels.filter(other => other.string == panel.string)
  spec strip_output = (now.light.direct + now.light.diffuse) * 7
  sum_scaled(
    string,
    strip_output,
    other => ordinary_strips(now, other),
    other => lost_if_bypassing(now, 0, other),
  )

  spec shaded = string.sum(other => ordinary_strips(now, other))
  prove if wiring.tolerance == 0 {
    string.sum(other => shaded_strips(now, wiring.tolerance, other)) == shaded
  }

  prove if wiring.tolerance == 0 {
    string.sum(other => lost_if_bypassing(now, wiring.tolerance, other)) == strip_output * shaded
  }

  one_cell_stops_a_strip(now, panel)
  shaded_cells_are_in_shaded_strips(now, panel)
}

proof fn one_cell_stops_a_strip(now: Shade, panel: Panel) {
  claim shaded_strips(now, 0, panel) == ordinary_strips(now, panel)

  prove every strip in 0..4 {
    (covered_cells(now, panel, strip) > 0) == has_covered_cell(now, panel, strip)
  }
}

proof fn shaded_cells_are_in_shaded_strips(now: Shade, panel: Panel) {
  claim shaded_cells(now, panel) <= cells_per_strip * ordinary_strips(now, panel)

  // Cells are numbered by rows. A strip is a column of a portrait panel, or a row of a landscape
  // one.
  spec numbers = range_list(0, 28)
  if panel.orientation is :portrait {
    count_is_no_more(
      numbers,
      index => now.covers(panel.cell(index)),
      index => has_covered_cell(now, panel, index % 4),
    )
  } else {
    count_is_no_more(
      numbers,
      index => now.covers(panel.cell(index)),
      index => has_covered_cell(now, panel, index / 7),
    )
  }

  seven_cells_to_a_strip(strip => has_covered_cell(now, panel, strip))
}

proof fn count_is_no_more(numbers: [Int], narrow: fn(Int) -> Bool, wide: fn(Int) -> Bool) {
  require every number in numbers { not narrow(number) or wide(number) }
  claim numbers.count(narrow) <= numbers.count(wide)
}

proof fn seven_cells_to_a_strip(is_counted: fn(Int) -> Bool) {
  claim range_list(0, 28).count(index => is_counted(index % 4))
    == 7 * [0, 1, 2, 3].count(is_counted)
  claim range_list(0, 28).count(index => is_counted(index / 7))
    == 7 * [0, 1, 2, 3].count(is_counted)

  prove every end in 0..=28 {
    range_list(0, end).count(index => is_counted(index / 7))
      == [0, 1, 2, 3].sum(strip => if is_counted(strip) {
        max(0, min(end - 7 * strip, 7))
      } else {
        0
      })
  }
}

// In the same light, shadows that differ only off a panel's string cost it just the same.
pub proof fn shade_on_other_strings_costs_nothing(
  now: Shade,
  altered: Shade,
  wiring: Wiring,
  panels: [Panel],
  panel: Panel,
) {
  require panels.has(panel), identical(now.light, altered.light)
  require every other in panels {
    other.string != panel.string or is_shaded_alike(now, altered, other)
  }

  claim lost_at(now, wiring, panels, panel) == lost_at(altered, wiring, panels, panel)

  spec string = panels.filter(other => other.string == panel.string)
  prove every other in string {
    shaded_strips(now, wiring.tolerance, other) == shaded_strips(altered, wiring.tolerance, other)
      and lost_if_bypassing(now, wiring.tolerance, other)
        == lost_if_bypassing(altered, wiring.tolerance, other)
  } by {
    only_its_cells_matter(now, altered, wiring.tolerance, other)
  }

  only_its_cells_matter(now, altered, wiring.tolerance, panel)
}

spec fn is_shaded_alike(now: Shade, altered: Shade, panel: Panel) -> Bool {
  every cell: Cell {
    not panel.area().has(cell) or now.covers(cell) == altered.covers(cell)
  }
}

proof fn only_its_cells_matter(now: Shade, altered: Shade, tolerance: Tolerance, panel: Panel) {
  require is_shaded_alike(now, altered, panel)
  claim shaded_strips(now, tolerance, panel) == shaded_strips(altered, tolerance, panel)
  claim shaded_cells(now, panel) == shaded_cells(altered, panel)

  prove every strip in 0..4 {
    covered_cells(now, panel, strip) == covered_cells(altered, panel, strip)
  }
}
