// The proof that a tolerance of 0 gives the losses of ordinary panels.
part of loss

// These two give the model as it was before there was a tolerance, when any cell stopped a strip
// and nothing was raised to the loss by area.
spec fn ordinary_strips(now: Shade, panel: Panel) -> Strips {
  [0, 1, 2, 3].count(strip => has_covered_cell(now, panel, strip))
}

spec fn ordinary_loss(now: Shade, wiring: Wiring, panels: [Panel], panel: Panel) -> Int {
  string = on_string(panels, panel.string)
  shaded = string.sum(other => ordinary_strips(now, other))
  lost = (now.light.direct + now.light.diffuse) * 7 * shaded
  is_bypassing = circuit.should_bypass(now.light, wiring.minimum, string.size, shaded, lost)
  match wiring.scheme {
    :area => lost_by_area(now, panel)
    :optimizers => circuit.lost_with_optimizer(now.light, ordinary_strips(now, panel))
    :strings => circuit.lost_on_string(now.light, ordinary_strips(now, panel), is_bypassing)
  }
}

pub proof fn no_tolerance_changes_nothing(
  now: Shade,
  wiring: Wiring,
  panels: [Panel],
  panel: Panel,
) {
  claim if wiring.tolerance == 0 or wiring.scheme is :area {
    lost_at(now, wiring, panels, panel) == ordinary_loss(now, wiring, panels, panel)
  }

  spec string = on_string(panels, panel.string)
  spec strip_output = (now.light.direct + now.light.diffuse) * 7
  sum_scaled(
    string,
    strip_output,
    other => ordinary_strips(now, other),
    other => lost_if_bypassing(now, 0, other),
  )

  spec shaded = string.sum(other => ordinary_strips(now, other))
  prove if wiring.tolerance == 0 {
    string.sum(other => shaded_strips(now, wiring.tolerance, other)) == shaded
  }

  prove if wiring.tolerance == 0 {
    string.sum(other => lost_if_bypassing(now, wiring.tolerance, other)) == strip_output * shaded
  }

  one_cell_stops_a_strip(now, panel)
  shaded_cells_are_in_shaded_strips(now, panel)
}

proof fn one_cell_stops_a_strip(now: Shade, panel: Panel) {
  claim shaded_strips(now, 0, panel) == ordinary_strips(now, panel)

  prove every strip in 0..4 {
    (covered_cells(now, panel, strip) > 0) == has_covered_cell(now, panel, strip)
  }
}

proof fn shaded_cells_are_in_shaded_strips(now: Shade, panel: Panel) {
  claim shaded_cells(now, panel) <= cells_per_strip * ordinary_strips(now, panel)

  // Cells are numbered by rows. A strip is a column of a portrait panel, or a row of a landscape
  // one.
  spec numbers = range_list(0, 28)
  if panel.orientation is :portrait {
    count_is_no_more(
      numbers,
      index => now.covers(panel.cell(index)),
      index => has_covered_cell(now, panel, index % 4),
    )
  } else {
    count_is_no_more(
      numbers,
      index => now.covers(panel.cell(index)),
      index => has_covered_cell(now, panel, index / 7),
    )
  }

  seven_cells_to_a_strip(strip => has_covered_cell(now, panel, strip))
}

proof fn seven_cells_to_a_strip(is_counted: fn(Int) -> Bool) {
  claim range_list(0, 28).count(index => is_counted(index % 4))
    == 7 * [0, 1, 2, 3].count(is_counted)
  claim range_list(0, 28).count(index => is_counted(index / 7))
    == 7 * [0, 1, 2, 3].count(is_counted)

  prove every end in 0..=28 {
    range_list(0, end).count(index => is_counted(index / 7))
      == [0, 1, 2, 3].sum(strip => if is_counted(strip) {
        max(0, min(end - 7 * strip, 7))
      } else {
        0
      })
  }
}
