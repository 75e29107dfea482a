// Proofs of the order of the wirings, of how a string runs, and that strings are separate.
part of loss

pub proof fn each_wiring_loses_at_least_the_last(
  now: Shade,
  wiring: Wiring,
  panels: [Panel],
  panel: Panel,
) {
  claim lost_at(now, Wiring { ..wiring, scheme: :area }, panels, panel)
    <= lost_at(now, Wiring { ..wiring, scheme: :optimizers }, panels, panel)
  claim lost_at(now, Wiring { ..wiring, scheme: :optimizers }, panels, panel)
    <= lost_at(now, Wiring { ..wiring, scheme: :strings }, panels, panel)
}

spec fn lost_by_string(now: Shade, wiring: Wiring, panels: [Panel], string: Int) -> Int {
  on_string(panels, string).sum(panel => lost_at(now, wiring, panels, panel))
}

// Where Minimum lets a string bypass, it loses the less of what the two ways would really cost.
proof fn string_runs_the_better_way(now: Shade, wiring: Wiring, panels: [Panel], string: Int) {
  require wiring.scheme is :strings

  spec members = on_string(panels, string)
  spec shaded = members.sum(panel => shaded_strips(now, wiring.tolerance, panel))
  spec bypassing = members.sum(panel => lost_if_bypassing(now, wiring.tolerance, panel))
  spec dimmed = members.size * now.light.direct * 28
  claim lost_by_string(now, wiring, panels, string)
    == if shaded == 0 or 4 * members.size - shaded >= 4 * wiring.minimum {
      min(bypassing, dimmed)
    } else {
      dimmed
    }

  if bypasses(now, wiring, members) {
    sum_same(
      members,
      panel => lost_at(now, wiring, panels, panel),
      panel => lost_if_bypassing(now, wiring.tolerance, panel),
    )
  } else {
    prove every panel in members { lost_at(now, wiring, panels, panel) == now.light.direct * 28 }
  }

  if shaded == 0 {
    prove every panel in members {
      lost_if_bypassing(now, wiring.tolerance, panel) <= now.light.direct * 28
    }
  }
}

// In the same light, shadows that differ only off a panel's string cost it just the same.
pub proof fn shade_on_other_strings_costs_nothing(
  now: Shade,
  altered: Shade,
  wiring: Wiring,
  panels: [Panel],
  panel: Panel,
) {
  require panels.has(panel), identical(now.light, altered.light)
  require every other in panels {
    other.string != panel.string or is_shaded_alike(now, altered, other)
  }

  claim lost_at(now, wiring, panels, panel) == lost_at(altered, wiring, panels, panel)

  spec string = on_string(panels, panel.string)
  prove every other in string {
    shaded_strips(now, wiring.tolerance, other) == shaded_strips(altered, wiring.tolerance, other)
      and lost_if_bypassing(now, wiring.tolerance, other)
        == lost_if_bypassing(altered, wiring.tolerance, other)
  } by {
    only_its_cells_matter(now, altered, wiring.tolerance, other)
  }

  only_its_cells_matter(now, altered, wiring.tolerance, panel)
}

spec fn is_shaded_alike(now: Shade, altered: Shade, panel: Panel) -> Bool {
  every cell: Cell {
    not panel.area().has(cell) or now.covers(cell) == altered.covers(cell)
  }
}

proof fn only_its_cells_matter(now: Shade, altered: Shade, tolerance: Tolerance, panel: Panel) {
  require is_shaded_alike(now, altered, panel)
  claim shaded_strips(now, tolerance, panel) == shaded_strips(altered, tolerance, panel)
  claim shaded_cells(now, panel) == shaded_cells(altered, panel)

  prove every strip in 0..4 {
    covered_cells(now, panel, strip) == covered_cells(altered, panel, strip)
  }
}
