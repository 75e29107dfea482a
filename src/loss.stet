// What shade costs each panel, at one instant. tally.stet adds instants up.
//
// Energy is counted in whole units, so that sums are exact and ties are real. One unit is one watt
// per square meter, on one cell, for one step of the calendar.
part loss/relief_rules, loss/tolerance_rules, loss/wiring_rules

import ./calendar
import ./circuit { Strips, Tolerance, Wiring }
import ./grid { Cell }
import ./piece {
  Panel, StringNumber, cells_per_panel, cells_per_strip, last_string, strips_per_panel,
}
import ./shade { Shade }
import ./sums { count_is_no_more }
import ./sun { Light }

// What a panel makes under 1,000 W/m².
pub const panel_watts = 400

pub fn kilowatt_hours(energy: Int) -> F64 {
  F64(energy) * F64(panel_watts) / 1e6 / F64(cells_per_panel * calendar.steps_per_hour)
}

// Returns none if no shadow is anywhere near, as it is most of the time.
fn cells_in_shadow(now: Shade, panel: Panel) -> [Bool; cells_per_panel]? {
  claim every index in 0..cells_per_panel {
    now.covers(panel.cell(index)) == (result is some(cells) and cells[index])
  }

  area = panel.area()
  first = try now.shadows.find_where(shadow => shadow.bounds.overlaps(area))

  var is_shaded = [false; cells_per_panel]
  for at in first..now.shadows.size {
    invariant every index in 0..cells_per_panel {
      is_shaded[index]
        == any earlier in 0..at { now.falls_on(now.shadows[earlier], panel.cell(index)) }
    }

    shadow = now.shadows[at]
    if not shadow.bounds.overlaps(area) { continue }
    for index in 0..cells_per_panel {
      if not is_shaded[index] { is_shaded[index] = now.falls_on(shadow, panel.cell(index)) }
    }
  }

  is_shaded
}

fn shaded_cells(now: Shade, panel: Panel) -> Int {
  claim result == range_list(0, cells_per_panel).count(index => now.covers(panel.cell(index)))

  is_shaded = cells_in_shadow(now, panel) else return 0
  is_shaded.count(each => each)
}

spec fn has_covered_cell(now: Shade, panel: Panel, strip: Int) -> Bool {
  any along in 0..cells_per_strip { now.covers(panel.strip_cell(strip, along)) }
}

fn is_strip_touched(now: Shade, panel: Panel, strip: Int) -> Bool {
  require 0 <= strip < strips_per_panel
  claim result == has_covered_cell(now, panel, strip)

  area = panel.area()
  for shadow in now.shadows {
    if not shadow.bounds.overlaps(area) { continue }
    for along in 0..cells_per_strip {
      if now.falls_on(shadow, panel.strip_cell(strip, along)) { return true }
    }
  }

  false
}

fn touched_strips(now: Shade, panel: Panel) -> Strips {
  claim result == [0, 1, 2, 3].count(strip => has_covered_cell(now, panel, strip))
  claim if now.shadows.is_empty() { result == 0 }

  area = panel.area()
  if not now.shadows.any(shadow => shadow.bounds.overlaps(area)) { return 0 }
  [0, 1, 2, 3].count(strip => is_strip_touched(now, panel, strip))
}

spec fn covered_cells(now: Shade, panel: Panel, strip: Int) -> Int {
  range_list(0, cells_per_strip).count(along => now.covers(panel.strip_cell(strip, along)))
}

spec fn shaded_strips(now: Shade, tolerance: Tolerance, panel: Panel) -> Strips {
  claim if now.shadows.is_empty() { result == 0 }

  [0, 1, 2, 3].count(strip => covered_cells(now, panel, strip) > tolerance)
}

data Shading {
  strips: Strips,
  // The panel loses at least this, whatever is made of its strips, since a tolerated shadow still
  // takes the direct light from its cells. With a tolerance, it's the loss by area. With none, it's
  // 0, since every shaded cell is in a stopped strip, and that already costs at least as much.
  least_lost: Int,
}

// This finds the strips in two ways. A tolerance needs every cell counted, but without one, a strip
// is settled by its first shaded cell. That shortcut earns its keep: 120 panels on strings open in
// 0.12 s with it and 0.20 s without, and the largest roof in 1.9 s and 2.4 s.
fn shading_of(now: Shade, tolerance: Tolerance, panel: Panel) -> Shading {
  claim result.strips == shaded_strips(now, tolerance, panel)
  claim result.least_lost == if tolerance == 0 { 0 } else { lost_by_area(now, panel) }
  claim if tolerance == 0 {
    lost_by_area(now, panel) <= now.light.direct * cells_per_strip * result.strips
  }

  if tolerance == 0 {
    proof one_cell_stops_a_strip(now, panel)
    proof shaded_cells_are_in_shaded_strips(now, panel)
    return Shading { strips: touched_strips(now, panel), least_lost: 0 }
  }

  is_shaded = cells_in_shadow(now, panel) else return Shading { strips: 0, least_lost: 0 }
  prove every strip in 0..strips_per_panel {
    count_in_strip(is_shaded, panel, strip) == covered_cells(now, panel, strip)
  } by {
    count_same(
      range_list(0, cells_per_strip),
      along => is_shaded[panel.strip_index(strip, along)],
      along => now.covers(panel.strip_cell(strip, along)),
    )
  }

  Shading {
    strips: [0, 1, 2, 3].count(strip => count_in_strip(is_shaded, panel, strip) > tolerance),
    least_lost: now.light.direct * is_shaded.count(each => each),
  }
}

fn count_in_strip(is_shaded: [Bool; cells_per_panel], panel: Panel, strip: Int) -> Int {
  require 0 <= strip < strips_per_panel
  claim result
    == range_list(0, cells_per_strip).count(along => is_shaded[panel.strip_index(strip, along)])

  [0, 1, 2, 3, 4, 5, 6].count(along => is_shaded[panel.strip_index(strip, along)])
}

// What a panel makes in one step if nothing shades it.
pub fn unshaded(light: Light) -> Int { (light.direct + light.diffuse) * cells_per_panel }

pub fn lost_by_area(now: Shade, panel: Panel) -> Int {
  claim result
    == now.light.direct
      * range_list(0, cells_per_panel).count(index => now.covers(panel.cell(index)))
  claim 0 <= result <= unshaded(now.light)
  claim if now.shadows.is_empty() { result == 0 }

  now.light.direct * shaded_cells(now, panel)
}

pub spec fn on_string(panels: [Panel], string: Int) -> [Panel] {
  panels.filter(panel => panel.string == string)
}

// What one of `panels` loses in one step.
pub spec fn lost_at(now: Shade, wiring: Wiring, panels: [Panel], panel: Panel) -> Int {
  claim 0 <= result <= unshaded(now.light)
  claim if now.shadows.is_empty() { result == 0 }

  lost = match wiring.scheme {
    :area => lost_by_area(now, panel)
    :optimizers =>
      circuit.lost_with_optimizer(now.light, shaded_strips(now, wiring.tolerance, panel))
    :strings => lost_among(now, wiring, on_string(panels, panel.string), panel)
  }

  max(lost, lost_by_area(now, panel))
}

// A panel that's bypassing still loses at least what `area` says.
spec fn lost_if_bypassing(now: Shade, tolerance: Tolerance, panel: Panel) -> Int {
  by_strips = circuit.lost_on_string(now.light, shaded_strips(now, tolerance, panel), true)
  max(by_strips, lost_by_area(now, panel))
}

// `string` has all the panels of this one's string.
spec fn lost_among(now: Shade, wiring: Wiring, string: [Panel], panel: Panel) -> Int {
  is_bypassing = bypasses(now, wiring, string)
  circuit.lost_on_string(now.light, shaded_strips(now, wiring.tolerance, panel), is_bypassing)
}

spec fn bypasses(now: Shade, wiring: Wiring, string: [Panel]) -> Bool {
  shaded = string.sum(other => shaded_strips(now, wiring.tolerance, other))
  lost = string.sum(other => lost_if_bypassing(now, wiring.tolerance, other))
  circuit.should_bypass(now.light, wiring.minimum, string.size, shaded, lost)
}

fn Shading.lost_on_string(self, light: Light, is_bypassing: Bool) -> Int {
  max(circuit.lost_on_string(light, @strips, is_bypassing), @least_lost)
}

fn losses_on_strings(now: Shade, wiring: Wiring, panels: [Panel]) -> List<Int> {
  claim result.size == panels.size
  claim every index, panel in panels {
    result[index] == max(
      lost_among(now, wiring, on_string(panels, panel.string), panel),
      lost_by_area(now, panel),
    )
  }

  Wiring { minimum, tolerance, .. } = wiring
  shadings = panels.map(panel => shading_of(now, tolerance, panel))
  var sizes = [0; last_string + 1], shaded = [0; last_string + 1], lost = [0; last_string + 1]
  for index, panel in panels {
    invariant every number in 1..=last_string {
      sizes[number] == on_string(panels[..index], number).size
        and shaded[number]
          == on_string(panels[..index], number).sum(other => shaded_strips(now, tolerance, other))
    }

    invariant every number in 1..=last_string {
      lost[number]
        == on_string(panels[..index], number).sum(other => lost_if_bypassing(now, tolerance, other))
    }

    sizes[panel.string] += 1
    shaded[panel.string] += shadings[index].strips
    bypassing = shadings[index].lost_on_string(now.light, is_bypassing: true)
    prove bypassing == lost_if_bypassing(now, tolerance, panel)
    lost[panel.string] += bypassing
  }

  List.filled_by(panels.size, index => {
    string = panels[index].string
    is_bypassing =
      circuit.string_bypasses(now.light, minimum, sizes[string], shaded[string], lost[string])
    shadings[index].lost_on_string(now.light, is_bypassing)
  })
}

pub fn losses_at(now: Shade, wiring: Wiring, panels: [Panel]) -> List<Int> {
  claim result.size == panels.size
  claim every index, panel in panels { result[index] == lost_at(now, wiring, panels, panel) }

  match wiring.scheme {
    :area => panels.map(panel => lost_by_area(now, panel))
    :optimizers => panels.map(panel => {
      Shading { strips, least_lost } = shading_of(now, wiring.tolerance, panel)
      max(circuit.lost_with_optimizer(now.light, strips), least_lost)
    })
    :strings => losses_on_strings(now, wiring, panels)
  }
}
