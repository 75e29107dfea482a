// What shade costs each panel, at an instant or over a span of them.
//
// Energy is counted in whole units, so that sums are exact and ties are real. One unit is one watt
// per square meter, on one cell, for one step of the calendar.
part loss_rules

import ./calendar { Instant, steps_per_year }
import ./circuit { Strips, Tolerance, Wiring }
import ./piece {
  Panel, StringNumber, cells_per_panel, cells_per_strip, last_string, strips_per_panel,
}
import ./shade { Scene, Shade }
import ./sun { Light }
import ./grid { Cell }

// What a panel makes under 1,000 W/m².
pub const panel_watts = 400

pub fn kilowatt_hours(energy: Int) -> F64 {
  F64(energy) * F64(panel_watts) / 1e6 / F64(cells_per_panel * calendar.steps_per_hour)
}

// Returns none if no shadow is anywhere near, as it is most of the time.
fn cells_in_shadow(now: Shade, panel: Panel) -> [Bool; cells_per_panel]? {
  claim every index in 0..cells_per_panel {
    now.covers(panel.cell(index)) == (result is some(cells) and cells[index])
  }

  area = panel.area()
  first = try now.shadows.find_where(shadow => shadow.bounds.overlaps(area))

  var is_shaded = [false; cells_per_panel]
  for at in first..now.shadows.size {
    invariant every index in 0..cells_per_panel {
      is_shaded[index]
        == any earlier in 0..at { now.falls_on(now.shadows[earlier], panel.cell(index)) }
    }

    shadow = now.shadows[at]
    if not shadow.bounds.overlaps(area) { continue }
    for index in 0..cells_per_panel {
      if not is_shaded[index] { is_shaded[index] = now.falls_on(shadow, panel.cell(index)) }
    }
  }

  is_shaded
}

fn shaded_cells(now: Shade, panel: Panel) -> Int {
  claim result == range_list(0, cells_per_panel).count(index => now.covers(panel.cell(index)))

  is_shaded = cells_in_shadow(now, panel) else return 0
  is_shaded.count(each => each)
}

spec fn has_covered_cell(now: Shade, panel: Panel, strip: Int) -> Bool {
  any along in 0..cells_per_strip { now.covers(panel.strip_cell(strip, along)) }
}

fn is_strip_touched(now: Shade, panel: Panel, strip: Int) -> Bool {
  require 0 <= strip < strips_per_panel
  claim result == has_covered_cell(now, panel, strip)

  area = panel.area()
  for shadow in now.shadows {
    if not shadow.bounds.overlaps(area) { continue }
    for along in 0..cells_per_strip {
      if now.falls_on(shadow, panel.strip_cell(strip, along)) { return true }
    }
  }

  false
}

fn touched_strips(now: Shade, panel: Panel) -> Strips {
  claim result == [0, 1, 2, 3].count(strip => has_covered_cell(now, panel, strip))
  claim if now.shadows.is_empty() { result == 0 }

  area = panel.area()
  if not now.shadows.any(shadow => shadow.bounds.overlaps(area)) { return 0 }
  [0, 1, 2, 3].count(strip => is_strip_touched(now, panel, strip))
}

spec fn covered_cells(now: Shade, panel: Panel, strip: Int) -> Int {
  range_list(0, cells_per_strip).count(along => now.covers(panel.strip_cell(strip, along)))
}

spec fn shaded_strips(now: Shade, tolerance: Tolerance, panel: Panel) -> Strips {
  claim if now.shadows.is_empty() { result == 0 }

  [0, 1, 2, 3].count(strip => covered_cells(now, panel, strip) > tolerance)
}

// A shadow that stops no strip still takes the direct light from its cells, so the panel loses at
// least `least_lost`, whatever is made of its strips.
data Shading { strips: Strips, least_lost: Int }

fn shading_of(now: Shade, tolerance: Tolerance, panel: Panel) -> Shading {
  claim result.strips == shaded_strips(now, tolerance, panel)
  claim result.least_lost == if tolerance == 0 { 0 } else { lost_by_area(now, panel) }
  claim if tolerance == 0 {
    lost_by_area(now, panel) <= now.light.direct * cells_per_strip * result.strips
  }

  // With no tolerance, every shaded cell is in a shaded strip, so there's no need to count them.
  if tolerance == 0 {
    proof one_cell_stops_a_strip(now, panel)
    proof shaded_cells_are_in_shaded_strips(now, panel)
    return Shading { strips: touched_strips(now, panel), least_lost: 0 }
  }

  is_shaded = cells_in_shadow(now, panel) else return Shading { strips: 0, least_lost: 0 }
  prove every strip in 0..strips_per_panel {
    count_in_strip(is_shaded, panel, strip) == covered_cells(now, panel, strip)
  } by {
    count_same(
      range_list(0, cells_per_strip),
      along => is_shaded[panel.strip_index(strip, along)],
      along => now.covers(panel.strip_cell(strip, along)),
    )
  }

  Shading {
    strips: [0, 1, 2, 3].count(strip => count_in_strip(is_shaded, panel, strip) > tolerance),
    least_lost: now.light.direct * is_shaded.count(each => each),
  }
}

fn count_in_strip(is_shaded: [Bool; cells_per_panel], panel: Panel, strip: Int) -> Int {
  require 0 <= strip < strips_per_panel
  claim result
    == range_list(0, cells_per_strip).count(along => is_shaded[panel.strip_index(strip, along)])

  [0, 1, 2, 3, 4, 5, 6].count(along => is_shaded[panel.strip_index(strip, along)])
}

// What a panel makes in one step if nothing shades it.
pub fn unshaded(light: Light) -> Int { (light.direct + light.diffuse) * cells_per_panel }

pub fn lost_by_area(now: Shade, panel: Panel) -> Int {
  claim result
    == now.light.direct
      * range_list(0, cells_per_panel).count(index => now.covers(panel.cell(index)))
  claim 0 <= result <= unshaded(now.light)
  claim if now.shadows.is_empty() { result == 0 }

  now.light.direct * shaded_cells(now, panel)
}

fn on_string(panels: [Panel], string: StringNumber) -> List<Panel> {
  panels.filter(panel => panel.string == string)
}

// What one of `panels` loses in one step.
pub spec fn lost_at(now: Shade, wiring: Wiring, panels: [Panel], panel: Panel) -> Int {
  claim 0 <= result <= unshaded(now.light)
  claim if now.shadows.is_empty() { result == 0 }

  lost = match wiring.scheme {
    :area => lost_by_area(now, panel)
    :optimizers =>
      circuit.lost_with_optimizer(now.light, shaded_strips(now, wiring.tolerance, panel))
    :strings => lost_among(now, wiring, panels.filter(other => other.string == panel.string), panel)
  }

  max(lost, lost_by_area(now, panel))
}

// A panel that's bypassing still loses at least what `area` says.
spec fn lost_if_bypassing(now: Shade, tolerance: Tolerance, panel: Panel) -> Int {
  by_strips = circuit.lost_on_string(now.light, shaded_strips(now, tolerance, panel), true)
  max(by_strips, lost_by_area(now, panel))
}

// `string` has all the panels of this one's string.
spec fn lost_among(now: Shade, wiring: Wiring, string: [Panel], panel: Panel) -> Int {
  is_bypassing = bypasses(now, wiring, string)
  circuit.lost_on_string(now.light, shaded_strips(now, wiring.tolerance, panel), is_bypassing)
}

spec fn bypasses(now: Shade, wiring: Wiring, string: [Panel]) -> Bool {
  shaded = string.sum(other => shaded_strips(now, wiring.tolerance, other))
  lost = string.sum(other => lost_if_bypassing(now, wiring.tolerance, other))
  circuit.should_bypass(now.light, wiring.minimum, string.size, shaded, lost)
}

fn Shading.lost_on_string(self, light: Light, is_bypassing: Bool) -> Int {
  max(circuit.lost_on_string(light, @strips, is_bypassing), @least_lost)
}

fn losses_on_strings(now: Shade, wiring: Wiring, panels: [Panel]) -> List<Int> {
  claim result.size == panels.size
  claim every index, panel in panels {
    result[index] == max(
      lost_among(now, wiring, panels.filter(other => other.string == panel.string), panel),
      lost_by_area(now, panel),
    )
  }

  Wiring { minimum, tolerance, .. } = wiring
  shadings = panels.map(panel => shading_of(now, tolerance, panel))
  var sizes = [0; last_string + 1], shaded = [0; last_string + 1], lost = [0; last_string + 1]
  for index, panel in panels {
    invariant every number in 1..=last_string {
      sizes[number] == panels[..index].filter(other => other.string == number).size
        and shaded[number] == panels[..index]
          .filter(other => other.string == number)
          .sum(other => shaded_strips(now, tolerance, other))
    }

    invariant every number in 1..=last_string {
      lost[number] == panels[..index]
        .filter(other => other.string == number)
        .sum(other => lost_if_bypassing(now, tolerance, other))
    }

    sizes[panel.string] += 1
    shaded[panel.string] += shadings[index].strips
    bypassing = shadings[index].lost_on_string(now.light, is_bypassing: true)
    prove bypassing == lost_if_bypassing(now, tolerance, panel)
    lost[panel.string] += bypassing
  }

  List.filled_by(panels.size, index => {
    string = panels[index].string
    is_bypassing =
      circuit.string_bypasses(now.light, minimum, sizes[string], shaded[string], lost[string])
    shadings[index].lost_on_string(now.light, is_bypassing)
  })
}

pub fn losses_at(now: Shade, wiring: Wiring, panels: [Panel]) -> List<Int> {
  claim result.size == panels.size
  claim every index, panel in panels { result[index] == lost_at(now, wiring, panels, panel) }

  match wiring.scheme {
    :area => panels.map(panel => lost_by_area(now, panel))
    :optimizers => panels.map(panel => {
      Shading { strips, least_lost } = shading_of(now, wiring.tolerance, panel)
      max(circuit.lost_with_optimizer(now.light, strips), least_lost)
    })
    :strings => losses_on_strings(now, wiring, panels)
  }
}

// `unshaded` is the same for every panel, and `lost` has an entry for each.
pub data Tally { unshaded: Int, lost: List<Int> }

pub fn Tally.empty(panels: Size) -> Tally { Tally { unshaded: 0, lost: List.filled(panels, 0) } }

pub fn Tally.plus(self, other: Tally) -> Tally {
  require @lost.size == other.lost.size

  Tally {
    unshaded: @unshaded + other.unshaded,
    lost: List.filled_by(@lost.size, index => @lost[index] + other.lost[index]),
  }
}

pub fn Tally.total_unshaded(self) -> Int { @unshaded * @lost.size }

pub fn Tally.total_lost(self) -> Int { @lost.sum() }

pub fn Tally.total_output(self) -> Int { @total_unshaded() - @total_lost() }

pub spec fn lost_between(
  scene: Scene,
  wiring: Wiring,
  panels: [Panel],
  panel: Panel,
  first: Int,
  end: Int,
) -> Int {
  if not 0 <= first < end <= steps_per_year { return 0 }
  lost_between(scene, wiring, panels, panel, first, end - 1)
    + lost_at(scene.shade_at(end - 1), wiring, panels, panel)
}

pub spec fn unshaded_between(scene: Scene, first: Int, end: Int) -> Int {
  if not 0 <= first < end <= steps_per_year { return 0 }
  unshaded_between(scene, first, end - 1) + unshaded(scene.shade_at(end - 1).light)
}

// A proof knows nothing of a call that panics, so those that compare two scenes need this.
pub spec fn has_shade_between(scene: Scene, first: Int, end: Int) -> Bool {
  every when in 0..steps_per_year { not first <= when < end or scene.shade_at(when) returns _ }
}

// Whether this adds up the instants from `first` to just before `end`.
pub spec fn Tally.is_for(
  self,
  scene: Scene,
  wiring: Wiring,
  panels: [Panel],
  first: Int,
  end: Int,
) -> Bool {
  has_shade_between(scene, first, end)
    and @unshaded == unshaded_between(scene, first, end)
    and @lost.size == panels.size
    and every index, panel in panels {
      @lost[index] == lost_between(scene, wiring, panels, panel, first, end)
        and 0 <= @lost[index] <= @unshaded
        and (@lost[index] == 0 or not scene.obstacles.is_empty())
    }
}

pub fn tally(scene: Scene, wiring: Wiring, panels: [Panel], first: Int, end: Int) -> Tally {
  require 0 <= first <= end <= steps_per_year
  claim result.is_for(scene, wiring, panels, first, end)

  var sum = Tally.empty(panels.size)
  for when in first..end {
    // It has added up the instants so far.
    invariant sum.is_for(scene, wiring, panels, first, when)

    sum.add(scene.shade_at(when), wiring, panels)
  }

  sum
}

proof fn only_its_string_matters(
  scene: Scene,
  wiring: Wiring,
  some_panels: [Panel],
  others: [Panel],
  panel: Panel,
  first: Int,
  end: Int,
) {
  claim if wiring.scheme is not :strings
      or some_panels.filter(other => other.string == panel.string)
        == others.filter(other => other.string == panel.string) {
    lost_between(scene, wiring, some_panels, panel, first, end)
      == lost_between(scene, wiring, others, panel, first, end)
  }

  decreases max(end - first, 0)

  if first < end {
    only_its_string_matters(scene, wiring, some_panels, others, panel, first, end - 1)
  }
}

proof fn whole_string_is_kept(panels: [Panel], string: Int, keeps: fn(Panel) -> Bool) {
  claim if every panel in panels { panel.string != string or keeps(panel) } {
    panels.filter(keeps).filter(other => other.string == string)
      == panels.filter(other => other.string == string)
  }
}

// Whether a panel is sure to lose just what it did among those `known`.
fn is_unaffected(panel: Panel, wiring: Wiring, known: [Panel], panels: [Panel]) -> Bool {
  known.has(panel)
    and (wiring.scheme is not :strings
      or on_string(known, panel.string) == on_string(panels, panel.string))
}

// Gives the same answer as `tally`, but only works out the panels that a change can affect. This is
// already the tally for those `known`.
pub fn Tally.revised(
  self,
  known: [Panel],
  scene: Scene,
  wiring: Wiring,
  panels: [Panel],
  first: Int,
  end: Int,
) -> Tally {
  require 0 <= first <= end <= steps_per_year
  proved require @is_for(scene, wiring, known, first, end)
  claim result.is_for(scene, wiring, panels, first, end)

  fresh = panels.filter(panel => not is_unaffected(panel, wiring, known, panels))
  added = tally(scene, wiring, fresh, first, end)
  prove every panel in panels {
    if not fresh.has(panel) {
      lost_between(scene, wiring, known, panel, first, end)
        == lost_between(scene, wiring, panels, panel, first, end)
    }
  } by {
    only_its_string_matters(scene, wiring, known, panels, panel, first, end)
  }

  // A string is worked out whole or not at all.
  prove every panel in fresh {
    lost_between(scene, wiring, fresh, panel, first, end)
      == lost_between(scene, wiring, panels, panel, first, end)
  } by {
    prove if wiring.scheme is :strings {
      on_string(known, panel.string) != on_string(panels, panel.string)
    } by {
      prove on_string(panels, panel.string).has(panel)
    }

    whole_string_is_kept(
      panels,
      panel.string,
      other => not is_unaffected(other, wiring, known, panels),
    )
    only_its_string_matters(scene, wiring, fresh, panels, panel, first, end)
  }

  lost = panels.map(panel => match fresh.find(panel) {
    some(index) => added.lost[index]
    none => @lost[known.find(panel) else panic("a panel is either known or fresh")]
  })

  Tally { unshaded: @unshaded, lost }
}

fn Tally.add(edit self, now: Shade, wiring: Wiring, panels: [Panel]) {
  require @lost.size == panels.size
  claim @lost.size == panels.size and @unshaded == old @unshaded + unshaded(now.light)
  claim every index, panel in panels {
    @lost[index] == (old @lost)[index] + lost_at(now, wiring, panels, panel)
  }

  @unshaded += unshaded(now.light)
  if now.shadows.is_empty() { return }
  for index, lost in losses_at(now, wiring, panels) { @lost[index] += lost }
}
