// What shade costs each panel, at an instant or over a span of them.
//
// Energy is counted in whole units, so that sums are exact and ties are real. One unit is one watt
// per square meter, on one cell, for one step of the calendar.
import ./calendar { Instant, steps_per_year }
import ./piece { Panel, cells_per_panel }
import ./shade { Scene, Shade }
import ./sun { Light }

// What a panel makes under 1,000 W/m².
pub const panel_watts = 400

pub fn kilowatt_hours(energy: Int) -> F64 {
  F64(energy) * F64(panel_watts) / 1e6 / F64(cells_per_panel * calendar.steps_per_hour)
}

fn shaded_cells(now: Shade, panel: Panel) -> Int {
  claim result == range_list(0, cells_per_panel).count(index => now.covers(panel.cell(index)))

  // Most of the time, no shadow is anywhere near.
  area = panel.area()
  if not now.shadows.any(shadow => shadow.bounds.overlaps(area)) { return 0 }

  var count = 0
  for index in 0..cells_per_panel {
    if now.covers(panel.cell(index)) { count += 1 }
  }

  count
}

// What a panel makes in one step if nothing shades it.
pub fn unshaded(light: Light) -> Int { (light.direct + light.diffuse) * cells_per_panel }

pub fn lost_at(now: Shade, panel: Panel) -> Int {
  claim result
    == now.light.direct
      * range_list(0, cells_per_panel).count(index => now.covers(panel.cell(index)))
  claim 0 <= result <= unshaded(now.light)
  claim if now.shadows.is_empty() { result == 0 }

  now.light.direct * shaded_cells(now, panel)
}

// `unshaded` is the same for every panel, and `lost` has an entry for each.
pub data Tally { unshaded: Int, lost: List<Int> }

pub fn Tally.empty(panels: Size) -> Tally { Tally { unshaded: 0, lost: List.filled(panels, 0) } }

pub fn Tally.plus(self, other: Tally) -> Tally {
  require @lost.size == other.lost.size

  Tally {
    unshaded: @unshaded + other.unshaded,
    lost: List.filled_by(@lost.size, index => @lost[index] + other.lost[index]),
  }
}

pub fn Tally.total_unshaded(self) -> Int { @unshaded * @lost.size }

pub fn Tally.total_lost(self) -> Int { @lost.sum() }

pub fn Tally.total_output(self) -> Int { @total_unshaded() - @total_lost() }

pub spec fn lost_between(scene: Scene, panel: Panel, first: Int, end: Int) -> Int {
  if not 0 <= first < end <= steps_per_year { return 0 }
  lost_between(scene, panel, first, end - 1) + lost_at(scene.shade_at(end - 1), panel)
}

// Adds up the instants from `first` to just before `end`.
pub fn tally(scene: Scene, panels: [Panel], first: Int, end: Int) -> Tally {
  require 0 <= first <= end <= steps_per_year
  claim result.lost.size == panels.size
  claim every index, panel in panels {
    result.lost[index] == lost_between(scene, panel, first, end)
  }

  claim every lost in result.lost { 0 <= lost <= result.unshaded }
  claim if scene.solids.is_empty() {
    every lost in result.lost { lost == 0 }
  }

  var sum = Tally.empty(panels.size)
  for when in first..end {
    invariant sum.lost.size == panels.size
    invariant every index, panel in panels {
      sum.lost[index] == lost_between(scene, panel, first, when)
    }

    invariant every lost in sum.lost { 0 <= lost <= sum.unshaded }
    invariant if scene.solids.is_empty() {
      every lost in sum.lost { lost == 0 }
    }

    sum.add(scene.shade_at(when), panels)
  }

  sum
}

fn Tally.add(edit self, now: Shade, panels: [Panel]) {
  require @lost.size == panels.size
  claim @lost.size == panels.size and @unshaded == old @unshaded + unshaded(now.light)
  claim every index, panel in panels { @lost[index] == (old @lost)[index] + lost_at(now, panel) }

  @unshaded += unshaded(now.light)
  for index, panel in panels { @lost[index] += lost_at(now, panel) }
}
