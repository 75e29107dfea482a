// What shade costs each panel over a span of instants, in the units of loss.stet.
part tally/cost_rules

import ./calendar { Instant, steps_per_year }
import ./circuit { Wiring }
import ./loss { losses_at, lost_at, on_string, unshaded }
import ./piece { Panel, last_string }
import ./shade { Scene, Shade }
import ./sums { sums_add_up }

// `unshaded` is the same for every panel, and `lost` has an entry for each.
pub data Tally { unshaded: Int, lost: List<Int> }

pub fn Tally.empty(panels: Size) -> Tally { Tally { unshaded: 0, lost: List.filled(panels, 0) } }

pub fn Tally.plus(self, other: Tally) -> Tally {
  require @lost.size == other.lost.size

  Tally {
    unshaded: @unshaded + other.unshaded,
    lost: List.filled_by(@lost.size, index => @lost[index] + other.lost[index]),
  }
}

pub fn Tally.total_unshaded(self) -> Int { @unshaded * @lost.size }

pub fn Tally.total_lost(self) -> Int { @lost.sum() }

pub fn Tally.total_output(self) -> Int { @total_unshaded() - @total_lost() }

pub spec fn lost_between(
  scene: Scene,
  wiring: Wiring,
  panels: [Panel],
  panel: Panel,
  first: Int,
  end: Int,
) -> Int {
  if not 0 <= first < end <= steps_per_year { return 0 }
  lost_between(scene, wiring, panels, panel, first, end - 1)
    + lost_at(scene.shade_at(end - 1), wiring, panels, panel)
}

pub spec fn unshaded_between(scene: Scene, first: Int, end: Int) -> Int {
  if not 0 <= first < end <= steps_per_year { return 0 }
  unshaded_between(scene, first, end - 1) + unshaded(scene.shade_at(end - 1).light)
}

// A proof knows nothing of a call that panics, so those that compare two scenes need this.
pub spec fn has_shade_between(scene: Scene, first: Int, end: Int) -> Bool {
  every when in 0..steps_per_year { not first <= when < end or scene.shade_at(when) returns _ }
}

// Whether this adds up the instants from `first` to just before `end`.
pub spec fn Tally.is_for(
  self,
  scene: Scene,
  wiring: Wiring,
  panels: [Panel],
  first: Int,
  end: Int,
) -> Bool {
  has_shade_between(scene, first, end)
    and @unshaded == unshaded_between(scene, first, end)
    and @lost.size == panels.size
    and every index, panel in panels {
      @lost[index] == lost_between(scene, wiring, panels, panel, first, end)
        and 0 <= @lost[index] <= @unshaded
        and (@lost[index] == 0 or not scene.obstacles.is_empty())
    }
}

pub fn Tally.of(scene: Scene, wiring: Wiring, panels: [Panel], first: Int, end: Int) -> Tally {
  require 0 <= first <= end <= steps_per_year
  claim result.is_for(scene, wiring, panels, first, end)

  var sum = Tally.empty(panels.size)
  for when in first..end {
    // It has added up the instants so far.
    invariant sum.is_for(scene, wiring, panels, first, when)

    sum.add(scene.shade_at(when), wiring, panels)
  }

  sum
}

proof fn only_its_string_matters(
  scene: Scene,
  wiring: Wiring,
  some_panels: [Panel],
  others: [Panel],
  panel: Panel,
  first: Int,
  end: Int,
) {
  claim if wiring.scheme is not :strings
      or on_string(some_panels, panel.string) == on_string(others, panel.string) {
    lost_between(scene, wiring, some_panels, panel, first, end)
      == lost_between(scene, wiring, others, panel, first, end)
  }

  decreases max(end - first, 0)

  if first < end {
    only_its_string_matters(scene, wiring, some_panels, others, panel, first, end - 1)
  }
}

proof fn whole_string_is_kept(panels: [Panel], string: Int, keeps: fn(Panel) -> Bool) {
  claim if every panel in panels { panel.string != string or keeps(panel) } {
    on_string(panels.filter(keeps), string) == on_string(panels, string)
  }
}

// Whether a panel is sure to lose just what it did among those `known`.
fn is_unaffected(panel: Panel, wiring: Wiring, known: [Panel], panels: [Panel]) -> Bool {
  known.has(panel)
    and (wiring.scheme is not :strings or is_string_unchanged(panel.string, known, panels))
}

// `on_string` is only for claims, which mustn't share code with what they check.
fn is_string_unchanged(string: Int, known: [Panel], panels: [Panel]) -> Bool {
  claim result == (on_string(known, string) == on_string(panels, string))

  known.filter(panel => panel.string == string) == panels.filter(panel => panel.string == string)
}

// Gives the same answer as `Tally.of`, but only works out the panels that a change can affect. This
// is already the tally for those `known`.
pub fn Tally.revised(
  self,
  known: [Panel],
  scene: Scene,
  wiring: Wiring,
  panels: [Panel],
  first: Int,
  end: Int,
) -> Tally {
  require 0 <= first <= end <= steps_per_year
  proved require @is_for(scene, wiring, known, first, end)
  claim result.is_for(scene, wiring, panels, first, end)

  fresh = panels.filter(panel => not is_unaffected(panel, wiring, known, panels))
  added = Tally.of(scene, wiring, fresh, first, end)
  prove every panel in panels {
    if not fresh.has(panel) {
      lost_between(scene, wiring, known, panel, first, end)
        == lost_between(scene, wiring, panels, panel, first, end)
    }
  } by {
    only_its_string_matters(scene, wiring, known, panels, panel, first, end)
  }

  // A string is worked out whole or not at all.
  prove every panel in fresh {
    lost_between(scene, wiring, fresh, panel, first, end)
      == lost_between(scene, wiring, panels, panel, first, end)
  } by {
    // A fresh panel's string has changed, so all of its panels are fresh.
    prove if wiring.scheme is :strings {
      on_string(known, panel.string) != on_string(panels, panel.string)
    } by {
      prove on_string(panels, panel.string).has(panel)
    }

    whole_string_is_kept(
      panels,
      panel.string,
      other => not is_unaffected(other, wiring, known, panels),
    )
    only_its_string_matters(scene, wiring, fresh, panels, panel, first, end)
  }

  lost = panels.map(panel => match fresh.find(panel) {
    some(index) => added.lost[index]
    none => @lost[known.find(panel) else panic("a panel is either known or fresh")]
  })

  Tally { unshaded: @unshaded, lost }
}

fn Tally.add(edit self, now: Shade, wiring: Wiring, panels: [Panel]) {
  require @lost.size == panels.size
  claim @lost.size == panels.size and @unshaded == old @unshaded + unshaded(now.light)
  claim every index, panel in panels {
    @lost[index] == (old @lost)[index] + lost_at(now, wiring, panels, panel)
  }

  @unshaded += unshaded(now.light)
  if now.shadows.is_empty() { return }
  for index, lost in losses_at(now, wiring, panels) { @lost[index] += lost }
}
