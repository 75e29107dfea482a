// The proof that no obstacle costs less than nothing.
part of tally

// Taking obstacles away never makes the panels lose more in all, over any span of the year.
pub proof fn fewer_obstacles_never_cost_more(
  scene: Scene,
  cleared: Scene,
  wiring: Wiring,
  panels: [Panel],
  first: Int,
  end: Int,
) {
  require cleared.site == scene.site, every each in cleared.obstacles { scene.obstacles.has(each) }
  require has_shade_between(scene, first, end), has_shade_between(cleared, first, end)
  claim panels.sum(panel => lost_between(cleared, wiring, panels, panel, first, end))
    <= panels.sum(panel => lost_between(scene, wiring, panels, panel, first, end))
  decreases max(end - first, 0)

  if 0 <= first < end <= steps_per_year {
    fewer_obstacles_never_cost_more(scene, cleared, wiring, panels, first, end - 1)
    fewer_obstacles_shade_less(scene, cleared, end - 1)
    loss.less_shade_never_costs_more(
      scene.shade_at(end - 1),
      cleared.shade_at(end - 1),
      wiring,
      panels,
      last_string,
    )
    last_instant_adds_up(scene, wiring, panels, first, end)
    last_instant_adds_up(cleared, wiring, panels, first, end)
  }
}

proof fn fewer_obstacles_shade_less(scene: Scene, cleared: Scene, when: Instant) {
  require cleared.site == scene.site, every each in cleared.obstacles { scene.obstacles.has(each) }
  require scene.shade_at(when) returns _, cleared.shade_at(when) returns _
  claim loss.is_no_darker(cleared.shade_at(when), scene.shade_at(when))
}

proof fn last_instant_adds_up(scene: Scene, wiring: Wiring, panels: [Panel], first: Int, end: Int) {
  require 0 <= first < end <= steps_per_year, scene.shade_at(end - 1) returns _
  claim panels.sum(panel => lost_between(scene, wiring, panels, panel, first, end))
    == panels.sum(panel => lost_between(scene, wiring, panels, panel, first, end - 1))
      + loss.lost_up_to(scene.shade_at(end - 1), wiring, panels, last_string)

  spec now = scene.shade_at(end - 1)
  sums_add_up(
    panels,
    panel => lost_between(scene, wiring, panels, panel, first, end),
    panel => lost_between(scene, wiring, panels, panel, first, end - 1),
    panel => if panel.string <= last_string { lost_at(now, wiring, panels, panel) } else { 0 },
  )
}

pub proof fn tally_adds_up(
  span: Tally,
  scene: Scene,
  wiring: Wiring,
  panels: [Panel],
  first: Int,
  end: Int,
) {
  require span.is_for(scene, wiring, panels, first, end)
  claim span.lost.sum()
    == panels.sum(panel => lost_between(scene, wiring, panels, panel, first, end))
}
