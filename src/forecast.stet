// A layout together with its losses. Only this module can pair the two, so they never disagree.
import cores
import ./calendar { Month, month_start, steps_per_year }
import ./circuit { Wiring }
import ./layout { Layout }
import ./piece { Panel }
import ./shade { Scene }
import ./tally { Tally, lost_between, unshaded_between }

pub type Forecast {
  pub readonly plan: Layout,
  pub readonly months: List<Tally>,
  pub readonly year: Tally,
}
  claim are_months_of(@months, @plan)
  claim @year.is_for(Scene.of(@plan), @plan.wiring, @plan.panels(), 0, steps_per_year)

spec fn are_months_of(months: [Tally], plan: Layout) -> Bool {
  months.size == 12 and every month in 0..12 {
    months[month].is_for(
      Scene.of(plan),
      plan.wiring,
      plan.panels(),
      month_start(month),
      month_start(month + 1),
    )
  }
}

const all_months: [Month; 12] = [0, 1, 2, 3, 4, 5, 6, 7, 8, 9, 10, 11]

pub fn Forecast.of(take plan: Layout) -> Forecast {
  claim result.plan == plan

  (scene, panels) = (Scene.of(plan), plan.panels())
  months = cores.map(all_months, month => {
    Tally.of(scene, plan.wiring, panels, month_start(month), month_start(month + 1))
  })

  with_year(plan, months)
}

// Gives the same answer as `Forecast.of`, and much sooner if only some panels have changed.
pub fn Forecast.revised(self, take plan: Layout) -> Forecast {
  claim result.plan == plan

  if plan == @plan { return self }
  if Scene.of(plan) != Scene.of(@plan) or plan.wiring != @plan.wiring { return Forecast.of(plan) }
  panels = plan.panels()
  months = cores.map(all_months, month => @month_with(month, panels))
  with_year(plan, months)
}

fn Forecast.month_with(self, month: Month, panels: [Panel]) -> Tally {
  claim result.is_for(
    Scene.of(@plan),
    @plan.wiring,
    panels,
    month_start(month),
    month_start(month + 1),
  )

  (first, end) = (month_start(month), month_start(month + 1))
  @months[month].revised(@plan.panels(), Scene.of(@plan), @plan.wiring, panels, first, end)
}

fn with_year(take plan: Layout, take months: List<Tally>) -> Forecast {
  proved require are_months_of(months, plan)
  claim result.plan == plan

  spec scene = Scene.of(plan)
  panels = plan.panels()
  var year = Tally.empty(panels.size)
  for month in 0..12 {
    invariant year.is_for(scene, plan.wiring, panels, 0, month_start(month))

    spec first = month_start(month)
    spec end = month_start(month + 1)
    proof spans_join(scene, plan.wiring, panels, first, end)
    year = year.plus(months[month])
  }

  Forecast { plan, months, year }
}

proof fn spans_join(scene: Scene, wiring: Wiring, panels: [Panel], middle: Int, end: Int) {
  require 0 <= middle <= end <= steps_per_year
  claim unshaded_between(scene, 0, end)
    == unshaded_between(scene, 0, middle) + unshaded_between(scene, middle, end)
  claim every panel: Panel {
    lost_between(scene, wiring, panels, panel, 0, end)
      == lost_between(scene, wiring, panels, panel, 0, middle)
        + lost_between(scene, wiring, panels, panel, middle, end)
  }

  if middle < end { spans_join(scene, wiring, panels, middle, end - 1) }
}

pub proof fn removing_an_obstacle_never_costs(
  whole: Forecast,
  cleared: Forecast,
  index: Size,
  month: Month,
) {
  require index < whole.plan.pieces.size, not whole.plan.pieces[index].is_panel()
  require cleared.plan == whole.plan.without(index)
  claim cleared.months[month].lost.sum() <= whole.months[month].lost.sum()
  claim cleared.year.lost.sum() <= whole.year.lost.sum()

  spec scene = Scene.of(whole.plan)
  spec fewer = Scene.of(cleared.plan)
  spec wiring = whole.plan.wiring
  spec panels = whole.plan.panels()
  spec first = month_start(month)
  spec end = month_start(month + 1)
  layout.obstacle_leaves_the_panels(whole.plan, index)
  tally.tally_adds_up(whole.months[month], scene, wiring, panels, first, end)
  tally.tally_adds_up(cleared.months[month], fewer, wiring, panels, first, end)
  tally.tally_adds_up(whole.year, scene, wiring, panels, 0, steps_per_year)
  tally.tally_adds_up(cleared.year, fewer, wiring, panels, 0, steps_per_year)
  tally.fewer_obstacles_never_cost_more(scene, fewer, wiring, panels, first, end)
  tally.fewer_obstacles_never_cost_more(scene, fewer, wiring, panels, 0, steps_per_year)
}

pub spec fn yearly_loss(plan: Layout, index: Int) -> Int {
  panel = plan.panels().get(index) else return 0
  lost_between(Scene.of(plan), plan.wiring, plan.panels(), panel, 0, steps_per_year)
}

// Returns the panel that loses the most over the year, or the first of several that tie. No panel
// is the worst if none loses anything.
pub fn Forecast.worst(self) -> Size? {
  claim if result is some(worst) {
    worst < @plan.panels().size
      and yearly_loss(@plan, worst) > 0
      and every other in 0..@plan.panels().size {
        yearly_loss(@plan, other) <= yearly_loss(@plan, worst)
      }
  }

  claim if result is some(worst) {
    every earlier in 0..worst { yearly_loss(@plan, earlier) < yearly_loss(@plan, worst) }
  }

  claim if result is none {
    every other in 0..@plan.panels().size { yearly_loss(@plan, other) == 0 }
  }

  worst = try @year.lost.find_max_by(lost => lost)
  if @year.lost[worst] > 0 { worst } else { none }
}
