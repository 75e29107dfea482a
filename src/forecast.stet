// A layout together with its losses. Only this module can pair the two, so they never disagree.
import ./calendar { Month, month_start, steps_per_year }
import ./layout { Layout }
import ./loss { Tally, lost_between }
import ./piece { Panel }
import ./shade { Scene }

pub type Forecast {
  pub readonly plan: Layout,
  pub readonly months: List<Tally>,
  pub readonly year: Tally,
}
  claim is_tally_of(@year, @plan, 0, steps_per_year)
  claim @months.size == 12
  claim every month in 0..12 {
    is_tally_of(@months[month], @plan, month_start(month), month_start(month + 1))
  }

spec fn is_tally_of(sum: Tally, plan: Layout, first: Int, end: Int) -> Bool {
  sum.lost.size == plan.panels().size and every index, panel in plan.panels() {
    sum.lost[index] == lost_between(Scene.of(plan), panel, first, end)
      and 0 <= sum.lost[index] <= sum.unshaded
  }
}

pub fn Forecast.of(take plan: Layout) -> Forecast {
  claim result.plan == plan

  (scene, panels) = (Scene.of(plan), plan.panels())
  var months = List<Tally>(), year = Tally.empty(panels.size)
  for month in 0..12 {
    invariant months.size == month and is_tally_of(year, plan, 0, month_start(month))
    invariant every past in 0..month {
      is_tally_of(months[past], plan, month_start(past), month_start(past + 1))
    }

    (first, end) = (month_start(month), month_start(month + 1))
    sum = loss.tally(scene, panels, first, end)
    prove every panel in panels {
      lost_between(scene, panel, 0, end)
        == lost_between(scene, panel, 0, first) + lost_between(scene, panel, first, end)
    } by {
      spans_join(scene, panel, first, end)
    }

    year = year.plus(sum)
    months.push(sum)
  }

  Forecast { plan, months, year }
}

proof fn spans_join(scene: Scene, panel: Panel, middle: Int, end: Int) {
  require 0 <= middle <= end <= steps_per_year
  claim lost_between(scene, panel, 0, end)
    == lost_between(scene, panel, 0, middle) + lost_between(scene, panel, middle, end)

  if middle < end { spans_join(scene, panel, middle, end - 1) }
}

pub spec fn yearly_loss(plan: Layout, index: Int) -> Int {
  panel = plan.panels().get(index) else return 0
  lost_between(Scene.of(plan), panel, 0, steps_per_year)
}

// Returns the panel that loses the most over the year, or the first of several that tie. No panel
// is the worst if none loses anything.
pub fn Forecast.worst(self) -> Size? {
  claim if result is some(worst) {
    worst < @plan.panels().size
      and yearly_loss(@plan, worst) > 0
      and every other in 0..@plan.panels().size {
        yearly_loss(@plan, other) <= yearly_loss(@plan, worst)
      }
  }

  claim if result is none {
    every other in 0..@plan.panels().size { yearly_loss(@plan, other) == 0 }
  }

  worst = try @year.lost.find_max_by(lost => lost)
  if @year.lost[worst] > 0 { worst } else { none }
}
