// What the screen works out as it's drawn, and keeps for the next time.
part of app

// Returns the energy that taking the chosen obstacle away would win back, this month and over the
// year. That leaves out what another obstacle would shade anyway.
pub fn App.obstacle_cost(edit self) -> (Int, Int)? {
  claim identical(self, App { ..old self, without_obstacle: @without_obstacle })

  // Every obstacle has a cost, and nothing else does.
  claim (result is not none)
    == (@chosen() is some(index) and @shown().plan.pieces[index].shape is :obstacle(_))

  // No obstacle costs less than nothing.
  claim if result is some((in_month, in_year)) { in_month >= 0 and in_year >= 0 }

  // The cached forecast is never for another layout or another obstacle.
  spec this_month = calendar.month_of(old @when)
  claim if result is some((in_month, in_year)) {
    @chosen() is some(index)
      and @without_obstacle is some(cleared)
      and cleared.plan == @shown().plan.without(index)
      and in_year == @shown().year.lost.sum() - cleared.year.lost.sum()
      and in_month == @shown().months[this_month].lost.sum() - cleared.months[this_month].lost.sum()
  }

  index = try @chosen()
  if @shown().plan.pieces[index].is_panel() { return none }
  plan = @shown().plan.without(index)
  if @without_obstacle?.plan != plan { @without_obstacle = Forecast.of(plan) }

  (shown, cleared) = (@shown(), @without_obstacle else panic("it was just made"))
  month = calendar.month_of(@when)
  proof forecast.removing_an_obstacle_never_costs(shown, cleared, index, month)
  (
    shown.months[month].total_lost() - cleared.months[month].total_lost(),
    shown.year.total_lost() - cleared.year.total_lost(),
  )
}

// Returns what the layout on show would lose in a year under each of `Scheme.all`.
pub fn App.yearly_losses(edit self) -> List<Int> {
  claim identical(self, App { ..old self, rewired: @rewired })

  // The cached forecasts are never for another layout.
  claim result.size == 3 and @rewired.size == 3
  claim every index, scheme in Scheme.all {
    @rewired[index].plan == @shown().plan.wired(Wiring { ..@shown().plan.wiring, scheme })
      and result[index] == @rewired[index].year.lost.sum()
  }

  shown = @shown()
  @rewired = Scheme.all.map(scheme => {
    plan = shown.plan.wired(Wiring { ..shown.plan.wiring, scheme })
    nearest = if plan == shown.plan { shown } else { @rewired.get(Int(scheme)) else shown }
    nearest.revised(plan)
  })

  @rewired.map(each => each.year.total_lost())
}
