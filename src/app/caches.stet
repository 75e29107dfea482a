// What the screen works out as it's drawn, and keeps for the next time.
part of app

// Each is compared with what's on show before it's used, so an edit has nothing to clear.
pub data Caches {
  // The last forecast that `obstacle_cost` made, so that scrubbing doesn't make it again.
  without_obstacle: Forecast? = none,
  // The last forecasts that `yearly_losses` made, one for each scheme, to revise next time.
  rewired: List<Forecast> = [],
  // The last picture of the plan, so that it isn't painted again for each key that's waiting.
  painting: Frozen<Painting>? = none,
}

// Returns the energy that taking the chosen obstacle away would win back, this month and over the
// year. That leaves out what another obstacle would shade anyway.
pub fn App.obstacle_cost(edit self) -> (Int, Int)? {
  claim identical(self, App {
    ..old self,
    caches: Caches { ..old @caches, without_obstacle: @caches.without_obstacle },
  })

  // Every obstacle has a cost, and nothing else does.
  claim (result is not none)
    == (@chosen() is some(index) and @shown().plan.pieces[index].shape is :obstacle(_))

  // No obstacle costs less than nothing.
  claim if result is some((in_month, in_year)) { in_month >= 0 and in_year >= 0 }

  // The cached forecast is never for another layout or another obstacle.
  spec this_month = calendar.month_of(old @when)
  claim if result is some((in_month, in_year)) {
    @chosen() is some(index)
      and @caches.without_obstacle is some(cleared)
      and cleared.plan == @shown().plan.without(index)
      and in_year == @shown().year.lost.sum() - cleared.year.lost.sum()
      and in_month == @shown().months[this_month].lost.sum() - cleared.months[this_month].lost.sum()
  }

  index = try @chosen()
  if @shown().plan.pieces[index].is_panel() { return none }
  plan = @shown().plan.without(index)
  if @caches.without_obstacle?.plan != plan { @caches.without_obstacle = Forecast.of(plan) }

  (shown, cleared) = (@shown(), @caches.without_obstacle else panic("it was just made"))
  month = calendar.month_of(@when)
  proof forecast.removing_an_obstacle_never_costs(shown, cleared, index, month)
  (
    shown.months[month].total_lost() - cleared.months[month].total_lost(),
    shown.year.total_lost() - cleared.year.total_lost(),
  )
}

// Returns what the layout on show would lose in a year under each of `Scheme.all`.
pub fn App.yearly_losses(edit self) -> List<Int> {
  claim identical(self, App {
    ..old self,
    caches: Caches { ..old @caches, rewired: @caches.rewired },
  })

  // The cached forecasts are never for another layout.
  claim result.size == 3 and @caches.rewired.size == 3
  claim every index, scheme in Scheme.all {
    @caches.rewired[index].plan == @shown().plan.wired(Wiring { ..@shown().plan.wiring, scheme })
      and result[index] == @caches.rewired[index].year.lost.sum()
  }

  shown = @shown()
  @caches.rewired = Scheme.all.map(scheme => {
    plan = shown.plan.wired(Wiring { ..shown.plan.wiring, scheme })
    nearest = if plan == shown.plan { shown } else { @caches.rewired.get(Int(scheme)) else shown }
    nearest.revised(plan)
  })

  @caches.rewired.map(each => each.year.total_lost())
}
