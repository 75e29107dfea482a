// The planner's state, and what the user can do to it. Nothing here knows about the screen.
import ./calendar { Instant }
import ./forecast { Forecast }
import ./layout { Layout }
import ./piece { Spot }

pub data App {
  working: Forecast,
  when: Instant = calendar.at(11, 21, 12),
  cursor: Spot = Spot { x: 2, y: 2 },
}

pub fn App.new(take plan: Layout) -> App { App { working: Forecast.of(plan) } }
