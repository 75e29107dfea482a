// Catching up with a key that's held while a piece is carried.
part of app

// What a key can do while a piece stays in hand.
pub type Step =
  | clear_notice
  | move(right: Int, up: Int)
  | turn
  | quarter_hours(Int)
  | days(Int)
  | months(Int)
  | switch_page

// A held key can repeat much faster than a year's figures are worked out. So while a piece is
// carried, steps wait for `catch_up`, and until then nothing that's on show changes.
pub fn App.request(edit self, step: Step) {
  claim if old @carry is some(carry) {
    identical(self, App { ..old self, carry: Carry { ..carry, waiting: carry.waiting + [step] } })
      and Forecast.revised never called
  }

  if edit @carry is some(carry) { carry.waiting.push(step) } else { @follow(step) }
}

pub fn App.steps_behind(self) -> Size { @carry?.waiting.size else 0 }

// Catches up once no key has come between two ticks. A tick goes ahead of the keys that were typed
// while the planner was busy, so catching up at the first would leave those a whole round behind.
pub fn App.tick(edit self) {
  edit carry = @carry else return
  if carry.waiting.size == carry.waiting_at_tick { return @catch_up() }
  carry.waiting_at_tick = carry.waiting.size
}

pub fn App.catch_up(edit self) {
  claim Forecast.revised.calls.size == 1 and @steps_behind() == 0

  plan = @follow_waiting()
  @working = @working.revised(plan)
}

// Returns the layout that the steps lead to.
fn App.follow_waiting(edit self) -> Layout {
  var plan = @working.plan
  carry = @carry else return plan
  @carry = Carry { index: carry.index, held: carry.held, before: carry.before }
  for step in carry.waiting {
    @follow(step)
    held = @carry?.held else panic("no step puts the piece down")

    // If it doesn't fit, `obstruction` says why.
    plan = plan.replacing(carry.index, held) catch _ { continue }
  }

  plan
}

fn App.follow(edit self, step: Step) {
  match step {
    :clear_notice => @notice.clear()
    :move(right, up) => @move_cursor(right, up)
    :turn => @rotate()
    :quarter_hours(count) => @when = calendar.plus_steps(@when, count)
    :days(count) => @when = calendar.plus_days(@when, count)
    :months(count) => @when = calendar.plus_months(@when, count)
    :switch_page => @is_showing_wiring = not @is_showing_wiring
  }
}
