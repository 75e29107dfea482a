// Catching up with a key that's held while a piece is carried.
//
// A key can repeat much faster than a year's figures are worked out. So while a piece is carried,
// what the keys ask for waits in a backlog, and nothing that's on show changes. A timer ticks for
// as long as there's a backlog. Once no key has come between two ticks, the planner does all that's
// waiting, and works out the figures just once. A key that needs the result, as Space does, doesn't
// wait for a tick.
part of app

// What a key asks for, if it works both with a piece in hand and without one.
pub type Action =
  | clear_notice
  | move(right: Int, up: Int)
  | turn
  | quarter_hours(Int)
  | days(Int)
  | months(Int)
  | switch_page

pub data Backlog { actions: List<Action> = [], size_at_tick: Size = 0 }

// With nothing in hand, the action is done at once.
pub fn App.request(edit self, action: Action) {
  claim if old @carry is some(carry) {
    identical(self, App {
      ..old self,
      carry: Carry {
        ..carry,
        backlog: Backlog { ..carry.backlog, actions: carry.backlog.actions + [action] },
      },
    }) and Forecast.revised never called
  }

  if edit @carry is some(carry) { carry.backlog.actions.push(action) } else { @perform(action) }
}

fn App.perform(edit self, action: Action) {
  match action {
    :clear_notice => @notice.clear()
    :move(right, up) => @move_cursor(right, up)
    :turn => @rotate()
    :quarter_hours(count) => @when = calendar.plus_steps(@when, count)
    :days(count) => @when = calendar.plus_days(@when, count)
    :months(count) => @when = calendar.plus_months(@when, count)
    :switch_page => @is_showing_wiring = not @is_showing_wiring
  }
}

// About a second of a held key.
const keys_when_far_behind = 30

// This fits between two repeats of a key, so each is drawn for as long as the planner keeps up.
const within_a_repeat = 1ms

// This doesn't, so it's only quiet for that long once the key has been let go.
const longer_than_a_repeat = 100ms

// Returns none if nothing is waiting. Once it's far behind, the planner waits for the key to be let
// go. Figures that it began sooner would be out of date, and would hold up those that matter.
pub fn App.time_between_ticks(self) -> Duration? {
  carry = try @carry
  if carry.backlog.actions.is_empty() { return none }
  keys = carry.backlog.actions.count(action => action is not :clear_notice)
  if keys < keys_when_far_behind { within_a_repeat } else { longer_than_a_repeat }
}

// A tick goes ahead of the keys that were typed while the planner was busy, so catching up at the
// first would leave those a whole round behind.
pub fn App.tick(edit self) {
  edit carry = @carry else return
  if carry.backlog.actions.size == carry.backlog.size_at_tick { return @catch_up() }
  carry.backlog.size_at_tick = carry.backlog.actions.size
}

pub fn App.catch_up(edit self) {
  claim Forecast.revised.calls.size == if old @carry is none { 0 } else { 1 }
  claim if @carry is some(carry) { carry.backlog.actions.is_empty() }

  @perform_backlog()
  if @carry is some(carry) { @working = @working.revised(carry.layout()) }
}

// This moves the piece in hand, the cursor, the time and the page, but not the layout or its
// figures.
fn App.perform_backlog(edit self) {
  edit carry = @carry else return
  backlog = replace(edit carry.backlog, Backlog {})
  for action in backlog.actions { @perform(action) }
}
