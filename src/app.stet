// The planner's state, and what's on show and under the cursor. Each part has one kind of thing
// that the user can do to it. Nothing here draws on the screen.
part app/caches, app/carrying, app/catching_up, app/editing, app/forms, app/saving

import ./calendar { Instant }
import ./circuit { Scheme, Wiring }
import ./forecast { Forecast }
import ./form { BadAnswer, Form }
import ./grid { Rect }
import ./layout { Layout, Refusal }
import ./layout_file { NotSaved }
import ./picture { Painting }
import ./piece { Kind, Obstacle, Orientation, Piece, Spot, StringNumber }
import ./roof { Roof, sample_roof }

// A box that's open over the plan, and takes every key.
pub type Dialog = form(Subject, Form) | confirm_quit | confirm_replace

pub data App {
  working: Forecast,
  history: List<Frozen<Layout>> = [],
  saved: Saved? = none,
  is_showing_saved: Bool = false,
  is_showing_wiring: Bool = false,
  when: Instant = calendar.at(11, 21, 12),
  cursor: Spot = Spot { x: 2, y: 2 },
  carry: Carry? = none,
  dialog: Dialog? = none,
  // Why the last key did nothing, or what it did if that can't be seen.
  notice: Text = "",
  caches: Caches = Caches {},
}

pub fn App.new(take plan: Layout) -> App { App { working: Forecast.of(plan) } }

// With nothing saved, it begins by asking about the roof.
pub fn App.start(saved: Layout?) -> App {
  claim result.saved_layout() == saved
  claim if saved is some(plan) { result.working.plan == plan }

  var state = App.new(saved else Layout.new(sample_roof))
  if saved is none {
    state.ask_about_roof()
  } else {
    state.saved = Saved { forecast: state.working, is_own: true }
  }

  state
}

// The plan and the pane both show this one.
pub fn App.shown(self) -> read Forecast {
  if @is_showing_saved and @saved is some(saved) { saved.forecast } else { @working }
}

// What the pane compares that with.
pub fn App.baseline(self) -> read Forecast? {
  if not @is_showing_saved and @saved is some(saved) { saved.forecast } else { none }
}

// The piece that's being carried, or else the one under the cursor.
pub fn App.chosen(self) -> Size? { @carry?.index else @shown().plan.piece_on(@cursor.cell()) }

pub fn App.say(edit self, message: Str) { @notice = message }

fn App.chosen_or_complain(edit self) -> Size? {
  if @chosen() is none {
    @say("Nothing is under the cursor. Tab goes to the next piece.")
  }

  @chosen()
}

fn App.move_cursor(edit self, right: Int, up: Int) {
  target = @cursor.shifted(right, up) else return
  if edit @carry is some(carry) {
    at = carry.held.at.shifted(right, up) else return
    carry.hold(Piece { ..carry.held, at })
  }

  @cursor = target
}

// Jumps to the next piece, or to the previous one if `step` is -1.
pub fn App.choose_next(edit self, step: Int) {
  pieces = @shown().plan.pieces
  if pieces.is_empty() { return @say("Nothing has been placed yet.") }
  next = if @chosen() is some(index) { index + step } else { min(step, 0) }
  @cursor = pieces[next.floor_mod(pieces.size)].at
}
