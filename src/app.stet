// The planner's state, and what the user can do to it. Nothing here draws on the screen.
import ./calendar { Instant }
import ./circuit { Scheme, Wiring }
import ./forecast { Forecast }
import ./form { BadAnswer, Form }
import ./grid { Rect }
import ./layout { Layout, Refusal }
import ./layout_file { NotSaved }
import ./picture { Painting }
import ./piece { Kind, Obstacle, Orientation, Piece, Spot, StringNumber }
import ./roof { Roof, sample_roof }

// What a key can do while a piece stays in hand.
pub type Step =
  | clear_notice
  | move(right: Int, up: Int)
  | turn
  | quarter_hours(Int)
  | days(Int)
  | months(Int)
  | switch_page

// A piece that has been picked up. `held` follows the cursor anywhere, while the layout keeps the
// piece at the last place where it fitted, so that it can be carried across others.
pub data Carry {
  index: Size,
  held: Piece,
  before: Layout,
  waiting: List<Step> = [],
  // How many steps were waiting at the last `tick`.
  waiting_at_tick: Size = 0,
}

// An obstacle is as it was when the form opened. It has the index of the piece that it replaces,
// unless it's new.
pub type Subject = roof | wiring | obstacle(Obstacle, Spot, Size?)

pub data Asking { subject: Subject, form: Form }

// Whether a save has found someone else's layout in the file since the user last saved, and if so,
// whether the question about replacing it is open.
pub type Conflict = absent | asking | unsettled

pub data App {
  working: Forecast,
  // What the file held when it was last read or written.
  saved: Forecast? = none,
  conflict: Conflict = :absent,
  is_showing_saved: Bool = false,
  // The last forecast that `obstacle_cost` made, so that scrubbing doesn't make it again.
  without_obstacle: Forecast? = none,
  is_showing_wiring: Bool = false,
  // The last forecasts that `yearly_losses` made, one for each scheme, to revise next time.
  rewired: List<Forecast> = [],
  is_confirming_quit: Bool = false,
  when: Instant = calendar.at(11, 21, 12),
  cursor: Spot = Spot { x: 2, y: 2 },
  carry: Carry? = none,
  asking: Asking? = none,
  // The last picture of the plan, so that it isn't painted again for each key that's waiting.
  painting: Frozen<Painting>? = none,
  history: List<Frozen<Layout>> = [],
  // Why the last key did nothing, or what it did if that can't be seen.
  notice: Text = "",
}

pub fn App.new(take plan: Layout) -> App { App { working: Forecast.of(plan) } }

// With nothing saved, it begins by asking about the roof.
pub fn App.start(saved: Layout?) -> App {
  claim result.saved?.plan == saved
  claim if saved is some(plan) { result.working.plan == plan }

  var state = App.new(saved else Layout.new(sample_roof))
  if saved is none { state.ask_about_roof() } else { state.saved = state.working }
  state
}

pub fn App.has_unsaved_work(self) -> Bool {
  @working.plan != (@saved?.plan else Layout.new(sample_roof))
}

// The layout that the user opened or last saved, unless the file has since been found with another.
fn App.own_layout(self) -> Layout? {
  if @conflict is :absent { @saved?.plan } else { none }
}

pub fn App.save(edit self, write: fn(Layout, Layout?) fails NotSaved) {
  claim before App.save_over(_, known, _) { known == (old self).own_layout() }
  claim App.save_over.calls.size == 1
  claim @working.plan == (old @working).plan

  // What it finds in the file never becomes the user's own, so no later save replaces that either.
  claim if write_layout returned _ {
    @own_layout() == @working.plan
  } else {
    @own_layout() is none or @own_layout() == (old self).own_layout()
  }

  // It opens the question just when it finds another layout, and the question is about that one.
  claim every write_layout(_, _, _) failed problem {
    match problem {
      :another_layout(found) => @conflict is :asking and @saved?.plan == found
      else => @conflict == old @conflict and @saved?.plan == (old @saved)?.plan
    }
  }

  @save_over(@own_layout(), write) catch problem {
    if problem is :another_layout(_) { @conflict = :asking } else { @say(not_saved(problem)) }
  }
}

// Replaces the layout that the open question is about, and no other.
pub fn App.replace_theirs(edit self, write: fn(Layout, Layout?) fails NotSaved) {
  proved require @conflict is :asking
  claim before App.save_over(_, known, _) { known == (old @saved)?.plan }
  claim App.save_over.calls.size == 1
  claim @working.plan == (old @working).plan
  claim @conflict == if write_layout returned _ { Conflict.absent } else { Conflict.unsettled }

  @conflict = :unsettled
  @save_over(@saved?.plan, write) catch problem { @say(not_saved(problem)) }
}

pub fn App.keep_theirs(edit self) {
  @conflict = :unsettled
  @say("Not saved: yours is now compared with the layout in the file, which f shows.")
}

fn App.save_over(edit self, known: Layout?, write: fn(Layout, Layout?) fails NotSaved) {
  claim before write_layout(plan, expected, _) { plan == (old @working).plan and expected == known }
  claim write_layout.calls.size == 1
  claim @working.plan == (old @working).plan
  claim if write_layout returned _ { @saved?.plan == @working.plan }
  claim every write_layout(_, _, _) failed problem {
    @saved?.plan == if problem is :another_layout(found) { found } else { (old @saved)?.plan }
  }

  write_layout(@working.plan, known, write) catch problem {
    if problem is :another_layout(found) { @saved = (@saved else @working).revised(found) }
    fail problem
  }

  @saved = @working
  @conflict = :absent
  @say("Saved.")
}

// A claim can't name a callback, so it's called through this.
fn write_layout(plan: Layout, known: Layout?, write: fn(Layout, Layout?) fails NotSaved) {
  write(plan, known)
}

fn not_saved(problem: NotSaved) -> Text {
  match problem {
    :another_layout(_) => "Not saved: the file has changed again. f shows what it holds now."
    :not_a_layout => "Not saved: the file is no longer a roof layout. Move it, and press k."
    // The path comes last, since a long one is cut short. Only a folder can be missing for a save.
    :failed(e) if e.reason is :missing => "Not saved: there's no such folder ({e.path})"
    :failed(e) => "Not saved: {e.reason} ({e.path})"
  }
}

// The plan and the pane both show this one.
pub fn App.shown(self) -> read Forecast {
  if @is_showing_saved and @saved is some(saved) { saved } else { @working }
}

const nothing_saved = "Nothing is saved yet. k saves this layout, to compare others with."

pub fn App.flip(edit self) {
  if @saved is none { return @say(nothing_saved) }
  @is_showing_saved = not @is_showing_saved
}

pub fn App.restore_saved(edit self) {
  claim if old @saved is some(saved) { @working.plan == saved.plan }

  plan = @saved?.plan else return @say(nothing_saved)
  @change_to(plan)
  @is_showing_saved = false
  @say("Back at the saved layout.")
}

// The piece that's being carried, or else the one under the cursor.
pub fn App.chosen(self) -> Size? { @carry?.index else @shown().plan.piece_on(@cursor.cell()) }

// Why the piece that's being carried can't be put down here, and the cells that it would take.
pub fn App.obstruction(self) -> (Refusal, Rect)? {
  carry = try @carry
  plan = @working.plan
  (try plan.refusal(carry.held, replacing: carry.index), carry.held.footprint(plan.site))
}

// Returns the energy that taking the chosen obstacle away would win back, this month and over the
// year. That leaves out what another obstacle would shade anyway.
pub fn App.obstacle_cost(edit self) -> (Int, Int)? {
  claim identical(self, App { ..old self, without_obstacle: @without_obstacle })

  // Every obstacle has a cost, and nothing else does.
  claim (result is not none)
    == (@chosen() is some(index) and @shown().plan.pieces[index].shape is :obstacle(_))

  // No obstacle costs less than nothing.
  claim if result is some((in_month, in_year)) { in_month >= 0 and in_year >= 0 }

  // The cached forecast is never for another layout or another obstacle.
  spec this_month = calendar.month_of(old @when)
  claim if result is some((in_month, in_year)) {
    @chosen() is some(index)
      and @without_obstacle is some(cleared)
      and cleared.plan == @shown().plan.without(index)
      and in_year == @shown().year.lost.sum() - cleared.year.lost.sum()
      and in_month == @shown().months[this_month].lost.sum() - cleared.months[this_month].lost.sum()
  }

  index = try @chosen()
  if @shown().plan.pieces[index].is_panel() { return none }
  plan = @shown().plan.without(index)
  if @without_obstacle?.plan != plan { @without_obstacle = Forecast.of(plan) }

  (shown, cleared) = (@shown(), @without_obstacle else panic("it was just made"))
  month = calendar.month_of(@when)
  proof forecast.removing_an_obstacle_never_costs(shown, cleared, index, month)
  (
    shown.months[month].total_lost() - cleared.months[month].total_lost(),
    shown.year.total_lost() - cleared.year.total_lost(),
  )
}

// Returns what the layout on show would lose in a year under each of `Scheme.all`.
pub fn App.yearly_losses(edit self) -> List<Int> {
  claim identical(self, App { ..old self, rewired: @rewired })

  // The cached forecasts are never for another layout.
  claim result.size == 3 and @rewired.size == 3
  claim every index, scheme in Scheme.all {
    @rewired[index].plan == @shown().plan.wired(Wiring { ..@shown().plan.wiring, scheme })
      and result[index] == @rewired[index].year.lost.sum()
  }

  shown = @shown()
  @rewired = Scheme.all.map(scheme => {
    plan = shown.plan.wired(Wiring { ..shown.plan.wiring, scheme })
    nearest = if plan == shown.plan { shown } else { @rewired.get(Int(scheme)) else shown }
    nearest.revised(plan)
  })

  @rewired.map(each => each.year.total_lost())
}

fn App.change_to(edit self, take plan: Layout) {
  if plan == @working.plan { return }
  @history.push(Frozen.of(@working.plan))
  @working = @working.revised(plan)
}

pub fn App.undo(edit self) {
  previous = @history.pop() else return @say("There's nothing to undo.")
  @working = @working.revised(previous)
}

pub fn App.say(edit self, message: Str) { @notice = message }

fn App.chosen_or_complain(edit self) -> Size? {
  if @chosen() is none {
    @say("Nothing is under the cursor. Tab goes to the next piece.")
  }

  @chosen()
}

// A held key can repeat much faster than a year's figures are worked out. So while a piece is
// carried, steps wait for `catch_up`, and until then nothing that's on show changes.
pub fn App.request(edit self, step: Step) {
  claim if old @carry is some(carry) {
    identical(self, App { ..old self, carry: Carry { ..carry, waiting: carry.waiting + [step] } })
      and Forecast.revised never called
  }

  if edit @carry is some(carry) { carry.waiting.push(step) } else { @follow(step) }
}

pub fn App.steps_behind(self) -> Size { @carry?.waiting.size else 0 }

// Catches up once no key has come between two ticks. A tick goes ahead of the keys that were typed
// while the planner was busy, so catching up at the first would leave those a whole round behind.
pub fn App.tick(edit self) {
  edit carry = @carry else return
  if carry.waiting.size == carry.waiting_at_tick { return @catch_up() }
  carry.waiting_at_tick = carry.waiting.size
}

pub fn App.catch_up(edit self) {
  claim Forecast.revised.calls.size == 1 and @steps_behind() == 0

  plan = @follow_waiting()
  @working = @working.revised(plan)
}

// Returns the layout that the steps lead to.
fn App.follow_waiting(edit self) -> Layout {
  var plan = @working.plan
  carry = @carry else return plan
  @carry = Carry { index: carry.index, held: carry.held, before: carry.before }
  for step in carry.waiting {
    @follow(step)
    held = @carry?.held else panic("no step puts the piece down")

    // If it doesn't fit, `obstruction` says why.
    plan = plan.replacing(carry.index, held) catch _ { continue }
  }

  plan
}

fn App.follow(edit self, step: Step) {
  match step {
    :clear_notice => @notice.clear()
    :move(right, up) => @move_cursor(right, up)
    :turn => @rotate()
    :quarter_hours(count) => @when = calendar.plus_steps(@when, count)
    :days(count) => @when = calendar.plus_days(@when, count)
    :months(count) => @when = calendar.plus_months(@when, count)
    :switch_page => @is_showing_wiring = not @is_showing_wiring
  }
}

fn App.move_cursor(edit self, right: Int, up: Int) {
  target = @cursor.shifted(right, up) else return
  if edit @carry is some(carry) { carry.held.at = carry.held.at.shifted(right, up) else return }
  @cursor = target
}

// Jumps to the next piece, or to the previous one if `step` is -1.
pub fn App.choose_next(edit self, step: Int) {
  pieces = @shown().plan.pieces
  if pieces.is_empty() { return @say("Nothing has been placed yet.") }
  next = if @chosen() is some(index) { index + step } else { min(step, 0) }
  @cursor = pieces[next.floor_mod(pieces.size)].at
}

// On a panel, this adds a matching one to its right, so that repeating the key lays a row.
pub fn App.add_panel(edit self) {
  var added = Piece { at: @cursor, shape: :panel(:portrait) }
  if @chosen() is some(index)
      and @working.plan.pieces[index] is Piece { at, shape: :panel(turn), string } {
    beside = at.shifted(turn.columns, 0) else panic("the grid reaches past the roof")
    added = Piece { at: beside, shape: :panel(turn), string }
  }

  @change_to(@working.plan.adding(added) catch reason { return @say(reason.message) })
  @cursor = added.at
}

pub fn App.put_on_string(edit self, string: StringNumber) {
  plan = @working.plan
  if @chosen() is some(index) and plan.pieces[index].is_panel() {
    strung = Piece { ..plan.pieces[index], string }
    @change_to(plan.replacing(index, strung) catch _ { panic("it hasn't moved") })
  } else {
    @say("There's no panel under the cursor.")
  }
}

pub fn App.remove(edit self) {
  index = @chosen_or_complain() else return
  @change_to(@working.plan.without(index))
}

fn App.rotate(edit self) {
  index = @chosen_or_complain() else return
  current = @carry?.held else @working.plan.pieces[index]
  :panel(orientation) = current.shape else return @say("Only a panel can be turned.")
  other: Orientation = if orientation is :portrait { :landscape } else { :portrait }
  turned = Piece { ..current, shape: :panel(other) }
  if edit @carry is some(carry) {
    carry.held = turned
  } else {
    @change_to(@working.plan.replacing(index, turned) catch reason { return @say(reason.message) })
  }

  @cursor = turned.at  // The cell that the cursor was on may no longer be the panel's.
}

pub fn App.pick_up(edit self) {
  index = @chosen_or_complain() else return
  @carry = Carry { index, held: @working.plan.pieces[index], before: @working.plan }
}

pub fn App.put_down(edit self) {
  @catch_up()
  if @obstruction() is not none { return }
  carry = @carry.take() else return
  if carry.before != @working.plan { @history.push(Frozen.of(carry.before)) }
}

pub fn App.put_back(edit self) {
  _ = @follow_waiting()  // They may have changed the time or the page, too.
  carry = @carry.take() else return
  @cursor = carry.before.pieces[carry.index].at
  @working = @working.revised(carry.before)
}

pub fn App.ask_about_roof(edit self) {
  @asking = Asking { subject: :roof, form: Form.for_roof(@working.plan.site) }
}

pub fn App.ask_about_wiring(edit self) {
  @asking = Asking { subject: :wiring, form: Form.for_wiring(@working.plan.wiring) }
}

pub fn App.ask_about_new(edit self, kind: Kind) {
  // There's no use in asking for its size if not even the smallest would fit.
  smallest = Piece { at: @cursor, shape: :obstacle(Obstacle(kind, 0.05, 0.05)) }
  if @working.plan.refusal(smallest) is some(reason) { return @say(reason.message) }
  @asking = Asking {
    subject: :obstacle(Obstacle.usual(kind), @cursor, none),
    form: Form.for_new(kind, @working.plan.site),
  }
}

pub fn App.ask_about_chosen(edit self) {
  index = @chosen_or_complain() else return
  chosen = @working.plan.pieces[index]
  :obstacle(obstacle) = chosen.shape else return @say("Every panel is 1 × 1.75 m.")
  @asking = Asking {
    subject: :obstacle(obstacle, chosen.at, index),
    form: Form.for_obstacle(obstacle, @working.plan.site),
  }
}

// The form stays open if its answers are refused.
pub fn App.submit(edit self) {
  edit asking = @asking else return
  plan = answered(@working.plan, asking) catch problem {
    match problem {
      BadAnswer(answer) => asking.form.reject(answer)
      Refusal(reason) => asking.form.problem = reason.message
    }

    return
  }

  @asking = none
  @change_to(plan)
}

fn answered(plan: Layout, asking: Asking) -> Layout {
  match asking.subject {
    :roof => plan.on_roof(asking.form.roof())
    :wiring => plan.wired(asking.form.wiring())
    :obstacle(original, at, index) => {
      placed = Piece { at, shape: :obstacle(asking.form.obstacle(original)) }
      if index is some(replaced) { plan.replacing(replaced, placed) } else { plan.adding(placed) }
    }
  }
}
