// Picking a piece up, and putting it down or back.
part of app

// A piece that has been picked up. `held` follows the cursor anywhere, so that it can be carried
// across others, while the layout has it at `last_fit`, the last place where it fitted.
pub data Carry {
  index: Size,
  held: Piece,
  last_fit: Piece,
  before: Layout,
  backlog: Backlog = Backlog {},
}

// If it doesn't fit, `obstruction` says why.
fn Carry.hold(edit self, moved: Piece) {
  @held = moved
  if @before.refusal(moved, replacing: @index) is none { @last_fit = moved }
}

fn Carry.layout(self) -> Layout {
  @before.replacing(@index, @last_fit) catch _ { panic("it fitted there") }
}

pub fn App.pick_up(edit self) {
  index = @chosen_or_complain() else return
  held = @working.plan.pieces[index]
  @carry = Carry { index, held, last_fit: held, before: @working.plan }
}

pub fn App.put_down(edit self) {
  @catch_up()
  if @obstruction() is not none { return }
  carry = @carry.take() else return
  if carry.before != @working.plan { @history.push(Frozen.of(carry.before)) }
}

pub fn App.put_back(edit self) {
  @perform_backlog()  // The move is dropped, but not a change of time or page.
  carry = @carry.take() else return
  @cursor = carry.before.pieces[carry.index].at
  @working = @working.revised(carry.before)
}

// Why the piece that's being carried can't be put down here, and the cells that it would take.
pub fn App.obstruction(self) -> (Refusal, Rect)? {
  carry = try @carry
  plan = @working.plan
  (try plan.refusal(carry.held, replacing: carry.index), carry.held.footprint(plan.site))
}
