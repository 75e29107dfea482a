// Picking a piece up, and putting it down or back.
part of app

// A piece that has been picked up. `held` follows the cursor anywhere, while the layout keeps the
// piece at the last place where it fitted, so that it can be carried across others.
pub data Carry {
  index: Size,
  held: Piece,
  before: Layout,
  waiting: List<Step> = [],
  // How many steps were waiting at the last `tick`.
  waiting_at_tick: Size = 0,
}

pub fn App.pick_up(edit self) {
  index = @chosen_or_complain() else return
  @carry = Carry { index, held: @working.plan.pieces[index], before: @working.plan }
}

pub fn App.put_down(edit self) {
  @catch_up()
  if @obstruction() is not none { return }
  carry = @carry.take() else return
  if carry.before != @working.plan { @history.push(Frozen.of(carry.before)) }
}

pub fn App.put_back(edit self) {
  _ = @follow_waiting()  // They may have changed the time or the page, too.
  carry = @carry.take() else return
  @cursor = carry.before.pieces[carry.index].at
  @working = @working.revised(carry.before)
}

// Why the piece that's being carried can't be put down here, and the cells that it would take.
pub fn App.obstruction(self) -> (Refusal, Rect)? {
  carry = try @carry
  plan = @working.plan
  (try plan.refusal(carry.held, replacing: carry.index), carry.held.footprint(plan.site))
}
