// The changes that a single key makes to the layout, and undoing them.
part of app

fn App.change_to(edit self, take plan: Layout) {
  if plan == @working.plan { return }
  @history.push(Frozen.of(@working.plan))
  @working = @working.revised(plan)
}

pub fn App.undo(edit self) {
  previous = @history.pop() else return @say("There's nothing to undo.")
  @working = @working.revised(previous)
}

// On a panel, this adds a matching one to its right, so that repeating the key lays a row.
pub fn App.add_panel(edit self) {
  var added = Piece { at: @cursor, shape: :panel(:portrait) }
  if @chosen() is some(index)
      and @working.plan.pieces[index] is Piece { at, shape: :panel(turn), string } {
    beside = at.shifted(turn.columns, 0) else panic("the grid reaches past the roof")
    added = Piece { at: beside, shape: :panel(turn), string }
  }

  @change_to(@working.plan.adding(added) catch reason { return @say(reason.message) })
  @cursor = added.at
}

pub fn App.put_on_string(edit self, string: StringNumber) {
  plan = @working.plan
  if @chosen() is some(index) and plan.pieces[index].is_panel() {
    strung = Piece { ..plan.pieces[index], string }
    @change_to(plan.replacing(index, strung) catch _ { panic("it hasn't moved") })
  } else {
    @say("There's no panel under the cursor.")
  }
}

pub fn App.remove(edit self) {
  index = @chosen_or_complain() else return
  @change_to(@working.plan.without(index))
}

fn App.rotate(edit self) {
  index = @chosen_or_complain() else return
  current = @carry?.held else @working.plan.pieces[index]
  :panel(orientation) = current.shape else return @say("Only a panel can be turned.")
  other: Orientation = if orientation is :portrait { :landscape } else { :portrait }
  turned = Piece { ..current, shape: :panel(other) }
  if edit @carry is some(carry) {
    carry.hold(turned)
  } else {
    @change_to(@working.plan.replacing(index, turned) catch reason { return @say(reason.message) })
  }

  @cursor = turned.at  // The cell that the cursor was on may no longer be the panel's.
}
