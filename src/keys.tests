import ./driver {
  Driver, delete, down, escape, left, page_down, page_up, readme_example, right, shift_down,
  shift_right, shift_tab, shift_up, up,
}
import ./forecast
import ./piece { Piece, Spot }
import ./reading { figures, lost_figures }
import ./roof { Roof, sample_roof }
import ./samples { panel, usual }

test "the arrows scrub through the hours and the seasons" {
  var user = Driver.on(sample_roof)
  expect user.press("").contains("21 Dec 12:00")
  expect user.press("{right}{right}{left}").contains("21 Dec 12:15")
  expect user.press("{up}{up}{up}{down}").contains("4 Jan 12:15")
  expect user.press("{shift_right}{shift_down}").contains("3 Jan 13:15")
  expect user.press(page_up).contains("3 Feb 13:15")
}

test "a month keeps its day if it can, and the time goes round without changing the date" {
  var user = Driver.after("")
  expect user.press(shift_up.repeat(10)).contains("31 Dec 12:00")
  expect user.press(page_down).contains("30 Nov 12:00")
  expect user.press(page_down).contains("30 Oct 12:00")
  expect user.press(shift_right.repeat(12)).contains("30 Oct 00:00")
  expect user.press(left).contains("30 Oct 23:45")
}

fn pieces_after(pieces: [Piece], keys: [Str]) -> List<Piece> {
  var user = Driver.on(sample_roof, pieces)
  for group in keys { _ = user.press(group) }
  user.state.working.plan.pieces
}

test "the status line gives the cursor's place as a tape would" {
  var user = Driver.on(sample_roof)
  expect user.press("Dw").contains("Cursor: 1.5 m from the left, 0.75 m up from the eave")
  expect user.press("AASS").contains("0.5 m left of the roof, 1.25 m out from the eave")
}

test "the cursor goes past the ridge, and stops 50 m from the left side and the eave" {
  var user = Driver.after("")
  expect user.press("D".repeat(11) + "W".repeat(7))
    .contains("Cursor: 1.5 m right of the roof, 1.5 m behind the ridge")
  expect user.press("A".repeat(80) + "S".repeat(80))
    .contains("Cursor: 49.5 m left of the roof, 49.5 m out from the eave")
  expect user.press("a".repeat(8) + "s".repeat(8))
    .contains("Cursor: 50 m left of the roof, 50 m out from the eave")
}

test "p places a panel, and repeating it lays a row" {
  expect pieces_after([], ["p"]) == [panel(2, 2)]
  expect pieces_after([], ["pppWWp"]) == [panel(2, 2), panel(6, 2), panel(10, 2), panel(10, 10)]
}

test "a new panel is on string 1, but p on a panel continues its string" {
  expect pieces_after([panel(2, 2, 3)], ["pWWp"])
    == [panel(2, 2, 3), panel(6, 2, 3), panel(6, 10, 1)]
}

test "a digit puts a panel on that string, which it keeps when it's moved or turned" {
  string = each(1..10)
  expect pieces_after([], ["p5{string}r dr "]) == [panel(3, 2, string)]
  expect pieces_after([], ["p23u"]) == [panel(2, 2, 2)]
}

test "a digit says so if there's no panel" {
  var user = Driver.on(sample_roof, [usual(:chimney, 2, 2)])
  expect user.press(each("2", "D2")).contains("There's no panel") and user.state.history.is_empty()
}

test "the wiring can't be changed while a piece is carried or the saved layout is on show" {
  var user = Driver.on(sample_roof, [panel(2, 2)])
  before = user.press(each(" ", "kf"))
  expect user.press(each("i", "2")) == before and user.state.working.plan.pieces == [panel(2, 2)]
}

test "a refusal is explained until the next key" {
  var user = Driver.on(sample_roof)
  expect user.press("Ap").contains("It has to be wholly on the roof.")
  expect not user.press(right).contains("wholly")
  expect user.press("x").contains("Nothing is under the cursor.")
}

test "a key that has nothing to work on says so, and changes nothing" {
  var user = Driver.after("")
  expect user.press("\t").contains("Nothing has been placed yet.")
  expect user.press("u").contains("There's nothing to undo.")
  expect user.press("b")
    .contains("Nothing is saved yet. k saves this layout, to compare others with.")
  expect user.press("{readme_example}r").contains("Only a panel can be turned.")
  screen = user.press("\te")
  expect screen.contains("Every panel is 1 × 1.75 m.") and user.state.dialog is none
  expect lost_figures(screen) == ("36.7", "479.9")
}

test "a panel can be carried across another, but not put down on it" {
  var user = Driver.on(sample_roof, [panel(2, 2), panel(6, 2)])
  expect user.press(" D ").contains("Something else is in the way.")
    and user.state.carry is not none
  _ = user.press("D ")
  expect user.state.carry is none and user.state.working.plan.pieces == [panel(10, 2), panel(6, 2)]
}

test "the losses follow a panel while it's carried" {
  var user = Driver.on(sample_roof, [panel(2, 8), panel(30, 8), usual(:chimney, 3, 4)])
  expect user.press("").contains("Worst: #1")
  expect user.press("\t\t AAAAAAASSS").contains("wholly")
  expect user.press("{escape}").contains("Worst: #1")
  expect user.press("\t DDDDDDD").contains("Worst: #2")
}

test "Esc puts a piece back, and u undoes a whole move" {
  expect pieces_after([panel(2, 2)], [" ddwr", escape]) == [panel(2, 2)]
  expect pieces_after([], ["p ddw u"]) == [panel(2, 2)]
  expect pieces_after([], ["p ddw uuu"]) == []
}

test "r turns a panel if there's room" {
  turned = Piece { at: Spot { x: 2, y: 2 }, shape: :panel(:landscape) }
  expect pieces_after([], ["pWr"]) == [turned]
  expect pieces_after([], ["pWrr"]) == [panel(2, 2)]
  expect pieces_after([], ["ppAr"]) == [panel(2, 2), panel(6, 2)]
}

test "Tab reaches every piece, and x removes it" {
  pieces = [panel(20, 10), usual(:tree, -60, -60), usual(:vent, 0, 0)]
  expect pieces_after(pieces, ["\t\tx"]) == [pieces[0], pieces[2]]
  expect pieces_after(pieces, ["{shift_tab}x"]) == [pieces[0], pieces[1]]
  expect pieces_after(pieces, ["\t\txu"]) == pieces
}

test "a move out of the shade shows as a gain over the saved layout" {
  var user = Driver.on(sample_roof, [panel(2, 8), usual(:chimney, 3, 4)])
  before = user.press("k")
  expect figures(before, "Output change") == ["same", "same"]
  after = user.press("\t DDDDDDD ")
  expect figures(after, "Output change").all(figure => figure.starts_with("+"))
  expect figures(after, "Saved: lost") == figures(before, "Lost")
  expect figures(after, "Saved: output") == figures(before, "Output")
}

test "taking away a shaded panel isn't a gain" {
  var user = Driver.on(sample_roof, [panel(2, 8), panel(30, 8), usual(:chimney, 3, 4)])
  expect figures(user.press("k\tx"), "Output change").all(figure => figure.starts_with("-"))
}

test "f shows the saved layout with its own worst panel, and nothing can be changed there" {
  var user = Driver.on(sample_roof, [panel(2, 8), panel(30, 8), usual(:chimney, 3, 4)])
  expect user.press("f").contains("Nothing is saved yet.")
  expect user.press("k\t\t\t DDDDDDD ").contains("Worst: #2")
  before = user.state.working.plan
  screen = user.press("f\txpuk")
  expect screen.contains("SAVED LAYOUT") and screen.contains("Worst: #1") and screen.contains("1!")
  expect user.state.working.plan == before and user.state.has_unsaved_work()
  expect user.press("f").contains("Worst: #2")
}

test "b goes back to the saved layout, and can be undone" {
  expect pieces_after([], ["pkppb"]) == [panel(2, 2)]
  expect pieces_after([], ["pkpfbu"]) == [panel(2, 2), panel(6, 2)]
}

test "Enter puts a piece down, Esc leaves the saved layout, and Delete removes a piece" {
  var user = Driver.after("{readme_example}k")
  moved = user.press("\t\t DDDDD\r")
  expect moved.contains("Panel 2: 6.5 m from the left") and user.state.carry is none
  expect lost_figures(moved) == ("16.7", "249.1") and moved.contains("Worst: #1,")
  flipped = user.press("f")
  expect flipped.contains("SAVED LAYOUT") and lost_figures(flipped) == ("36.7", "479.9")
  expect user.press(escape) == moved
  expect lost_figures(user.press(delete)) == ("16.7", "246.8")
  restored = user.press("b")
  expect restored.contains("Back at the saved layout.")
    and lost_figures(restored) == ("36.7", "479.9")
}

test "whatever keys are pressed, the flag is on the worst panel of the layout on show" (
  choices: List<u8>,
) {
  set_time_limit(120s)
  var user = Driver.on(Roof { ..sample_roof, width: 4, length: 3 }, [
    panel(2, 2),
    usual(:vent, 6, 1),
    panel(8, 3),
  ])
  _ = user.press("k")
  for choice in choices.first_items(25) {
    events = user.session.active_events()
    user.session.send_event(events[choice % events.size])
    _ = user.frame()
    if user.session.has_quit() { return }
  }

  // This closes any dialog, which could hide the pane.
  screen = user.press(escape)
  lost = forecast.Forecast.of(user.state.shown().plan).year.lost
  most = lost.max() else 0
  if most == 0 {
    expect not screen.contains("orst")
  } else {
    expect screen.contains("Worst: #{(lost.find(most) else panic("it's in the list")) + 1},")
  }
}

test "a save that finds another layout in the file lets her look at it, and keeps hers" {
  var user = Driver.on(sample_roof, [panel(2, 2)])
  theirs = samples.laid_out(Roof { ..sample_roof, latitude: -34 }, [])
  user.state.save((_, _) => fail NotSaved.another_layout(theirs))
  expect user.press("").contains("The file has another layout")
  screen = user.press(escape)
  expect screen.contains("Not saved: yours is now compared with the layout in the file, which f")
  expect screen.contains("at 45°N") and user.state.has_unsaved_work()
  expect user.press("f").contains("at 34°S")
}

test "k says so if it can't save just now" {
  var user = Driver.on(sample_roof, [panel(2, 2), panel(10, 2)])
  _ = user.press(each("k d", "k DD", "kxf"))  // It's carried, or held on the other, or flipped.
  expect user.press("q").contains("go back and press k")
  expect user.press("nk").contains("Not saved") and user.written.size == 1
}

test "whatever she's doing, k either saves her layout or says that it didn't" (choices: List<u8>) {
  set_time_limit(120s)
  var user = Driver.on(Roof { ..sample_roof, width: 3, length: 2.5 }, [panel(2, 2), panel(8, 2)])
  _ = user.press("k")
  for choice in choices.first_items(12) {
    events = user.session.active_events()
    user.session.send_event(events[choice % events.size])
    _ = user.frame()
    if user.session.has_quit() { return }
    if user.state.dialog is not none { _ = user.press(escape) }

    saves = user.written.size
    screen = user.press("k")
    has_saved = user.written[saves..] == [user.state.working.plan]
    expect screen.contains("Saved.") == has_saved and screen.contains("Not saved") != has_saved
  }
}
