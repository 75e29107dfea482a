import ./driver { Driver, escape, pasted, up }
import ./reading { answers }
import ./roof { Roof, sample_roof }
import ./samples { obstacle, panel, usual, with_depth }

test "the roof's form sets the latitude, size, pitch and direction" {
  var user = Driver.on(sample_roof)
  expect user.press("o").contains("Latitude")
  screen = user.press("33.9s\t8\t5.5\t22\tne\t6\r")
  expect screen.contains("Roof 8 × 5.5 m, pitch 22°, facing 45° (NE), at 33.9°S")
  expect user.state.working.plan.site.eave_height == 6 and user.state.dialog is none
  expect user.press("u").contains("Roof 10 × 6 m")
}

test "an answer can be pasted, with spaces around it" {
  var user = Driver.start(none)
  expect user.press("{pasted(" 33.9S ")}\r").lines()[0].ends_with("at 33.9°S")
}

test "a bad answer keeps the form open at that field" {
  var user = Driver.on(sample_roof)
  expect user.press("o\t\t\t95{up}{up}\r").contains("Pitch has to be a number")
  expect user.press("40\r").contains("pitch 40°")
}

test "a roof that would lose its pieces is refused, and Esc leaves it as it was" {
  var user = Driver.on(sample_roof, [panel(36, 0)])
  expect user.press("o\t5\r").contains("would leave a piece off the roof")
  expect user.press(escape).contains("Roof 10 × 6 m") and user.state.dialog is none
}

test "each obstacle asks for its height as it's placed" {
  var user = Driver.on(sample_roof)
  expect user.press("c").contains("m above the roof")
  expect user.press("").contains("m along the eave, 0.05 to 50")
  expect user.press("2.4\r").contains("Chimney, 2.4 m high")
  _ = user.press("Dv\rSSt12\t6\r")
  expect user.state.working.plan.pieces
    == [obstacle(:chimney, 2, 2, 2.4, 0.75), usual(:vent, 6, 2), obstacle(:tree, 6, -6, 12, 6)]
}

test "an obstacle that can't go there is refused before it asks" {
  var user = Driver.on(sample_roof)
  expect user.press("t").contains("A tree has to stand off the roof.") and user.state.dialog is none
}

test "a chimney can be made narrower to fit a tight spot" {
  var user = Driver.on(sample_roof, [panel(4, 0)])
  expect user.press("c\r").contains("Something else is in the way.")
  _ = user.press("\t0.5\r")
  expect user.state.working.plan.pieces[1] == obstacle(:chimney, 2, 2, 1.5, 0.5)
}

test "e changes an obstacle, which a tree's crown is enough to choose" {
  var user = Driver.on(sample_roof, [usual(:tree, 6, -8)])
  _ = user.press("SSe4\r")
  expect user.state.working.plan.pieces == [obstacle(:tree, 6, -8, 4, 5)]
}

test "letters in a form aren't commands" {
  var user = Driver.on(sample_roof)
  _ = user.press("oqpx")
  expect not user.session.has_quit() and user.state.working.plan.pieces.is_empty()
}

test "q asks first if there's work to lose" {
  var user = Driver.on(sample_roof)
  expect user.press("pq").contains("Quit without saving?")
  expect not user.press("n").contains("Quit without") and not user.session.has_quit()
  _ = user.press(each("qy", "kq", "uq"))
  expect user.session.has_quit()
}

test "a new chimney's Depth follows its Width until she types in Depth" {
  var user = Driver.on(sample_roof)
  screen = user.press("c\t0.5")
  expect screen.contains("m level, front to back, 0.05 to 50")
  expect answers(screen) == ["1.5", "0.5_", "0.5"]
  expect answers(user.press("\t1{up}0.6")) == ["1.5", "0.6_", "1"]
  expect user.press("\t0\r").contains("Depth has to be a number")
  _ = user.press("1\r")
  expect user.state.working.plan.pieces == [with_depth(obstacle(:chimney, 2, 2, 1.5, 0.6), 1)]
}

test "a tree's form has no Depth" {
  var user = Driver.on(sample_roof)
  expect answers(user.press("SSt")) == ["9", "5"]
}
