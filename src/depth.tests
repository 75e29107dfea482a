// These tests enter chimneys as the installer would, and open them again from the file.
import io
import system { FakeDisk }
import ./driver { Driver, escape, readme_example }
import ./layout_file
import ./reading { answers, lost_figures, squeezed, yearly_share }
import ./roof { Roof, sample_roof }
import ./samples { old_file, panel }

with Fs, Disk = FakeDisk.new()

fn reopened(edit user: Driver) -> Driver {
  _ = user.press("k")
  plan = user.written.last() else panic("k saves")
  layout_file.save("plan.json", plan, known: layout_file.load("plan.json"))
  Driver.open("plan.json")
}

// Returns the columns and rows of the last piece.
fn cells_taken(user: Driver) -> (Int, Int) {
  plan = user.state.working.plan
  area = plan.pieces[plan.pieces.size - 1].footprint(plan.site)
  (area.right - area.left, area.top - area.bottom)
}

const pair = [panel(12, 8), panel(19, 8)]
const to_between_pair = "DDDddWww"

test "README's chimney" {
  var user = Driver.open("plan.json")
  screen = user.press("\r{readme_example}")
  expect cells_taken(user) == (3, 4)
  expect screen.contains("Chimney, 2 m high: costs an estimated 36.7 kWh in Dec, 479.9 kWh a year")
}

test "the usual chimney shades the panels on each side alike" {
  var user = Driver.on(Roof { ..sample_roof, pitch: 45 }, pair)
  screen = user.press("{to_between_pair}c\r")
  expect cells_taken(user) == (3, 5)
  expect yearly_share(screen, 1) == "17.2% worst" and yearly_share(screen, 2) == "17.2%"
}

test "a deep chimney has the same sizes and costs after it's saved and opened" {
  var first = Driver.on(Roof { ..sample_roof, latitude: -34, facing: 20, pitch: 25 }, pair)
  _ = first.press("{to_between_pair}c\t0.6\t1.2\r")
  var user = if each(false, true) { reopened(edit first) } else { first }
  screen = user.press("")
  expect cells_taken(user) == (3, 6) and lost_figures(screen) == ("42.1", "359.2")
  expect yearly_share(screen, 1) == "22.1% worst" and yearly_share(screen, 2) == "15.6%"
  if user.state.chosen() is none { _ = user.press(to_between_pair) }
  expect answers(user.press("e")) == ["1.5", "0.6", "1.2"]
}

test "the form shows the same depth at a new pitch" {
  var user = Driver.on(sample_roof, [panel(16, 12)])
  expect answers(user.press("{to_between_pair}c\ro\t\t\t40\re")) == ["1.5", "0.75", "0.75"]
  expect user.state.working.plan.site.pitch == 40
}

// The cursor is on its chimney.
fn on_old_file() -> Driver {
  io.save("plan.json", old_file)
  var user = Driver.open("plan.json")
  _ = user.press("\t\t\t")
  user
}

test "an old chimney opens as it was, and accepting its form changes nothing" {
  var user = on_old_file()
  expect lost_figures(user.press("")) == ("28.4", "278.9") and cells_taken(user) == (3, 3)
  expect answers(user.press("e")) == ["1.5", "0.75", "0.38"]
  _ = user.press(each("\rq", "\t\t\rq", "\ro\rq"))
  expect user.session.has_quit()
}

test "an old chimney keeps its depth when its height or width changes, and when it's saved" {
  var user = on_old_file()
  expect lost_figures(user.press("e2\r")) == ("31.9", "334.5")
  user = reopened(edit user)
  expect lost_figures(user.press("")) == ("31.9", "334.5")

  lost = lost_figures(user.press("\t\t\te\t1\r"))
  user = reopened(edit user)
  expect lost_figures(user.press("")) == lost and cells_taken(user) == (4, 3)
  expect answers(user.press("\t\t\te")) == ["2", "1", "0.38"]
}

test "an old chimney has a depth in the file only while its width isn't what it was" {
  var user = on_old_file()
  expect lost_figures(user.press_on("plan.json", "e\t1\rk")) == ("34.9", "341.2")
  expect squeezed(io.read_text("plan.json")).contains(`"width": 1.00, "depth": { "sloping": 0.75 }`)
  expect lost_figures(user.press_on("plan.json", "e\t0.75\rk")) == ("28.4", "278.9")
  expect not io.read_text("plan.json").contains("depth")
}

test "an old chimney's depth can be corrected, but not into a panel" {
  var user = on_old_file()
  expect user.press("e\t\t0.75\r").contains("Something else is in the way.")
  _ = user.press(escape)
  expect not user.state.has_unsaved_work()
  _ = user.press("\t\tx\t\te\t\t0.75\r")
  expect cells_taken(user) == (3, 6)
}

test "an old chimney keeps the depth that its form shows at a new pitch, and u undoes that" {
  var user = on_old_file()
  expect answers(user.press("o\t\t\t0\re")) == ["1.5", "0.75", "0.38"]
  expect cells_taken(user) == (3, 2)
  _ = user.press(escape)
  expect lost_figures(user.press("u")) == ("28.4", "278.9") and not user.state.has_unsaved_work()
}
