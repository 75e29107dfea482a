// These tests open one file in two planners, A and B, whose saves really go to it.
import io
import random
import system { FakeDisk, FsError }
import ./driver { Driver, escape, readme_example, right }
import ./layout { Layout }
import ./layout_file { NotSaved }
import ./reading { has_row, lost_figures }
import ./roof { sample_roof }
import ./samples { obstacle, panel }

with Fs, Disk = FakeDisk.new()

const folder: Path = "customers/2027/january/smith-12-acacia-avenue"
const file: Path = "{folder}/south-facing-roof.json"

fn in_file() -> Layout? { layout_file.load(file) }

fn is_asking(screen: Str) -> Bool { screen.contains("The file has another layout") }

// Both open README.md's example. B deletes a panel and saves, and A puts one on string 2.
fn at_odds() -> (Driver, Driver) {
  io.make_folders(folder)
  var first = Driver.open(file)
  _ = first.press_on(file, "\r{readme_example}k")
  var a = Driver.open(file), b = Driver.open(file)
  _ = b.press_on(file, "\txk")
  _ = a.press_on(file, "\t2")
  (a, b)
}

test "a double k only asks, and the question stays until R replaces the other layout" {
  var a = at_odds().0
  theirs = in_file()
  screen = a.press_on(file, "kk")
  expect in_file() == theirs and theirs?.panels().size == 2 and is_asking(screen)
  expect a.press_on(file, "kqy\rr{right}") == screen
  expect in_file() == theirs and not a.session.has_quit()

  expect a.press_on(file, "R").contains("Saved.")
  expect in_file().map(plan => plan.panels().map(each => each.string)) == [2, 1, 1]
  expect a.press_on(file, "3k").contains("Saved.") and in_file() == a.state.working.plan
}

test "after k, q and Esc, hers is compared with theirs, and each later k asks again" {
  var a = at_odds().0
  theirs = in_file()
  screen = a.press_on(file, "kq{escape}")
  expect not is_asking(screen) and lost_figures(screen) == ("36.7", "479.9")
  expect has_row(screen, "Saved: lost 26.9 343.2")
  expect a.press_on(file, "R") == screen
  expect lost_figures(a.press_on(file, "f")) == ("26.9", "343.2")
  expect a.press_on(file, "fq").contains("Quit without saving?")
  for _ in 0..2 {
    asked = a.press_on(file, "{escape}k")
    expect in_file() == theirs and is_asking(asked)
  }
}

test "R replaces nothing if the file has changed again since the question" {
  planners = at_odds()
  var a = planners.0, b = planners.1
  _ = a.press_on(file, "k")
  _ = b.press_on(file, "\txk")
  screen = a.press_on(file, "RR")
  expect screen.contains("Not saved: the file has changed again") and not is_asking(screen)
  expect in_file() == b.state.working.plan and in_file()?.panels().size == 1
  expect is_asking(a.press_on(file, "k")) and a.press_on(file, "R").contains("Saved.")
  expect in_file() == a.state.working.plan
}

// `own` is the layout that she opened or last saved, until she finds that the file has another.
// `asked_about` is what the file held when the question that's on her screen came up.
data Installer { user: Driver, own: Layout?, asked_about: Layout? = none }

// Layouts differ by their one panel's string, and there are few, so that they often coincide.
const single_keys = ["1", "2", "3", "k", "k", "k", "R", "R", escape, escape, "q", "b", "u", "ff"]

test "whatever two planners type, only an R to the question about it replaces another's layout" {
  set_time_limit(120s)
  io.make_folders(folder)
  var first = Driver.open(file)
  _ = first.press_on(file, "\rpk")
  var rng = random.new(each(0..4)), keys_that_wrote = Set<Text>()
  var installers = List.filled_by(2, _ => Installer { user: Driver.open(file), own: in_file() })
  for _ in 0..250 {
    edit she = installers[rng.below(2)]
    key = rng.choice(single_keys) else panic("there are some")
    (before, mine) = (in_file(), she.user.state.working.plan)
    is_saving =
      key == "k" and she.asked_about is none and she.user.state.dialog is not some(:confirm_quit)
    is_replacing = key == "R" and she.asked_about is not none
    may_write = (is_saving and (before == mine or before == she.own))
      or (is_replacing and (before == mine or before == she.asked_about))

    screen = she.user.press_on(file, key)
    expect in_file() == if may_write { mine } else { before }
    if in_file() != before { keys_that_wrote.add(key) }
    if may_write { she.own = mine }
    if is_saving and not may_write { (she.own, she.asked_about) = (none, before) }
    if is_replacing or key == escape { she.asked_about = none }
    expect is_asking(screen) == (she.asked_about is not none)
    if she.user.session.has_quit() { she = Installer { user: Driver.open(file), own: in_file() } }
  }

  expect keys_that_wrote == Set.of(["k", "R"])
}

test "a file that's no longer a layout is left alone, with no question, until it's moved" {
  io.make_folders(folder)
  var user = Driver.after(readme_example)
  _ = user.press_on(file, "k")
  io.save(file, "notes")
  screen = user.press_on(file, "\txk")
  expect screen.contains("Not saved: the file is no longer a roof layout. Move it, and press k.")
  expect not is_asking(screen) and user.press_on(file, "R") == screen
  expect io.read_text(file) == "notes"

  io.remove(file)
  expect user.press_on(file, "k").contains("Saved.")
  expect in_file()?.pieces == [panel(6, 6), panel(10, 6), obstacle(:chimney, 6, 2, 2, 0.75)]
}

test "k says so if the folder has gone, and saves once it's back" {
  io.make_folders(folder)
  var user = Driver.open(file)
  _ = user.press_on(file, "\rp")
  io.remove(folder)
  expect user.press_on(file, "k").contains("Not saved: there's no such folder")
  io.make_folders(folder)
  expect user.press_on(file, "k").contains("Saved.") and in_file() == user.state.working.plan
}

test "whatever stops a save, the reason fits in 80 columns, however long the path is" {
  reason = each(FsError.all)
  var user = Driver.on(sample_roof)
  for size in [1, 30, 60, 4000] {
    user.state.save((_, _) => fail NotSaved.failed(io.Error { path: "x".repeat(size), reason }))
    screen = user.press("")
    expect screen.contains("Not saved: ")
      and screen.contains(if reason is :missing { "no such folder" } else { "{reason}" })
  }
}
