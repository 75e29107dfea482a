// These tests open one file in two planners, A and B, whose saves really go to it.
import system { FakeDisk }
import extra/term_ui as ui
import ./app { App }
import ./driver { Driver, escape, lost_figures, right }
import ./layout { Layout }
import ./layout_file
import ./roof { sample_roof }
import ./view

with Fs, Disk = FakeDisk.new()

const file = "plan.json"

fn in_file() -> Layout? { layout_file.load(file) }

fn opened() -> Driver {
  Driver { ..Driver.on(sample_roof), state: App.start(in_file()) }
}

// The keys all arrive at once. Returns the text on the screen.
fn send(edit user: Driver, keys: Str) -> Text {
  user.session.send_keys(keys, uses_alt: false)
  edit state = user.state
  frame = user.session.render((edit provider) => with ui.View = edit provider {
    view.show(edit state, (plan, known) => layout_file.save(file, plan, known))
  })

  frame.text()
}

fn is_asking(screen: Str) -> Bool { screen.contains("The file has another layout") }

// Both open README.md's example. B deletes a panel and saves, and A puts one on string 2.
fn at_odds() -> (Driver, Driver) {
  var first = opened()
  _ = send(edit first, "\rWpppSAc2\rk")
  var a = opened(), b = opened()
  _ = send(edit b, "\txk")
  _ = send(edit a, "\t2")
  (a, b)
}

test "a double k only asks, and the question stays until R replaces the other layout" {
  var a = at_odds().0
  theirs = in_file()
  screen = send(edit a, "kk")
  expect in_file() == theirs and theirs?.panels().size == 2 and is_asking(screen)
  expect send(edit a, "kqy\rr{right}") == screen
  expect in_file() == theirs and not a.session.has_quit()

  expect send(edit a, "R").contains("Saved.")
  expect in_file().map(plan => plan.panels().map(each => each.string)) == [2, 1, 1]
  expect send(edit a, "3k").contains("Saved.") and in_file() == a.state.working.plan
}

test "after k, q and Esc, hers is compared with theirs, and each later k asks again" {
  var a = at_odds().0
  theirs = in_file()
  screen = send(edit a, "kq{escape}")
  expect not is_asking(screen) and lost_figures(screen) == ("36.7", "479.9")
  expect screen.words().list().join(" ").contains("Saved: lost 26.9 343.2")
  expect send(edit a, "R") == screen
  expect lost_figures(send(edit a, "f")) == ("26.9", "343.2")
  expect send(edit a, "fq").contains("Quit without saving?")
  for _ in 0..2 {
    asked = send(edit a, "{escape}k")
    expect in_file() == theirs and is_asking(asked)
  }
}

test "R replaces nothing if the file has changed again since the question" {
  planners = at_odds()
  var a = planners.0, b = planners.1
  _ = send(edit a, "k")
  _ = send(edit b, "\txk")
  screen = send(edit a, "RR")
  expect screen.contains("Not saved: the file has changed again") and not is_asking(screen)
  expect in_file() == b.state.working.plan and in_file()?.panels().size == 1
  expect is_asking(send(edit a, "k")) and send(edit a, "R").contains("Saved.")
  expect in_file() == a.state.working.plan
}
