// These tests wire a roof as the installer would, and read what that costs from the screen.
import ./driver { Driver, escape, lost_figures }
import ./piece { Piece }
import ./roof { Roof, sample_roof }
import ./samples { panel, usual }

// Whether a line of the screen ends in these words, however they're spaced.
fn has_row(screen: Str, row: Str) -> Bool {
  screen.lines().any(line => " {line.words().list().join(" ")}".ends_with(" {row}"))
}

fn after_keys(keys: Str) -> Driver {
  var user = Driver.on(sample_roof)
  _ = user.press(keys)
  user
}

// Each has a chimney below its second panel.
const row_of_three = "WpppSAc2\r"
const row_of_six = "WppppppSAAAAc2\r"

test "a chimney costs more with optimizers than by area, and more again on a short string" {
  var user = after_keys(row_of_three)
  expect lost_figures(user.press("")) == ("36.7", "479.9")
  optimized = user.press("io\r")
  expect lost_figures(optimized) == ("57.3", "1051.2")
  expect has_row(optimized, "2 75.0% 78.0% 61.9% worst")

  strung = user.press("is\r")
  expect lost_figures(strung) == ("111.1", "2199.7")
  expect has_row(strung, "1 89.3% 87.7% 82.9% worst")
  expect has_row(strung, "2 89.3% 87.7% 82.9%") and has_row(strung, "3 89.3% 87.7% 82.9%")
}

test "with the chimney gone, nothing is lost under any wiring" {
  var user = after_keys(row_of_three)
  screen = user.press("i{each("a", "o", "s")}\rx")
  expect lost_figures(screen) == ("0.0", "0.0") and not screen.contains("orst")
}

test "a string drags down a panel that no shadow reaches, the more so with a higher minimum" {
  var user = after_keys(row_of_six)
  screen = user.press("is\r")
  expect lost_figures(screen) == ("82.4", "1529.1") and has_row(screen, "6 0% 12.8% 10.7%")
  expect lost_figures(user.press("i\t5\r")) == ("180.3", "3575.4")
  expect lost_figures(user.press("i\t6\r")) == ("222.1", "4420.5")
  expect lost_figures(user.press("i\t7\r")) == ("222.1", "4420.5")
  expect lost_figures(user.press("uu")) == ("180.3", "3575.4")
}

test "the form stays open after a bad answer" {
  (keys, problem) = each(
    ("x", "Wiring has to be one of these: area, optimizers or strings."),
    ("\t0", "Minimum has to be a whole number"),
    ("\t31", "Minimum has to be a whole number"),
    ("s\t2.5", "Minimum has to be a whole number"),
  )
  var user = Driver.on(sample_roof)
  expect user.press("i{keys}\r").contains(problem) and user.state.asking is not none
  _ = user.press(escape)
  expect not user.state.has_unsaved_work()
}

test "accepting the form as it stands changes nothing" {
  user = after_keys("i\r")
  expect user.state.asking is none and user.state.history.is_empty()
}

test "which panel is the worst depends on the wiring" {
  var user = Driver.on(Roof { ..sample_roof, latitude: -34, facing: 20, pitch: 25 }, [
    panel(4, 8),
    Piece { ..panel(28, 8), shape: :panel(:landscape) },
    usual(:vent, 30, 6),
    usual(:tree, 2, -16),
  ])
  for (keys, first, second) in [
    ("", "7.4% worst", "5.2%"),
    ("io\r", "11.3%", "16.9% worst"),
    ("is\t1\r\t\t2", "12.9%", "44.1% worst"),
  ] {
    screen = user.press(keys)
    expect has_row(screen.lines()[4], first) and has_row(screen.lines()[5], second)
  }
}

fn strings_of(user: Driver) -> List<Int> {
  user.state.working.plan.panels().map(each => each.string)
}

test "deleting a panel changes what its own string loses, and no other" {
  var user = after_keys("{row_of_six}is\r\t\t\t\t2\t2\t2")
  before = user.press("")
  expect lost_figures(before) == ("127.3", "2592.3") and has_row(before.lines()[4], "82.9% worst")
  expect before.lines()[7..10].all(line => has_row(line, "14.8%"))

  after = user.press("\t\t\tx")
  expect lost_figures(after) == ("80.0", "1678.3") and has_row(after.lines()[4], "72.7% worst")
  expect after.lines()[6..9].all(line => has_row(line, "14.8%"))
  expect strings_of(user) == [1, 1, 2, 2, 2]

  expect user.press("u")
    .contains("Panel 2: 1.5 m from the left, 1.5 m up from the eave, on string 1")
  expect user.press("\t\t\t\tp").contains("on string 2")
  expect strings_of(user) == [1, 1, 1, 2, 2, 2, 2]
}
