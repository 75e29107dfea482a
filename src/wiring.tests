// These tests wire a roof as the installer would, and read what that costs from the screen.
import ./driver { Driver, escape, lost_figures }
import ./roof { Roof, sample_roof }

// Whether a line of the screen ends in these words, however they're spaced.
fn has_row(screen: Str, row: Str) -> Bool {
  screen.lines().any(line => " {line.words().list().join(" ")}".ends_with(" {row}"))
}

fn after_keys(keys: Str) -> Driver {
  var user = Driver.on(sample_roof)
  _ = user.press(keys)
  user
}

// Each has a chimney below its second panel.
const row_of_three = "WpppSAc2\r"
const row_of_six = "WppppppSAAAAc2\r"

test "a chimney costs more with optimizers than by area, and more again on a short string" {
  var user = after_keys(row_of_three)
  expect lost_figures(user.press("")) == ("36.7", "479.9")
  optimized = user.press("io\r")
  expect lost_figures(optimized) == ("57.3", "1051.2")
  expect has_row(optimized, "2 75.0% 78.0% 61.9% worst")

  strung = user.press("is\r")
  expect lost_figures(strung) == ("111.1", "2199.7")
  expect has_row(strung, "1 89.3% 87.7% 82.9% worst")
  expect has_row(strung, "2 89.3% 87.7% 82.9%") and has_row(strung, "3 89.3% 87.7% 82.9%")
}

test "with the chimney gone, nothing is lost under any wiring" {
  var user = after_keys(row_of_three)
  screen = user.press("i{each("a", "o", "s")}\rx")
  expect lost_figures(screen) == ("0.0", "0.0") and not screen.contains("orst")
}

test "a string drags down a panel that no shadow reaches, the more so with a higher minimum" {
  var user = after_keys(row_of_six)
  screen = user.press("is\r")
  expect lost_figures(screen) == ("82.4", "1529.1") and has_row(screen, "6 0% 12.8% 10.7%")
  expect lost_figures(user.press("i\t5\r")) == ("180.3", "3575.4")
  expect lost_figures(user.press("i\t6\r")) == ("222.1", "4420.5")
  expect lost_figures(user.press("i\t7\r")) == ("222.1", "4420.5")
  expect lost_figures(user.press("uu")) == ("180.3", "3575.4")
}

test "the form stays open after a bad answer" {
  (keys, problem) = each(
    ("x", "Wiring has to be one of these: area, optimizers or strings."),
    ("\t0", "Minimum has to be a whole number"),
    ("\t31", "Minimum has to be a whole number"),
    ("s\t2.5", "Minimum has to be a whole number"),
  )
  var user = Driver.on(sample_roof)
  expect user.press("i{keys}\r").contains(problem) and user.state.asking is not none
  _ = user.press(escape)
  expect not user.state.has_unsaved_work()
}

test "accepting the form as it stands changes nothing" {
  user = after_keys("i\r")
  expect user.state.asking is none and user.state.history.is_empty()
}
